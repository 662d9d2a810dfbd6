// A patch is a list of cells that touch each other. It spreads from cell to neighboring cell,
// across the seam too. Lamps, islands and the light over a wall's peak are all found this way.
import vectors { vec3 }
import ./sky { Grid }
import ./sphere { Direction }

// A source's patch ends where it falls to this share of its peak's brightness.
pub const edge_of_peak = 0.1

// Takes a free cell, which comes first, and every free one that belongs and is connected to it.
pub inline fn patch_from(
  start: Int,
  edit taken: [Bool],
  grid: Grid,
  belongs: pure fn(Int) -> Bool,
) -> List<Int> {
  proved require taken.size == grid.rows * grid.columns, grid.has(start), not taken[start]

  var cells: List<Int> = [start]
  taken[start] = true
  flood(edit cells, edit taken, grid, (_, to) => belongs(to))
  cells
}

// Takes every free cell that can be reached from the listed ones, and adds it to them.
pub inline fn flood(
  edit cells: List<Int>,
  edit taken: [Bool],
  grid: Grid,
  can_step: pure fn(Int, Int) -> Bool,
) {
  proved require taken.size == grid.rows * grid.columns, every cell in cells { grid.has(cell) }
  claim every cell in cells { grid.has(cell) }
  claim (old cells).is_prefix_of(cells)
  claim adds_what_it_takes(old cells, old taken, cells, taken)
  claim every from in cells {
    every to in 0..taken.size {
      if grid.touches(from, to) and can_step(from, to) { taken[to] }
    }
  }

  var next = 0
  while next < cells.size {
    invariant every cell in cells { grid.has(cell) }
    invariant (old cells).is_prefix_of(cells)
    invariant adds_what_it_takes(old cells, old taken, cells, taken)
    invariant next <= cells.size
    invariant every i in 0..next {
      every to in 0..taken.size {
        if grid.touches(cells[i], to) and can_step(cells[i], to) { taken[to] }
      }
    }

    from = cells[next]
    around = grid.neighborhood(from)
    for at, to in around {
      invariant every cell in cells { grid.has(cell) }
      invariant (old cells).is_prefix_of(cells)
      invariant adds_what_it_takes(old cells, old taken, cells, taken)
      invariant next < cells.size and cells[next] == from
      invariant every i in 0..next {
        every other in 0..taken.size {
          if grid.touches(cells[i], other) and can_step(cells[i], other) { taken[other] }
        }
      }

      invariant every i in 0..at {
        if can_step(from, around[i]) { taken[around[i]] }
      }

      if not taken[to] and can_step(from, to) {
        taken[to] = true
        cells.push(to)
      }
    }

    next += 1
  }
}

// Each cell that became taken was added once, no other was added, and none was freed.
pub spec fn adds_what_it_takes(had: [Int], was_taken: [Bool], cells: [Int], taken: [Bool]) -> Bool {
  taken.size == was_taken.size and every cell in 0..taken.size {
    (taken[cell] or not was_taken[cell])
      and cells.count_of(cell)
        == had.count_of(cell) + if taken[cell] and not was_taken[cell] { 1 } else { 0 }
  }
}

// Returns the mean direction of a patch's light, which comes to `total`. The wider the patch, the
// shorter that is.
pub inline fn mean_direction<T>(
  patch: [T],
  total: F64,
  grid: Grid,
  cell_and_light: pure fn(T) -> (Int, F64),
) -> Direction {
  var mean = vec3(0.0, 0.0, 0.0)
  for item in patch {
    (cell, light) = cell_and_light(item)
    mean += grid.center(cell) * (light / total)
  }

  mean
}
