// Estimates what would be seen in each direction if there were no lamps.
import math { pi }
import parallel
import ./islands
import ./sky { Grid, Sky }
import ./sphere { Rgb }

const rows = 16

// A median ignores a lamp that covers less than half of this neighborhood.
const reach = pi / 3.0

// An island's gap replaces an estimate that's this many times as bright.
const overestimate = 2.0

pub type Background {
  grid: Grid,
  radiance: List<Rgb>,

  // For each of the sky's cells that's on an island, the radiance of the island's gap.
  gaps: Map<Int, Rgb>,
} where radiance.size == grid.rows * grid.columns

pub fn Background.of(sky: Sky) -> Background {
  require sky.grid.rows % rows == 0
  claim never panics

  var gaps = Map<Int, Rgb>()
  for island in islands.find(sky) {
    for cell in island.cells { gaps[cell] = island.around }
  }

  coarse = sky.coarsened(rows)
  Background { grid: coarse.grid, radiance: estimates(coarse), gaps }
}

fn estimates(coarse: Sky) -> List<Rgb> {
  claim never panics
  claim result.size == coarse.light.size

  by_brightness =
    List.filled_by(coarse.light.size, cell => cell).sorted_by(cell => coarse.brightness_order(cell))
  medians =
    parallel.filled_by(coarse.light.size, cell => median_around(cell, coarse, by_brightness))

  // A cell on the horizon holds both sky and ground. It takes the brighter, or else its strip of
  // sky would stand out like a lamp.
  List.filled_by(medians.size, cell => {
    var brightest = medians[cell]
    for neighbor in coarse.grid.neighborhood(cell) {
      if medians[neighbor].sum() > brightest.sum() { brightest = medians[neighbor] }
    }

    brightest
  })
}

// Returns the radiance behind one cell of the sky, whose grid this has to be.
pub fn Background.behind(self, grid: Grid, cell: Int) -> Rgb {
  proved require grid.has(cell)
  claim never panics

  // Where lamps crowd together, the median is one of them.
  estimate = @radiance[grid.coarse_cell(cell, @grid)]
  if @gaps.get(cell) is some(gap) and estimate.sum() > overestimate * gap.sum() {
    gap
  } else {
    estimate
  }
}

pub fn Background.is_island(self, cell: Int) -> Bool { @gaps.has(cell) }

// Cells count by their area, so that the many small ones at a pole don't outvote the rest.
fn median_around(middle: Int, sky: Sky, by_brightness: [Int]) -> Rgb {
  proved require sky.grid.has(middle), every cell in by_brightness { sky.grid.has(cell) }
  claim never panics

  (axis, edge) = (sky.grid.center(middle), reach.cos())
  nearby = by_brightness.filter(cell => sky.grid.center(cell).dot(axis) > edge)
  var area_left = math.sum_of(nearby, cell => sky.grid.area(cell)) / 2.0
  var median = middle
  for cell in nearby {
    median = cell
    area_left -= sky.grid.area(cell)
    if area_left <= 0.0 { break }
  }

  sky.radiance(median)
}
