// The light that arrives from all around, on a latitude-longitude grid.
import math { pi, tau }
import parallel
import vectors { vec3 }
import ./adding { Scale }
import ./sphere { Direction, Rgb }

// The finest grid is that of the widest wall.
const max_rows = 2048

pub type Rows = Int where 1 <= it <= max_rows

// The cells are numbered row by row from the top left, and a row has twice as many as a column.
// Their geometry is kept in tables, since the loops over them are too hot for sines.
pub type Grid {
  pub readonly rows: Rows,
  pub readonly columns: Size,
  row_facts: List<RowFacts>,
  horizon: List<Direction>,  // the level direction of each column
} where columns == 2 * rows, row_facts.size == rows, horizon.size == columns
  claim every row in @row_facts { not (row.cell_area < 0.0) }

data RowFacts { sine: F64, cosine: F64, cell_area: F64 }

pub fn Grid.new(rows: Rows) -> Grid {
  claim result.rows == rows

  columns = 2 * rows
  row_facts = List.filled_by(rows, row => {
    (top, bottom) = (F64(row) / F64(rows), F64(row + 1) / F64(rows))
    elevation = elevation_at((top + bottom) / 2.0)
    cell_area = band_area(top, bottom) / F64(columns)
    RowFacts { sine: elevation.sin(), cosine: elevation.cos(), cell_area }
  })

  horizon = List.filled_by(
    columns,
    column => sphere.direction((F64(column) + 0.5) * tau / F64(columns), 0.0),
  )
  Grid { rows, columns, row_facts, horizon }
}

// A depth is a place down the picture, from 0 at its top edge to 1 at its bottom edge.
pub fn elevation_at(depth: F64) -> F64 { pi * (0.5 - depth) }

pub fn depth_at(elevation: F64) -> F64 { 0.5 - elevation / pi }

// Returns the solid angle between two depths, in either order. This is tau times a difference of
// cosines, written as a product so that a thin band at a pole keeps its digits.
pub fn band_area(top: F64, bottom: F64) -> F64 {
  claim not (result < 0.0)

  (2.0 * tau * (pi * (top + bottom) / 2.0).sin() * (pi * (bottom - top) / 2.0).sin()).abs()
}

pub fn Grid.cell_count(self) -> Size { @rows * @columns }

// A column past either edge of the picture wraps around.
pub fn Grid.cell_at(self, row: Int, column: Int) -> Int {
  require 0 <= row < @rows
  claim never panics
  claim @has(result)

  row * @columns + column.floor_mod(@columns)
}

// Returns a cell's solid angle.
pub fn Grid.area(self, cell: Int) -> F64 { @row_facts[cell / @columns].cell_area }

pub fn Grid.center(self, cell: Int) -> Direction {
  row = @row_facts[cell / @columns]
  level = @horizon[cell % @columns]
  vec3(level.x * row.cosine, row.sine, level.z * row.cosine)
}

// Returns the cell of a coarser grid that holds one of this grid's cells.
pub fn Grid.coarse_cell(self, cell: Int, coarse: Grid) -> Int {
  proved require @has(cell)
  claim never panics
  claim coarse.has(result)

  row = cell / @columns * coarse.rows / @rows
  column = cell % @columns * coarse.rows / @rows
  row * coarse.columns + column
}

// Returns the cells whose centers are less than an angle from an axis.
pub fn Grid.cells_within(self, axis: Direction, angle: F64) -> List<Int> {
  claim never panics
  claim every cell in result { @has(cell) }

  (middle, edge) = (sphere.elevation(axis), angle.cos())
  top = (depth_at(middle + angle) * F64(@rows)).to_int_clamped(0, @rows)
  bottom = (depth_at(middle - angle) * F64(@rows)).ceil().to_int_clamped(0, @rows)
  var cells = List<Int>()
  for cell in top * @columns..bottom * @columns {
    if @center(cell).dot(axis) > edge { cells.push(cell) }
  }

  cells
}

// Returns a cell and the cells around it. The first and last columns are neighbors, so nothing
// that's built on this can tell where the picture's seam is. At a pole, some are listed twice.
pub fn Grid.neighborhood(self, cell: Int) -> [Int; 9] {
  proved require @has(cell)
  claim every other in result { @has(other) and @touches(cell, other) }
  claim every other in 0..@rows * @columns {
    if @touches(cell, other) { result.has(other) }
  }

  (row, column) = (cell / @columns, cell % @columns)
  (above, level, below) =
    (max(row - 1, 0) * @columns, row * @columns, min(row + 1, @rows - 1) * @columns)
  left = if column == 0 { @columns - 1 } else { column - 1 }
  right = if column == @columns - 1 { 0 } else { column + 1 }
  [
    above + left,
    above + column,
    above + right,
    level + left,
    level + column,
    level + right,
    below + left,
    below + column,
    below + right,
  ]
}

pub spec fn Grid.has(self, cell: Int) -> Bool { 0 <= cell < @rows * @columns }

// Whether two cells share at least a corner, once the picture's left and right edges are joined.
pub spec fn Grid.touches(self, a: Int, b: Int) -> Bool {
  rows_apart = (a / @columns - b / @columns).abs()
  columns_apart = (a % @columns - b % @columns).abs()
  rows_apart <= 1 and (columns_apart <= 1 or columns_apart == @columns - 1)
}

// A row's first cell and the last cell of the same or the next row are each other's neighbors.
pub proof fn seam_is_joined(grid: Grid, row: Int, other_row: Int) {
  require 0 <= row < grid.rows, 0 <= other_row < grid.rows, -1 <= row - other_row <= 1

  spec first = row * grid.columns
  spec last = other_row * grid.columns + grid.columns - 1
  claim grid.neighborhood(first).has(last) and grid.neighborhood(last).has(first)
}

// A cell holds light, which is radiance times solid angle, so that cells can simply be added.
pub data Sky { grid: Grid, light: List<Rgb> } where light.size == grid.rows * grid.columns

pub fn Sky.dark(rows: Rows) -> Sky {
  grid = Grid(rows)
  light = List.filled(grid.cell_count(), Rgb {})
  Sky { grid, light }
}

pub fn Sky.radiance(self, cell: Int) -> Rgb { @light[cell] / @grid.area(cell) }

// Returns each cell's radiance, with its colors added up.
pub fn Sky.brightness(self) -> List<F64> {
  claim never panics
  claim result.size == @light.size

  parallel.filled_by(@light.size, cell => @radiance(cell).sum())
}

// A key that sorts cells by brightness. Equally bright cells go by their color, since their own
// order depends on where the seam is.
pub inline fn Sky.brightness_order(self, cell: Int) -> (F64, F64, F64) {
  color = @radiance(cell)
  (color.sum(), color.red, color.green)
}

// Adds each row by itself first, which keeps the rounding far below a unit of light.
pub fn Sky.total(self) -> Rgb {
  claim every scale: Scale { scale.agrees(result, @light, 2 * @light.size + @grid.rows) }

  var total = Rgb {}
  for row in 0..@grid.rows {
    invariant every scale: Scale {
      scale.agrees(total, @light[..row * @grid.columns], 2 * row * @grid.columns + row)
    }

    (start, end) = (row * @grid.columns, (row + 1) * @grid.columns)
    row_total = adding.total(@light[start..end])
    proof adding.sums_join(
      total,
      row_total,
      @light[..end],
      start,
      2 * start + row,
      2 * @grid.columns,
    )
    total += row_total
  }

  total
}

pub fn Sky.coarsened(self, rows: Rows) -> Sky {
  require @grid.rows % rows == 0
  claim never panics
  claim result.grid.rows == rows

  var coarse = Sky.dark(rows)
  step = @grid.rows / rows
  for row in 0..@grid.rows {
    for column in 0..coarse.grid.columns {
      start = row * @grid.columns + column * step
      edit sum = coarse.light[row / step * coarse.grid.columns + column]
      for light in @light[start..start + step] { sum += light }
    }
  }

  coarse
}

// Returns the share of this sky's light that's missing from the same cell and color of another.
pub fn Sky.misplaced_in(self, other: Sky) -> F64 {
  require other.grid.rows == @grid.rows
  claim never panics

  total = @total().sum()
  if total == 0.0 { return 0.0 }
  math.sum_of_pairs(@light, other.light, (wanted, got) => wanted.excess_over(got).sum()) / total
}
