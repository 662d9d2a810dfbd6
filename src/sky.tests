test "the cells cover the sphere" {
  grid = Grid(each(1, 3, 32))
  var area = 0.0
  for cell in 0..grid.cell_count() { area += grid.area(cell) }
  expect area.is_near(4.0 * pi, 1e-10)
}

test "the first cell is at the top left" {
  center = Grid(4).center(0)
  expect sphere.azimuth(center).to_degrees().is_near(22.5, 1e-9)
  expect sphere.elevation(center).to_degrees().is_near(67.5, 1e-9)
}

fn neighbors(cell: Int) -> List<Int> {
  Set.of(Grid(4).neighborhood(cell)).keys().filter(other => other != cell).sorted()
}

test "neighbors reach across the seam" {
  expect neighbors(8) == [0, 1, 7, 9, 15, 16, 17, 23]
  expect neighbors(31) == [16, 22, 23, 24, 30]
}

test "a coarser sky has each cell's light in the cell that holds it" {
  cell = each(0, 13, 70, 127)
  var sky = Sky.dark(8)
  sky.light[cell] = Rgb { red: 1.0, green: 2.0, blue: 3.0 }
  coarse = sky.coarsened(2)
  expect coarse.light[sky.grid.coarse_cell(cell, coarse.grid)] == sky.total()
  expect coarse.total() == sky.total()
}
