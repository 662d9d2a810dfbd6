// Draws a preset as a sky, in the units of the picture that it came from. `reduce` judges a
// preset by its drawing, the test ball is lit by one, and the wall's picture is one.
import math { pi, tau }
import parallel
import ./preset { Preset }
import ./shapes { Disc, Glow }
import ./sky { Grid, Rows, Sky }
import ./sphere { Rgb }
import ./units

// A disc is drawn in level slices, at least this many in all and this many for each row of cells.
// Its outline may be off by half a slice, which changes its area by under 1%.
const min_slices = 128
const slices_per_row = 4

pub fn draw(preset: Preset, rows: Rows) -> Sky {
  claim never panics except [floor]
  claim result.grid.rows == rows

  // No direction gets negative light, from any preset.
  claim none_negative(result.light)

  draw_with(preset, source_lights(preset), 0.0, rows)
}

// Draws a preset's sources with these lights, and with `turn` radians added to their azimuths. Each
// source is scaled by what it comes to on this grid, so any grid gets all of its light.
pub fn draw_with(preset: Preset, lights: [Rgb], turn: F64, rows: Rows) -> Sky {
  proved require lights.size == preset.lamps.size + preset.lobes.size, none_negative(lights)
  claim never panics except [floor]
  claim result.grid.rows == rows and none_negative(result.light)

  var sky = Sky.dark(rows)
  for i, lamp in preset.lamps { add_disc(edit sky, lamp.disc(turn), lights[i]) }
  for i, lobe in preset.lobes {
    add_glow(edit sky, lobe.glow(turn), lights[preset.lamps.size + i])
  }

  sky
}

pub spec fn none_negative(lights: [Rgb]) -> Bool {
  every light in lights { not light.has_negative() }
}

// The lamps come first, and then the lobes.
pub fn source_lights(preset: Preset) -> List<Rgb> {
  claim result.size == preset.lamps.size + preset.lobes.size and none_negative(result)

  (red, green, blue) = (preset.amounts(0), preset.amounts(1), preset.amounts(2))
  unit = units.unit_size(preset.totals.exponent)
  List.filled_by(
    red.size,
    i => Rgb { red: F64(red[i]), green: F64(green[i]), blue: F64(blue[i]) } * unit,
  )
}

fn add_glow(edit sky: Sky, glow: Glow, light: Rgb) {
  proved require none_negative(sky.light), not light.has_negative()
  claim none_negative(sky.light)

  footprint = parallel.filled_by(
    sky.light.size,
    cell => glow.falloff(sky.grid.center(cell)) * sky.grid.area(cell),
  )
  scaled = spread(light, footprint)
  for cell, part in footprint { sky.light[cell] += scaled * part }
}

fn add_disc(edit sky: Sky, disc: Disc, light: Rgb) {
  proved require none_negative(sky.light), not light.has_negative()
  claim none_negative(sky.light)

  footprint = disc_footprint(disc, sky.grid)
  scaled = spread(light, footprint.map(((_, area)) => area))
  for (cell, area) in footprint { sky.light[cell] += scaled * area }
}

// Returns the light for each unit of a footprint. A proof can't follow `math.sum`, so this adds the
// parts itself, in blocks to keep the rounding small.
fn spread(light: Rgb, footprint: [F64]) -> Rgb {
  proved require not light.has_negative(), every part in footprint { not (part < 0.0) }
  claim not result.has_negative()

  var whole = 0.0
  for block in footprint.chunks(256) {
    invariant not (whole < 0.0) and not (1.0 / whole < 0.0)  // Dividing by -0 would flip the sign.

    var in_block = 0.0
    for part in block { in_block += part }
    whole += in_block
  }

  light / whole
}

// Returns pieces of a disc, each with its cell and its solid angle. Testing the cells' centers
// would miss a disc that's smaller than a cell.
pub fn disc_footprint(disc: Disc, grid: Grid) -> List<(Int, F64)> {
  claim never panics except [floor]
  claim are_on(grid, result)

  middle = sphere.elevation(disc.axis)
  top = sky.depth_at(min(middle + disc.radius, pi / 2.0))
  bottom = sky.depth_at(max(middle - disc.radius, -pi / 2.0))
  most_slices = slices_per_row * grid.rows
  slices = max(min_slices, floor((bottom - top) * F64(most_slices), 0, most_slices))
  thickness = (bottom - top) / F64(slices)
  columns_per_radian = F64(grid.columns) / tau
  center = sphere.azimuth(disc.axis) * columns_per_radian

  var pieces = List<(Int, F64)>()
  for slice in 0..slices {
    (upper, lower) = (top + F64(slice) * thickness, top + F64(slice + 1) * thickness)
    elevation = sky.elevation_at((upper + lower) / 2.0)
    reach = half_width(disc.radius, middle, elevation) * columns_per_radian
    add_slice(edit pieces, grid, upper, lower, center - reach, center + reach)
  }

  pieces
}

// Shares a slice among the cells that it overlaps. Its upper and lower edges are depths, and its
// ends are in columns.
fn add_slice(
  edit pieces: List<(Int, F64)>,
  grid: Grid,
  upper: F64,
  lower: F64,
  left: F64,
  right: F64,
) {
  proved require are_on(grid, pieces)
  claim never panics except [floor]
  claim are_on(grid, pieces)

  rows = F64(grid.rows)
  last_row = min(floor(lower * rows, 0, grid.rows), grid.rows - 1)  // It may end at the nadir.
  for row in floor(upper * rows, 0, grid.rows - 1)..last_row + 1 {
    invariant are_on(grid, pieces)

    band = sky.band_area(max(upper, F64(row) / rows), min(lower, F64(row + 1) / rows))
    column_area = band / F64(grid.columns)
    for column in floor(left, -grid.columns, grid.columns)..floor(right, 0, 2 * grid.columns) + 1 {
      invariant are_on(grid, pieces)

      covered = max(min(right, F64(column + 1)) - max(left, F64(column)), 0.0)
      pieces.push((grid.cell_at(row, column), covered * column_area))
    }
  }
}

spec fn are_on(grid: Grid, pieces: [(Int, F64)]) -> Bool {
  every piece in pieces { grid.has(piece.0) and not (piece.1 < 0.0) }
}

// Returns how far a disc reaches to each side in azimuth, at one elevation. This is the haversine
// formula, which stays accurate for a tiny disc. A slice that circles a pole reaches half a turn.
fn half_width(radius: F64, middle: F64, elevation: F64) -> F64 {
  spare = (radius / 2.0).sin().powi(2) - ((elevation - middle) / 2.0).sin().powi(2)
  room = (elevation.cos() * middle.cos()).abs()
  if spare >= room { pi } else { 2.0 * (spare / room).sqrt().asin() }
}

fn floor(value: F64, low: Int, high: Int) -> Int {
  require low <= high
  claim low <= result <= high

  value.floor().to_int(low, high) else panic("a disc lies on the sphere")
}
