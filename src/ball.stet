// Renders a test ball under the photograph and under the preset, side by side.
//
// As on a set, the ball is shown both matte gray, for the shading, and mirrored, for where the
// light comes from. The camera is level, and faces the middle of the picture.
import math { pi, tau }
import parallel
import vectors { Vec3, vec3 }
import ./background { Background }
import ./drawing
import ./png { Pixel }
import ./preset { Preset }
import ./resample { is_usual_height }
import ./sky { Grid, Sky, depth_at }
import ./sphere { Direction, Rgb }

const tile_size = 256
const radius = 120.0  // in pixels

// At the horizon, a cell of this grid is a little larger than a pixel in the middle of the mirror.
const mirror_rows = 128

// The matte ball is lit by one distant light for each color of each cell of this grid.
const matte_rows = 16

const matte_reflectance = 0.4
const brightest_matte = 0.7
const backdrop = 0.02

// A source that's this many times as bright as its background is a sun.
const sun_contrast = 100.0

// Returns a PNG with the photograph's balls on the left, and the preset's on the right.
pub fn comparison(photographed: Sky, preset: Preset) -> List<u8> {
  proved require is_usual_height(photographed.grid.rows)
  claim never panics except [drawing.floor]

  png.encode(comparison_pixels(photographed, preset), 2 * tile_size)
}

fn comparison_pixels(photographed: Sky, preset: Preset) -> List<Pixel> {
  proved require is_usual_height(photographed.grid.rows)
  claim never panics except [drawing.floor]
  claim result.size == 4 * tile_size * tile_size

  rows = min(photographed.grid.rows, mirror_rows)
  (before, after) = (photographed.coarsened(rows), drawing.draw(preset, rows))
  tiles = [matte(before), matte(after), mirror(before), mirror(after)]
  lay_out(tiles, exposure_for(before, tiles[0]))
}

// All four balls share one exposure, so that a difference in brightness would show.
fn exposure_for(sky: Sky, matte_tile: [Rgb]) -> F64 {
  proved require is_usual_height(sky.grid.rows)
  claim never panics

  var brightest = 0.0
  for color in matte_tile { brightest = max(brightest, color.largest()) }
  exposure = if brightest > 0.0 { brightest_matte / brightest } else { 1.0 }

  // A sun behind the ball hardly lights the side that's seen. That would leave the sky white in the
  // mirror, and hide the sun, so the sky there is kept as dim as the matte ball.
  sun = sky.brightness().find_max_by(value => value) else panic("a grid has cells")
  behind = Background.of(sky).behind(sky.grid, sun)
  is_sun = sky.radiance(sun).sum() > sun_contrast * behind.sum()
  if is_sun { min(exposure, brightest_matte / behind.largest()) } else { exposure }
}

fn lay_out(tiles: [List<Rgb>; 4], exposure: F64) -> List<Pixel> {
  proved require every tile in tiles { tile.size == tile_size * tile_size }
  claim never panics
  claim result.size == 4 * tile_size * tile_size

  parallel.filled_by(4 * tile_size * tile_size, i => {
    (x, y) = (i % (2 * tile_size), i / (2 * tile_size))
    tile = tiles[2 * (y / tile_size) + x / tile_size]
    (column, row) = (x % tile_size, y % tile_size)
    to_pixel(tile[row * tile_size + column] * exposure, coverage(column, row))
  })
}

// Returns a pixel's offset from the middle of its tile, in radii of the ball.
fn offset(pixel: Int) -> F64 { (F64(pixel) + 0.5 - F64(tile_size) / 2.0) / radius }

// A pixel outside the ball gets the nearest point of its rim.
fn normal_at(column: Int, row: Int) -> Direction {
  (x, y) = (offset(column), -offset(row))
  squared = x * x + y * y
  if squared < 1.0 { vec3(x, y, (1.0 - squared).sqrt()) } else { vec3(x, y, 0.0) / squared.sqrt() }
}

fn coverage(column: Int, row: Int) -> F64 {
  ((1.0 - offset(column).hypot(offset(row))) * radius + 0.5).clamp(0.0, 1.0)
}

fn matte(sky: Sky) -> List<Rgb> {
  lights = distant_lights(sky)
  var tile = List.filled(tile_size * tile_size, Rgb {})
  tile.parallel_chunks(tile_size, (first, edit colors) => {
    normals = List.filled_by(tile_size, column => normal_at(column, first / tile_size))
    red = irradiance(normals, lights[0])
    green = irradiance(normals, lights[1])
    blue = irradiance(normals, lights[2])
    for i in 0..tile_size {
      colors[i] = Rgb { red: red[i], green: green[i], blue: blue[i] } * matte_reflectance / pi
    }
  })

  tile
}

// For each color, adds up light times direction in each coarse cell. That lights a surface exactly
// as the fine cells would, unless the coarse cell is on the surface's horizon.
fn distant_lights(sky: Sky) -> [List<Vec3<F64>>; 3] {
  coarse = Grid(matte_rows)
  dark = List.filled(coarse.cell_count(), vec3(0.0, 0.0, 0.0))
  var lights = [dark, dark, dark]
  for cell, light in sky.light {
    (center, index) = (sky.grid.center(cell), sky.grid.coarse_cell(cell, coarse))
    for channel in 0..3 { lights[channel][index] += center * light.channel(channel) }
  }

  lights
}

// Does a whole row of pixels for each light in turn, so that the inner loop vectorizes.
simd fn irradiance(normals: [Direction], lights: [Vec3<F64>]) -> [F64; tile_size] {
  require normals.size == tile_size

  var x = [0.0; tile_size], y = [0.0; tile_size], z = [0.0; tile_size], sums = [0.0; tile_size]
  for i, normal in normals { (x[i], y[i], z[i]) = (normal.x, normal.y, normal.z) }
  for light in lights {
    for i in 0..tile_size {
      facing = x[i] * light.x + y[i] * light.y + z[i] * light.z
      sums[i] += if facing > 0.0 { facing } else { 0.0 }
    }
  }

  sums
}

fn mirror(sky: Sky) -> List<Rgb> {
  claim result.size == tile_size * tile_size

  var tile = looked_up(sky)

  // A cell can fall between the pixels, as a sliver at a pole or one that's reflected near the rim
  // does. So each cell is also followed to its pixel, which can't be much dimmer than what it gets.
  var light = List.filled(tile.size, Rgb {}), area = List.filled(tile.size, 0.0)
  for cell in 0..sky.light.size {
    pixel = pixel_reflecting(sky.grid.center(cell))
    light[pixel] += sky.light[cell]
    area[pixel] += sky.grid.area(cell)
  }

  // Looking a direction up spreads its light over four cells, and this spreads it no less.
  four_cells = (2.0 * pi / F64(sky.grid.rows)).powi(2)
  for pixel, edit color in tile {
    color = color.max(light[pixel] / max(area[pixel], four_cells))
  }

  tile
}

// Returns what's reflected at the center of each pixel.
fn looked_up(sky: Sky) -> List<Rgb> {
  parallel.filled_by(tile_size * tile_size, i => {
    normal = normal_at(i % tile_size, i / tile_size)
    radiance_from(sky, normal * (2.0 * normal.z) - vec3(0.0, 0.0, 1.0))
  })
}

// Returns the pixel in which a direction is seen. At the rim, it's the nearest that's all mirror.
fn pixel_reflecting(toward: Direction) -> Int {
  claim 0 <= result < tile_size * tile_size

  // The normal is halfway between the direction and the camera.
  from_middle = min(radius * ((1.0 - toward.z) / 2.0).sqrt(), radius - 1.25)
  (angle, middle) = (toward.y.atan2(toward.x), F64(tile_size) / 2.0)
  column = (middle + from_middle * angle.cos()).to_int_clamped(0, tile_size - 1)
  row = (middle - from_middle * angle.sin()).to_int_clamped(0, tile_size - 1)
  row * tile_size + column
}

// Blends the four nearest cells.
fn radiance_from(sky: Sky, toward: Direction) -> Rgb {
  (rows, columns) = (sky.grid.rows, sky.grid.columns)
  x = sphere.azimuth(toward) / tau * F64(columns) - 0.5
  y = depth_at(sphere.elevation(toward)) * F64(rows) - 0.5
  (left, top) = (x.floor().to_int_clamped(-1, columns), y.floor().to_int_clamped(-1, rows))

  var blend = Rgb {}
  for row in top..=top + 1 {
    for column in left..=left + 1 {
      weight = (1.0 - (x - F64(column)).abs()) * (1.0 - (y - F64(row)).abs())
      blend += sky.radiance(sky.grid.cell_at(row.clamp(0, rows - 1), column)) * weight
    }
  }

  blend
}

fn to_pixel(color: Rgb, covered: F64) -> Pixel {
  [shade(color.red, covered), shade(color.green, covered), shade(color.blue, covered)]
}

// Clips a value to white, lays it over the backdrop, and encodes it as sRGB.
fn shade(value: F64, covered: F64) -> u8 {
  linear = min(value, 1.0) * covered + backdrop * (1.0 - covered)
  encoded = if linear <= 0.0031308 { 12.92 * linear } else { 1.055 * linear.pow(1.0 / 2.4) - 0.055 }
  u8((255.0 * encoded).round().to_int_clamped(0, 255))
}
