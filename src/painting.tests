// Helpers that paint skies for the tests, in the slow and obvious way. Angles are in degrees.
import ./sky { Sky }
import ./sphere { Direction, Rgb }

pub fn toward(azimuth: F64, elevation: F64) -> Direction {
  sphere.direction(azimuth.to_radians(), elevation.to_radians())
}

pub fn degrees_between(a: Direction, b: Direction) -> F64 {
  a.cross(b).length().atan2(a.dot(b)).to_degrees()
}

pub fn gray(value: F64) -> Rgb { Rgb { red: value, green: value, blue: value } }

// Makes a color of a generated byte. Any of the three may be 0.
pub fn hue(byte: u8) -> Rgb {
  Rgb { red: F64(byte & 3), green: F64((byte >> 2) & 3), blue: F64(byte >> 4) }
}

pub fn paint(rows: Size, radiance: fn(Direction) -> Rgb) -> Sky {
  var sky = Sky.dark(rows)
  for cell in 0..sky.light.size {
    sky.light[cell] = radiance(sky.grid.center(cell)) * sky.grid.area(cell)
  }

  sky
}

// Returns the same sky with each row moved to the right, as if the camera had faced another way.
pub fn turned(sky: Sky, columns: Int) -> Sky {
  var moved = Sky.dark(sky.grid.rows)
  width = sky.grid.columns
  for cell, light in sky.light {
    moved.light[cell / width * width + (cell + columns) % width] = light
  }

  moved
}

// This is 1 between two meridians and two parallels, and 0 elsewhere.
pub fn window(at: Direction, azimuth: F64, elevation: F64, width: F64, height: F64) -> F64 {
  right = (sphere.azimuth(at).to_degrees() - azimuth + 180.0).floor_mod(360.0) - 180.0
  up = sphere.elevation(at).to_degrees() - elevation
  if 2.0 * right.abs() < width and 2.0 * up.abs() < height { 1.0 } else { 0.0 }
}

// These two are 1 on their axes, and fall to 0.
pub fn disc(at: Direction, axis: Direction, radius: F64) -> F64 {
  if degrees_between(at, axis) <= radius { 1.0 } else { 0.0 }
}

pub fn haze(at: Direction, axis: Direction, sharpness: F64) -> F64 {
  (sharpness * (at.dot(axis) - 1.0)).exp()
}

pub fn is_close(a: Rgb, b: Rgb, tolerance: F64) -> Bool {
  (a.excess_over(b) + b.excess_over(a)).sum() <= tolerance * b.sum()
}
