// Directions and colors.
//
// Angles are in radians. Azimuth runs from 0 at the picture's left edge to a full turn at its right
// edge, and elevation is positive above the horizon. For someone who faces the middle of the
// picture, x is to the right, y is up and z is behind.
import math { tau }
import vectors { Vec3, vec3 }

pub type Direction = Vec3<F64>

pub fn direction(azimuth: F64, elevation: F64) -> Direction {
  level = elevation.cos()
  vec3(-azimuth.sin() * level, elevation.sin(), azimuth.cos() * level)
}

pub fn azimuth(toward: Direction) -> F64 { (-toward.x).atan2(toward.z).floor_mod(tau) }

pub fn elevation(toward: Direction) -> F64 { toward.y.atan2(toward.x.hypot(toward.z)) }

pub data Rgb { red: F64 = 0.0, green: F64 = 0.0, blue: F64 = 0.0 }

pub Rgb is vector

pub type Channel = Int where 0 <= it < 3

pub fn Rgb.channel(self, channel: Channel) -> F64 {
  match channel {
    0 => @red
    1 => @green
    else => @blue
  }
}

// The colors count equally, so that a blue lamp matters as much as a green one.
pub fn Rgb.sum(self) -> F64 { @red + @green + @blue }

pub fn Rgb.largest(self) -> F64 { max(@red, max(@green, @blue)) }

pub spec fn Rgb.has_negative(self) -> Bool { @red < 0.0 or @green < 0.0 or @blue < 0.0 }

// Returns how far each color is above the other's, or zero where it's below.
pub fn Rgb.excess_over(self, other: Rgb) -> Rgb {
  Rgb {
    red: max(@red - other.red, 0.0),
    green: max(@green - other.green, 0.0),
    blue: max(@blue - other.blue, 0.0),
  }
}

pub fn Rgb.max(self, other: Rgb) -> Rgb {
  Rgb { red: max(@red, other.red), green: max(@green, other.green), blue: max(@blue, other.blue) }
}

pub fn Rgb.min(self, other: Rgb) -> Rgb {
  Rgb { red: min(@red, other.red), green: min(@green, other.green), blue: min(@blue, other.blue) }
}
