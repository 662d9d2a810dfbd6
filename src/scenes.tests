// Whole locations for the generated tests: lamps of several kinds, in front of a backdrop.
import math { pi }
import ./painting { gray, haze, hue, paint, toward }
import ./sky { Sky }
import ./sphere { Direction, Rgb }

pub type Shape = round | window | tube | uneven | glaring
pub type Backdrop = textured | even | black

// Angles are in degrees. Generated numbers lean toward 0, which is the seam's azimuth.
pub type Azimuth = Int where -180 <= it <= 180
pub type Elevation = Int where -90 <= it <= 90
pub type Radius = Int where 6 <= it <= 25

pub data SceneLamp {
  shape: Shape,
  azimuth: Azimuth,
  elevation: Elevation,
  radius: Radius,
  tilt: u8 = 0,  // in 256ths of half a turn
  color: u8 = 0,
}

pub type SceneLamps = List<SceneLamp> where it.size <= 8
pub data Scene { backdrop: Backdrop, lamps: SceneLamps }

pub fn Scene.sky(self, rows: Size) -> Sky {
  frames = @lamps.map(lamp => lamp.frame())
  paint(rows, at => {
    var radiance = @backdrop.radiance(at)
    for i, lamp in @lamps { radiance += lamp.radiance(frames[i], at) }
    radiance
  })
}

fn Backdrop.radiance(self, at: Direction) -> Rgb {
  match self {
    :textured => {
      plain = if at.y > 0.0 { Rgb { red: 1.0, green: 2.0, blue: 4.0 } } else { gray(0.5) }
      plain
        * (1.5 + 0.5 * at.x + 0.9 * (23.0 * at.x + 1.0).sin() * (17.0 * at.y + 9.0 * at.z).sin())
    }
    :even => gray(1.0)
    :black => Rgb {}
  }
}

// `along` and `across` are scaled to measure a direction in radii of the lamp.
data Frame { axis: Direction, along: Direction, across: Direction }

fn SceneLamp.frame(self) -> Frame {
  axis = toward(F64(@azimuth), F64(@elevation))
  level = toward(F64(@azimuth) + 90.0, 0.0)
  tilt = F64(@tilt) / 256.0 * pi
  along = (level * tilt.cos() + axis.cross(level) * tilt.sin()) / F64(@radius).to_radians().sin()
  Frame { axis, along, across: axis.cross(along) }
}

fn SceneLamp.radiance(self, frame: Frame, at: Direction) -> Rgb {
  if at.dot(frame.axis) < 0.7 { return Rgb {} }
  color = hue(@color) + Rgb { red: 1.0 }  // A lamp is never black.

  color * 3000.0 * @shape.brightness(at.dot(frame.along), at.dot(frame.across))
}

fn Shape.brightness(self, x: F64, y: F64) -> F64 {
  squared = x * x + y * y
  match self {
    :round if squared <= 1.0 => 1.0

    // Four equally bright panes, as in a clipped photograph, with dim bars between them.
    :window if max(x.abs(), y.abs()) <= 1.0 => if (x + 0.25).abs() < 0.12
        or (y - 0.2).abs() < 0.12 {
      0.03
    } else {
      1.0
    }
    :tube if x.abs() <= 1.0 and y.abs() <= 0.3 => 1.0

    // Six times as bright at one side as in the middle, and four times at the other.
    :uneven if squared <= 1.0 => 1.0 + 4.0 * x * x + x
    :glaring => 1.0 / (1.0 + 400.0 * squared * squared)
    else => 0.0
  }
}
