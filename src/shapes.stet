// The two shapes of a source, as they're fitted and drawn. A preset stores them rounded.
import math { tau }
import ./sphere { Direction }

// Evenly bright, out to an angle from its axis.
pub data Disc { axis: Direction, radius: F64 }

// Returns the disc whose light has this mean direction, but with at least the given solid angle.
pub fn Disc.with_mean(mean: Direction, min_area: F64) -> Disc? {
  area = max(2.0 * tau * (1.0 - mean.length()), min_area)
  Disc.with_area(try mean.normalize(), area)
}

// Adding up cells can round an area to just over the whole sphere's, which counts as all of it.
pub fn Disc.with_area(axis: Direction, area: F64) -> Disc {
  Disc { axis, radius: max(1.0 - area / tau, -1.0).acos() }
}

pub fn Disc.area(self) -> F64 { tau * (1.0 - @radius.cos()) }

// A von Mises-Fisher lobe. Unlike a spherical harmonic, it's positive everywhere, so a sum of them
// can't ring below zero beside a bright patch.
pub data Glow { axis: Direction, sharpness: F64 }

// The most that a preset can store. Such a lobe is half as bright 8.5 degrees from its axis.
pub const max_sharpness = (255.0 / 32.0) * (255.0 / 32.0)

// Returns the radiance in a direction, as a fraction of that on the axis.
pub inline fn Glow.falloff(self, toward: Direction) -> F64 {
  exp_of_negative(@sharpness * (@axis.dot(toward) - 1.0))
}

// This is the hottest code in the program, so it's written to vectorize, as (e ^ (x / 256)) ^ 256.
// It's meant for x from -128 to 0. Ending on a square means that it's never negative.
inline fn exp_of_negative(x: F64) -> F64 {
  claim not (result < 0.0)

  t = x * (1.0 / 256.0)
  var power =
    1.0 + t * (1.0 + t * (1.0 / 2.0 + t * (1.0 / 6.0 + t * (1.0 / 24.0 + t * (1.0 / 120.0)))))
  for _ in 0..8 { power *= power }
  power
}

// Returns the lobe whose light has this mean direction. The mean is a unit vector if the light all
// comes from one point, and is shorter the more spread out the light is.
pub fn Glow.with_mean(mean: Direction) -> Glow {
  length = mean.length()
  if length < 1e-4 {
    return Glow { axis: sphere.direction(tau / 2.0, 0.0), sharpness: 0.0 }
  }

  axis = mean / length
  if length >= mean_length(max_sharpness) { return Glow { axis, sharpness: max_sharpness } }

  // mean_length has no closed inverse, so correct an estimate by how far off it is at its own
  // answer.
  wanted = estimate_sharpness(length)
  var sharpness = wanted
  for _ in 0..3 {
    sharpness *= wanted / estimate_sharpness(mean_length(sharpness))
  }

  Glow { axis, sharpness: min(sharpness, max_sharpness) }
}

fn mean_length(sharpness: F64) -> F64 { 1.0 / sharpness.tanh() - 1.0 / sharpness }

// From Banerjee and others, 2005. It's within about 5%.
fn estimate_sharpness(length: F64) -> F64 {
  length * (3.0 - length * length) / (1.0 - length * length)
}

// Returns the radiance on the axis of a lobe that gives off one unit of light.
pub fn Glow.peak(self) -> F64 {
  if @sharpness == 0.0 { return 1.0 / (2.0 * tau) }
  @sharpness / (tau * -(-2.0 * @sharpness).expm1())
}
