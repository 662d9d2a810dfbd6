// A lighting preset: the picture's totals, and the lamps and lobes that share them.
//
// A source doesn't store its light, but a weight for each color. Its light is that share of the
// total, so however coarsely the weights are rounded, the sources add up to the totals.
import math { pi, tau }
import ./adding
import ./shapes { Disc, Glow }
import ./sky
import ./sphere { Channel, Direction, Rgb }
import ./units { Totals }

pub const max_sources = 255  // of each kind, since a count is stored in a byte

// The square roots of a source's weights, which keeps more digits for a dim source.
pub data Tint { red: u16, green: u16, blue: u16 }

// A disc of even brightness. Its azimuth is in 65,536ths of a turn, and its depth runs from 0 at
// the zenith to 65,535 at the nadir. Its radius is `size + 1` 65,536ths of a right angle.
pub data Lamp { azimuth: u16, depth: u16, size: u16, tint: Tint }

// A smooth glow, whose radiance is proportional to exp(sharpness * cos(angle from its axis)). Its
// azimuth is in 256ths of a turn, its depth runs to 255, and its sharpness is `(focus / 32) ^ 2`.
pub data Lobe { azimuth: u8, depth: u8, focus: u8, tint: Tint }

pub data Preset { totals: Totals, lamps: List<Lamp>, lobes: List<Lobe> }
  where lamps.size <= max_sources,
    lobes.size <= max_sources,
    has_source_for_each_color(totals, lamps, lobes)

pub fn has_source_for_each_color(totals: Totals, lamps: [Lamp], lobes: [Lobe]) -> Bool {
  every channel in 0..3 {
    totals.units[channel] == 0 or weights(lamps, lobes, channel).any(weight => weight > 0)
  }
}

fn weights(lamps: [Lamp], lobes: [Lobe], channel: Channel) -> List<u32> {
  lamps.map(lamp => lamp.tint.weight(channel)) + lobes.map(lobe => lobe.tint.weight(channel))
}

fn Tint.weight(self, channel: Channel) -> u32 {
  root = u32([@red, @green, @blue][channel])
  root * root
}

// Returns the units of one color that each source gives off: the lamps first, and then the lobes.
pub fn Preset.amounts(self, channel: Channel) -> List<Int> {
  claim result.size == @lamps.size + @lobes.size
  claim result.sum() == @totals.units[channel]
  claim every amount in result { amount >= 0 }

  units.apportion(@totals.units[channel], weights(@lamps, @lobes, channel))
}

// In these two, `turn` is added to the azimuth, in radians.
pub fn Lamp.disc(self, turn: F64 = 0.0) -> Disc {
  radius = (F64(@size) + 1.0) / 65_536.0 * pi / 2.0
  Disc { axis: axis_of(@azimuth, @depth, 65_536, turn), radius }
}

pub fn Lobe.glow(self, turn: F64 = 0.0) -> Glow {
  Glow { axis: axis_of(@azimuth, @depth, 256, turn), sharpness: (F64(@focus) / 32.0).powi(2) }
}

// Whether fitted sources hold the totals to within a unit, before any scaling.
fn add_up_to(totals: Totals, discs: [(Disc, Rgb)], glows: [(Glow, Rgb)]) -> Bool {
  lights = discs.map(((_, light)) => light) + glows.map(((_, light)) => light)
  in_units = adding.total(lights) / units.unit_size(totals.exponent)
  every channel in 0..3 {
    in_units.channel(channel).is_near(F64(totals.units[channel]), 1.0)
  }
}

// Rounds fitted sources, each with its light, to a preset.
pub fn Preset.of(totals: Totals, discs: [(Disc, Rgb)], glows: [(Glow, Rgb)]) -> Preset {
  require discs.size <= max_sources, glows.size <= max_sources
  claim never panics except [nearest, light_is_unbalanced]
  claim result.totals == totals
  claim result.lamps.size == discs.size and result.lobes.size == glows.size

  // Scaling the shares to the totals would hide light that the fitting lost or counted twice.
  if not add_up_to(totals, discs, glows) { light_is_unbalanced() }

  // In each color, the source with the most light gets the largest weight.
  var most = Rgb {}
  for (_, light) in discs { most = most.max(light) }
  for (_, light) in glows { most = most.max(light) }

  lamps = discs.map(((disc, light)) => {
    (azimuth, depth) = axis_codes(disc.axis, 65_536)
    size = nearest(disc.radius / (pi / 2.0) * 65_536.0, 1, 65_536) - 1
    Lamp { azimuth: u16(azimuth), depth: u16(depth), size: u16(size), tint: Tint.of(light, most) }
  })

  lobes = glows.map(((glow, light)) => {
    (azimuth, depth) = axis_codes(glow.axis, 256)
    focus = nearest(glow.sharpness.sqrt() * 32.0, 0, 255)
    Lobe { azimuth: u8(azimuth), depth: u8(depth), focus: u8(focus), tint: Tint.of(light, most) }
  })

  if not has_source_for_each_color(totals, lamps, lobes) { light_is_unbalanced() }
  Preset { totals, lamps, lobes }
}

fn light_is_unbalanced() -> never { panic("the fitted sources hold just the picture's light") }

fn Tint.of(light: Rgb, most: Rgb) -> Tint {
  Tint {
    red: weight_root(light.red, most.red),
    green: weight_root(light.green, most.green),
    blue: weight_root(light.blue, most.blue),
  }
}

fn weight_root(light: F64, most: F64) -> u16 {
  if light == 0.0 { 0 } else { u16(nearest((light / most).sqrt() * 65_535.0, 0, 65_535)) }
}

fn axis_codes(axis: Direction, steps: Int) -> (Int, Int) {
  azimuth = nearest(sphere.azimuth(axis) / tau * F64(steps), 0, steps) % steps
  (azimuth, nearest(sky.depth_at(sphere.elevation(axis)) * F64(steps - 1), 0, steps - 1))
}

fn axis_of(azimuth: Int, depth: Int, steps: Int, turn: F64) -> Direction {
  elevation = sky.elevation_at(F64(depth) / F64(steps - 1))
  sphere.direction(F64(azimuth) / F64(steps) * tau + turn, elevation)
}

fn nearest(value: F64, low: Int, high: Int) -> Int {
  require low <= high
  claim low <= result <= high

  value.round().to_int(low, high) else panic("a fitted number fits its field")
}
