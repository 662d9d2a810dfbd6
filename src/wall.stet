// The picture for a stage's LED wall, which has all the light that the fixtures don't give.
import ./peak { Peak }
import ./pfm
import ./preset { Preset }
import ./recall
import ./sky { Sky }
import ./sphere { Channel, Rgb }
import ./spill
import ./stage { Plan, Setting }
import ./units

pub type Width = Int where 16 <= it <= 4096 and it % 2 == 0, "has to be even, from 16 to 4096"

pub type Unfit = too_bright | too_dim | over_peak

Unfit is Shown {
  fn text(self) -> LogLine {
    match self {
      :too_bright => "the wall's light is too bright for a PFM file"
      :too_dim => "the wall's light is too dim for a PFM file"
      :over_peak => "the wall has more light than it can give with every pixel at the peak"
    }
  }
}

// Returns a PFM file. The plan has to be for this preset and this turn.
pub fn picture(preset: Preset, plan: Plan, turn: F64, width: Width, peak: Peak?) -> List<u8>
    fails Unfit {
  // Read as `reduce` would, which refuses a pixel that's negative, infinite or not a number, the
  // file has the wall's light to within a millionth of each color.
  claim if succeeds {
    every channel in 0..3 {
      spec listed = F64(plan.wall[channel]) * units.unit_size(preset.totals.exponent)
      (pfm.read(result).total().channel(channel) - listed).abs() <= 1e-6 * listed
    }
  }

  // No value in the file is over the peak.
  claim if succeeds {
    if peak is some(panels) { pfm.is_within(result, panels.limit()) }
  }

  // A wall that's already within the peak is the same file as with no peak, and the peak is never
  // the reason for refusing it.
  spec plain = pfm.encode(draw(preset, plan, turn, width))
  spec is_left = if peak is some(panels) { pfm.is_within(plain, panels.limit()) } else { true }
  spec can_hold_plain = pfm.read(plain) succeeds and every channel in 0..3 {
    spec listed = F64(plan.wall[channel]) * units.unit_size(preset.totals.exponent)
    (pfm.read(plain).total().channel(channel) - listed).abs() <= 1e-6 * listed
  }

  claim if is_left and succeeds { result == plain }
  claim if is_left and can_hold_plain { succeeds }
  claim if fails Unfit.over_peak { not is_left }

  var sky = draw(preset, plan, turn, width)
  var file = pfm.encode(sky)
  var if_short: Unfit = :too_dim

  // The stored values decide, since rounding can take a pixel to either side of the peak.
  if peak is some(panels) and not pfm.is_within(file, panels.limit()) {
    spill.keep_within(edit sky, panels.limit())
    file = pfm.encode(sky)
    if not pfm.is_within(file, panels.limit()) { panic("a full pixel rounds to the limit") }
    if_short = :over_peak
  }

  // Whether 32-bit floats can hold the light depends on each pixel, so the file is read back.
  saved = pfm.read(file) catch _ { fail :too_bright }
  total = saved.total()
  for channel in 0..3 {
    wanted = F64(plan.wall[channel]) * units.unit_size(preset.totals.exponent)
    if not ((total.channel(channel) - wanted).abs() <= 1e-6 * wanted) { fail if_short }
  }

  file
}

fn draw(preset: Preset, plan: Plan, turn: F64, width: Width) -> Sky {
  claim result.grid.columns == width and recall.none_negative(result.light)

  // Each of a fixture's lamps keeps the same share of its light, so the shortfall is in proportion.
  var lights = recall.source_lights(preset)
  for setting in plan.settings {
    for lamp in setting.lamps {
      light = lights[lamp]
      lights[lamp] = Rgb {
        red: light.red * share_left(setting, 0),
        green: light.green * share_left(setting, 1),
        blue: light.blue * share_left(setting, 2),
      }
    }
  }

  recall.draw_with(preset, lights, turn, width / 2)
}

// Returns the share of its lamps' light that a fixture falls short by.
fn share_left(setting: Setting, channel: Channel) -> F64 {
  claim result >= 0.0

  shortfall = setting.wanted[channel] - setting.light(channel)
  if shortfall == 0 { 0.0 } else { F64(shortfall) / F64(setting.wanted[channel]) }
}
