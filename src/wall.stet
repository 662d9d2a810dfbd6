// The picture for a stage's LED wall, which has all the light that the fixtures don't give.
import ./drawing
import ./peak { Peak }
import ./pfm
import ./sky { Sky }
import ./sphere { Channel, Rgb }
import ./spill
import ./stage { Plan, Setting }
import ./units

pub type Width = Int where 16 <= it <= 4096 and it % 2 == 0, "has to be even, from 16 to 4096"

pub type Unfit = too_bright | too_dim | over_peak

Unfit is Shown {
  fn text(self) -> LogLine {
    match self {
      :too_bright => "the wall's light is too bright for a PFM file"
      :too_dim => "the wall's light is too dim for a PFM file"
      :over_peak => "the wall has more light than it can give with every pixel at the peak"
    }
  }
}

// Returns a PFM file.
pub fn picture(plan: Plan, width: Width, peak: Peak?) -> List<u8> fails Unfit {
  // Read as `reduce` would, which refuses a pixel that's negative, infinite or not a number, the
  // file has the wall's light.
  claim if succeeds { is_listed_light(pfm.read(result).total(), plan) }

  // No value in the file is over the peak.
  claim if succeeds {
    if peak is some(panels) { pfm.is_within(result, panels.limit()) }
  }

  // A wall that's already within the peak is the same file as with no peak, and the peak is never
  // the reason for refusing it.
  spec plain = pfm.encode(draw(plan, width))
  spec is_left = if peak is some(panels) { pfm.is_within(plain, panels.limit()) } else { true }
  spec can_hold_plain = pfm.read(plain) succeeds and is_listed_light(pfm.read(plain).total(), plan)
  claim if is_left and succeeds { result == plain }
  claim if is_left and can_hold_plain { succeeds }
  claim if fails Unfit.over_peak { not is_left }

  sky = draw(plan, width)
  file = pfm.encode(sky)

  // The stored values decide, since rounding can take a pixel to either side of the peak.
  if peak is some(panels) and not pfm.is_within(file, panels.limit()) {
    limited = encode_within(sky, panels.limit())

    // Moving light only loses some once every pixel is at the peak.
    if not reads_back_whole(limited, plan) { fail :over_peak }
    return limited
  }

  // Rounding only loses light where it's too dim for a 32-bit float to keep its digits.
  if not reads_back_whole(file, plan) { fail :too_dim }
  file
}

// Whether this is the light that the wall's line lists, to within a millionth of each color.
spec fn is_listed_light(light: Rgb, plan: Plan) -> Bool {
  every channel in 0..3 {
    listed = F64(plan.wall[channel]) * units.unit_size(plan.preset.totals.exponent)
    (light.channel(channel) - listed).abs() <= 1e-6 * listed
  }
}

// Moves the light that's over the limit, and returns a PFM file.
fn encode_within(take sky: Sky, limit: F32) -> List<u8> {
  claim pfm.is_within(result, limit)

  spill.keep_within(edit sky, limit)
  file = pfm.encode(sky)
  if not pfm.is_within(file, limit) { panic("a full pixel rounds to the limit") }
  file
}

// Whether a file has the wall's light. That depends on how each pixel was rounded, so the file is
// read back. It can only be unreadable if a pixel became infinite.
fn reads_back_whole(file: [u8], plan: Plan) -> Bool fails Unfit {
  saved = pfm.read(file) catch _ { fail :too_bright }
  total = saved.total()
  for channel in 0..3 {
    wanted = F64(plan.wall[channel]) * units.unit_size(plan.preset.totals.exponent)
    if not ((total.channel(channel) - wanted).abs() <= 1e-6 * wanted) { return false }
  }

  true
}

fn draw(plan: Plan, width: Width) -> Sky {
  claim result.grid.columns == width and drawing.none_negative(result.light)

  // Each of a fixture's lamps keeps the same share of its light, so the shortfall is in proportion.
  var lights = drawing.source_lights(plan.preset)
  for setting in plan.settings {
    for lamp in setting.lamps {
      light = lights[lamp]
      lights[lamp] = Rgb {
        red: light.red * share_left(setting, 0),
        green: light.green * share_left(setting, 1),
        blue: light.blue * share_left(setting, 2),
      }
    }
  }

  drawing.draw_with(plan.preset, lights, plan.turn, width / 2)
}

// Returns the share of its lamps' light that a fixture falls short by.
fn share_left(setting: Setting, channel: Channel) -> F64 {
  claim result >= 0.0

  shortfall = setting.wanted[channel] - setting.light(channel)
  if shortfall == 0 { 0.0 } else { F64(shortfall) / F64(setting.wanted[channel]) }
}
