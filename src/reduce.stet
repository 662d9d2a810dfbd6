// Reduces a sky to a preset, and divides the byte budget between lamps and lobes.
//
// Each way to divide it is tried: some sources are kept as lamps, and the bytes that remain go to
// lobes, which are fitted to everything else. The preset that misplaces the least light wins.
import parallel
import ./choices { are_among }
import ./lamps { Found, lie_on }
import ./lobes
import ./preset { Preset }
import ./preset_file { checksum_size, header_size, lamp_size, lobe_size }
import ./recall
import ./sky { Grid, Sky }
import ./sphere { Channel, Rgb }
import ./units { Totals }
import ./shapes { Glow }

// There's always room for one lobe, to hold the light that no lamp does.
pub const min_budget = header_size + lobe_size + checksum_size

pub type Budget = Int
  where it >= min_budget, "has to be at least 31, which holds a header, one lobe and a checksum"

// The glow is fitted, and presets are judged, on a grid with cells of 5.6 degrees.
const coarse_rows = 32

// The glow is meant to be broad. More lobes than this would mostly trace texture.
const max_lobes = 32

// If no more lamps than this fit, the lobes are so few that `choices.gain` is a poor guide, and so
// quick to fit that many choices can be tried instead.
const few_lamps = 4

// `misplaced` is the share of the light that the preset sends from the wrong direction.
pub data Reduction { preset: Preset, misplaced: F64 }

pub fn reduce(sky: Sky, budget: Budget) -> Reduction {
  proved require sky.grid.rows % coarse_rows == 0

  // These check facts about floats that a proof can't follow.
  claim never panics except [
    units.exponent_for,
    units.rounded,
    preset.nearest,
    preset.light_is_unbalanced,
    recall.floor,
  ]
  claim result.preset.totals == Totals.of(sky.total())
  claim result.preset.totals.measures(sky.total())
  claim preset_file.encode(result.preset).size <= budget
  claim every other in candidates(sky, budget) { not (other.misplaced < result.misplaced) }

  best_of(candidates(sky, budget))
}

// Returns a preset for each way to divide the budget, and for each likely choice of lamps.
fn candidates(sky: Sky, budget: Budget) -> List<Reduction> {
  proved require sky.grid.rows % coarse_rows == 0

  // Every number of the sky's lamps that fits beside one lobe is tried, up to 255.
  claim every count in 0..=min(lamps.find(sky).size, 255) {
    if preset_file.size_for(count, 1) <= budget {
      any tried in result { tried.preset.lamps.size == count }
    }
  }

  capture = Capture {
    totals: Totals.of(sky.total()),
    fine: sky.grid,
    coarse: sky.coarsened(coarse_rows),
    found: lamps.find(sky),
  }

  ways = splits(budget, capture.found.size)
  tried = capture.reductions(ways.map(split => Mix {
    lamps: List.filled_by(split.lamps, source => source),
    lobes: split.lobes,
  }))

  // A source that's better as lobes mustn't keep a weaker one from being a lamp.
  gains = capture.gains(tried)
  best_count = best_of(tried).preset.lamps.size
  is_tight = budget < preset_file.size_for(few_lamps + 1, 1)
  var others = List<Mix>()
  for split in ways {
    invariant every mix in others {
      capture.allows(mix) and preset_file.size_for(mix.lamps.size, mix.lobes) <= budget
    }

    for kept in choices.beyond_strongest(split.lamps, gains, best_count, is_tight) {
      others.push(Mix { lamps: kept, lobes: split.lobes })
    }
  }

  tried + capture.reductions(others)
}

// What's measured of a sky. Its sources were found on the fine grid.
type Capture { totals: Totals, fine: Grid, coarse: Sky, found: List<Found> }
  claim @coarse.grid.rows == coarse_rows and lie_on(@fine, @found)

// Which sources are lamps, and the most lobes that the rest may have.
data Mix { lamps: List<Int>, lobes: Size }

spec fn Capture.allows(self, mix: Mix) -> Bool {
  are_among(mix.lamps, @found.size)
    and mix.lamps.size <= preset.max_sources
    and 0 < mix.lobes <= max_lobes
}

fn Capture.reductions(self, mixes: [Mix]) -> List<Reduction> {
  proved require every mix in mixes { @allows(mix) }
  claim never panics except [preset.nearest, preset.light_is_unbalanced, recall.floor]
  claim result.size == mixes.size and every way, mix in mixes {
    spec made = result[way].preset
    made.totals == @totals and made.lamps.size == mix.lamps.size and made.lobes.size <= mix.lobes
  }

  glows = @fit_glows(mixes)
  List.filled_by(mixes.size, way => {
    discs = mixes[way].lamps.map(source => (@found[source].disc, @found[source].light))
    preset = Preset.of(@totals, discs, glows[way])
    Reduction { preset, misplaced: @coarse.misplaced_in(recall.draw(preset, coarse_rows)) }
  })
}

// For each mix, fits lobes to what its lamps leave.
fn Capture.fit_glows(self, mixes: [Mix]) -> List<List<(Glow, Rgb)>> {
  proved require every mix in mixes { @allows(mix) }
  claim never panics
  claim result.size == mixes.size and every way, mix in mixes { result[way].size <= mix.lobes }

  parallel.map(mixes, mix => {
    lobes.fit(without(mix.lamps.map(source => @found[source]), @fine, @coarse), mix.lobes)
  })
}

// Returns each source's gain, judged by the best preset so far that leaves it in the glow. Those
// presets have the strongest sources as their lamps.
fn Capture.gains(self, tried: [Reduction]) -> List<F64> {
  proved require any other in tried { other.preset.lamps.size == 0 }
  claim never panics except [recall.floor]
  claim result.size == @found.size

  List.filled_by(@found.size, source => {
    in_glow = best_of(tried.filter(other => other.preset.lamps.size <= source))
    choices.gain(@found[source], @fine, @coarse, recall.draw(in_glow.preset, coarse_rows))
  })
}

fn best_of(tried: [Reduction]) -> Reduction {
  proved require tried.size > 0

  tried.min_by(reduction => reduction.misplaced) else panic("there's always a split")
}

// Nothing calls this. Its claim is the proof of the whole trip, from a sky through a preset's
// bytes.
pub fn conserves_light(sky: Sky, budget: Budget, channel: Channel) -> Bool {
  proved require sky.grid.rows % coarse_rows == 0
  claim succeeds and result

  file = preset_file.encode(reduce(sky, budget).preset)
  amounts = preset_file.decode(file).amounts(channel)
  amounts.sum() == Totals.of(sky.total()).units[channel] and amounts.all(amount => amount >= 0)
}

data Split { lamps: Size, lobes: Size }

// Returns the ways to spend a budget, most lamps first.
fn splits(budget: Budget, lamps_found: Size) -> List<Split> {
  claim result.size > 0
  claim every split in result {
    split.lamps <= min(lamps_found, preset.max_sources)
      and 0 < split.lobes <= max_lobes
      and preset_file.size_for(split.lamps, split.lobes) <= budget
  }

  // No mix that fits is overlooked: its lamps are tried with at least as many lobes.
  claim every lamps in 0..=min(lamps_found, preset.max_sources) {
    every lobes in 1..=max_lobes {
      if preset_file.size_for(lamps, lobes) <= budget {
        any split in result { split.lamps == lamps and split.lobes >= lobes }
      }
    }
  }

  most_lamps = min(min(lamps_found, preset.max_sources), (budget - min_budget) / lamp_size)
  List.filled_by(most_lamps + 1, left_out => {
    lamps = most_lamps - left_out
    Split { lamps, lobes: min((budget - preset_file.size_for(lamps, 0)) / lobe_size, max_lobes) }
  })
}

// Returns the coarse sky without these lamps, which were found on the fine grid.
fn without(lamps: [Found], fine: Grid, coarse: Sky) -> Sky {
  proved require lie_on(fine, lamps)

  claim never panics
  claim result.grid.rows == coarse.grid.rows

  var rest = copy coarse
  for lamp in lamps {
    for part in lamp.parts {
      rest.light[fine.coarse_cell(part.cell, coarse.grid)] -= part.light
    }
  }

  // Where a lamp was all that there was, only rounding is left, and it may be of either sign.
  for cell, before in coarse.light {
    rest.light[cell] = rest.light[cell].excess_over(before * 1e-12)
  }

  rest
}
