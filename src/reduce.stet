// Reduces a sky to a preset, and divides the byte budget between lamps and lobes.
//
// Each way to divide it is tried: the strongest lamps are kept, and the bytes that remain go to
// lobes, which are fitted to everything else. The preset that misplaces the least light wins.
import parallel
import ./lamps { Found, lie_on }
import ./lobes
import ./preset { Preset }
import ./preset_file { checksum_size, header_size, lamp_size, lobe_size }
import ./recall
import ./sky { Grid, Sky }
import ./sphere { Channel, Rgb }
import ./units { Totals }
import ./shapes { Glow }

// There's always room for one lobe, to hold the light that no lamp does.
pub const min_budget = header_size + lobe_size + checksum_size

pub type Budget = Int
  where it >= min_budget, "has to be at least 31, which holds a header, one lobe and a checksum"

// The glow is fitted, and presets are judged, on a grid with cells of 5.6 degrees.
const coarse_rows = 32

// The glow is meant to be broad. More lobes than this would mostly trace texture.
const max_lobes = 32

// `misplaced` is the share of the light that the preset sends from the wrong direction.
pub data Reduction { preset: Preset, misplaced: F64 }

pub fn reduce(sky: Sky, budget: Budget) -> Reduction {
  proved require sky.grid.rows % coarse_rows == 0

  // These check facts about floats that a proof can't follow.
  claim never panics except [
    units.exponent_for,
    units.rounded,
    preset.nearest,
    preset.light_is_unbalanced,
    recall.floor,
  ]
  claim result.preset.totals == Totals.of(sky.total())
  claim result.preset.totals.measures(sky.total())
  claim preset_file.encode(result.preset).size <= budget
  claim every other in candidates(sky, budget) { not (other.misplaced < result.misplaced) }

  tried = candidates(sky, budget)
  tried.min_by(reduction => reduction.misplaced) else panic("there's always a split")
}

// Returns a preset for each way to divide the budget.
fn candidates(sky: Sky, budget: Budget) -> List<Reduction> {
  proved require sky.grid.rows % coarse_rows == 0

  // Every number of the sky's lamps that fits beside one lobe is tried, up to 255.
  claim every count in 0..=min(lamps.find(sky).size, 255) {
    if preset_file.size_for(count, 1) <= budget {
      any tried in result { tried.preset.lamps.size == count }
    }
  }

  totals = Totals.of(sky.total())
  coarse = sky.coarsened(coarse_rows)
  found = lamps.find(sky)
  ways = splits(budget, found.size)
  glows = fit_glows(ways, found, sky.grid, coarse)
  List.filled_by(ways.size, way => {
    discs = found[..ways[way].lamps].map(lamp => (lamp.disc, lamp.light))
    preset = Preset.of(totals, discs, glows[way])
    Reduction { preset, misplaced: coarse.misplaced_in(recall.draw(preset, coarse_rows)) }
  })
}

// For each split, fits lobes to what its lamps leave.
fn fit_glows(ways: [Split], found: [Found], fine: Grid, coarse: Sky) -> List<List<(Glow, Rgb)>> {
  proved require coarse.grid.rows == coarse_rows, lie_on(fine, found)
  proved require every split in ways { split.lamps <= found.size and split.lobes > 0 }
  claim never panics
  claim result.size == ways.size and every way, split in ways { result[way].size <= split.lobes }

  parallel.map(ways, split => lobes.fit(without(found[..split.lamps], fine, coarse), split.lobes))
}

// Nothing calls this. Its claim is the proof of the whole trip, from a sky through a preset's
// bytes.
pub fn conserves_light(sky: Sky, budget: Budget, channel: Channel) -> Bool {
  proved require sky.grid.rows % coarse_rows == 0
  claim succeeds and result

  file = preset_file.encode(reduce(sky, budget).preset)
  amounts = preset_file.decode(file).amounts(channel)
  amounts.sum() == Totals.of(sky.total()).units[channel] and amounts.all(amount => amount >= 0)
}

data Split { lamps: Size, lobes: Size }

// Returns the ways to spend a budget, most lamps first.
fn splits(budget: Budget, lamps_found: Size) -> List<Split> {
  claim result.size > 0
  claim every split in result {
    split.lamps <= min(lamps_found, preset.max_sources)
      and 0 < split.lobes <= max_lobes
      and preset_file.size_for(split.lamps, split.lobes) <= budget
  }

  // No mix that fits is overlooked: its lamps are tried with at least as many lobes.
  claim every lamps in 0..=min(lamps_found, preset.max_sources) {
    every lobes in 1..=max_lobes {
      if preset_file.size_for(lamps, lobes) <= budget {
        any split in result { split.lamps == lamps and split.lobes >= lobes }
      }
    }
  }

  most_lamps = min(min(lamps_found, preset.max_sources), (budget - min_budget) / lamp_size)
  List.filled_by(most_lamps + 1, left_out => {
    lamps = most_lamps - left_out
    Split { lamps, lobes: min((budget - preset_file.size_for(lamps, 0)) / lobe_size, max_lobes) }
  })
}

// Returns the coarse sky without these lamps, which were found on the fine grid.
fn without(lamps: [Found], fine: Grid, coarse: Sky) -> Sky {
  proved require lie_on(fine, lamps)

  claim never panics
  claim result.grid.rows == coarse.grid.rows

  var rest = copy coarse
  for lamp in lamps {
    for part in lamp.parts {
      rest.light[fine.coarse_cell(part.cell, coarse.grid)] -= part.light
    }
  }

  // Where a lamp was all that there was, only rounding is left, and it may be of either sign.
  for cell, before in coarse.light {
    rest.light[cell] = rest.light[cell].excess_over(before * 1e-12)
  }

  rest
}
