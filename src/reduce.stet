// Reduces a sky to a preset.
//
// Many mixes of lamps and lobes are tried. For each, some sources are kept as lamps, and lobes are
// fitted to everything else. The preset that misplaces the least light wins.
import parallel
import ./budget { Budget, Mix, strongest_mixes }
import ./choices
import ./drawing
import ./lamps { Found, lie_on }
import ./lobes
import ./preset { Preset }
import ./preset_file
import ./shapes { Glow }
import ./sky { Grid, Sky }
import ./sphere { Channel, Rgb }
import ./units { Totals }

// The glow is fitted, and presets are judged, on a grid with cells of 5.6 degrees.
const coarse_rows = 32

// `misplaced` is the share of the light that the preset sends from the wrong direction.
pub data Reduction { mix: Mix, preset: Preset, misplaced: F64 }

pub fn reduce(sky: Sky, budget: Budget) -> Reduction {
  proved require sky.grid.rows % coarse_rows == 0

  // These check facts about floats that a proof can't follow.
  claim never panics except [
    units.exponent_for,
    units.rounded,
    preset.nearest,
    preset.light_is_unbalanced,
    drawing.floor,
  ]
  claim result.preset.totals == Totals.of(sky.total())
  claim result.preset.totals.measures(sky.total())
  claim preset_file.encode(result.preset).size <= budget
  claim every other in Capture.of(sky).candidates(budget) {
    not (other.misplaced < result.misplaced)
  }

  best_of(Capture.of(sky).candidates(budget))
}

// What's measured of a sky. Its sources were found on the fine grid.
type Capture { totals: Totals, fine: Grid, coarse: Sky, found: List<Found> }
  claim @coarse.grid.rows == coarse_rows and lie_on(@fine, @found)

fn Capture.of(sky: Sky) -> Capture {
  proved require sky.grid.rows % coarse_rows == 0
  claim result.totals == Totals.of(sky.total()) and identical(result.found, lamps.find(sky))

  Capture {
    totals: Totals.of(sky.total()),
    fine: sky.grid,
    coarse: sky.coarsened(coarse_rows),
    found: lamps.find(sky),
  }
}

// Searches in two rounds. The first keeps the strongest sources as lamps, and what it shows about
// each source guides the second.
fn Capture.candidates(self, budget: Budget) -> List<Reduction> {
  claim every tried in result {
    tried.preset.totals == @totals
      and preset_file.size_for(tried.preset.lamps.size, tried.preset.lobes.size) <= budget
  }

  // Every number of the sky's lamps that fits beside one lobe is tried, up to 255.
  claim every count in 0..=min(@found.size, 255) {
    if preset_file.size_for(count, 1) <= budget {
      any tried in result { tried.preset.lamps.size == count }
    }
  }

  first_round = @reductions(strongest_mixes(budget, @found.size))
  first_round + @reductions(@alternatives_to(first_round, budget))
}

// Returns other mixes to try, so that a source that's better as lobes doesn't keep a weaker one
// from being a lamp.
fn Capture.alternatives_to(self, tried: [Reduction], budget: Budget) -> List<Mix> {
  proved require any other in tried { other.mix.lamps.size == 0 }
  proved require every other in tried {
    other.mix.is_possible(@found.size) and other.mix.fits(budget)
  }

  claim never panics except [drawing.floor]
  claim every mix in result { mix.is_possible(@found.size) and mix.fits(budget) }

  (best, gains) = (best_of(tried).mix, @gains(tried))
  tried.flat_map(other => choices.alternatives_to(other.mix, best, gains, budget))
}

fn Capture.reductions(self, mixes: [Mix]) -> List<Reduction> {
  proved require every mix in mixes { mix.is_possible(@found.size) }
  claim never panics except [preset.nearest, preset.light_is_unbalanced, drawing.floor]
  claim result.size == mixes.size and every way, mix in mixes {
    spec made = result[way].preset
    result[way].mix == mix
      and made.totals == @totals
      and made.lamps.size == mix.lamps.size
      and made.lobes.size <= mix.lobe_count
  }

  glows = @fit_glows(mixes)
  List.filled_by(mixes.size, way => {
    discs = mixes[way].lamps.map(source => (@found[source].disc, @found[source].light))
    preset = Preset.of(@totals, discs, glows[way])
    misplaced = @coarse.misplaced_in(drawing.draw(preset, coarse_rows))
    Reduction { mix: mixes[way], preset, misplaced }
  })
}

// For each mix, fits lobes to what its lamps leave.
fn Capture.fit_glows(self, mixes: [Mix]) -> List<List<(Glow, Rgb)>> {
  proved require every mix in mixes { mix.is_possible(@found.size) }
  claim never panics
  claim result.size == mixes.size and every way, mix in mixes { result[way].size <= mix.lobe_count }

  parallel.map(mixes, mix => {
    lobes.fit(without(mix.lamps.map(source => @found[source]), @fine, @coarse), mix.lobe_count)
  })
}

// Returns each source's gain, judged by the best preset so far that leaves it in the glow.
fn Capture.gains(self, tried: [Reduction]) -> List<F64> {
  proved require any other in tried { other.mix.lamps.size == 0 }
  claim never panics except [drawing.floor]
  claim result.size == @found.size

  List.filled_by(@found.size, source => {
    in_glow = best_of(tried.filter(other => not other.mix.lamps.has(source)))
    choices.gain(@found[source], @fine, @coarse, drawing.draw(in_glow.preset, coarse_rows))
  })
}

fn best_of(tried: [Reduction]) -> Reduction {
  proved require tried.size > 0

  tried.min_by(reduction => reduction.misplaced) else panic("there's always a mix")
}

// Nothing calls this. Its claim is the proof of the whole trip, from a sky through a preset's
// bytes.
pub fn conserves_light(sky: Sky, budget: Budget, channel: Channel) -> Bool {
  proved require sky.grid.rows % coarse_rows == 0
  claim succeeds and result

  reduced = reduce(sky, budget).preset

  // Without this step, the proof takes a long search.
  prove preset_file.reads_back(reduced)
  amounts = preset_file.decode(preset_file.encode(reduced)).amounts(channel)
  amounts.sum() == Totals.of(sky.total()).units[channel] and amounts.all(amount => amount >= 0)
}

// Returns the coarse sky without these lamps, which were found on the fine grid.
fn without(lamps: [Found], fine: Grid, coarse: Sky) -> Sky {
  proved require lie_on(fine, lamps)

  claim never panics
  claim result.grid.rows == coarse.grid.rows

  var rest = copy coarse
  for lamp in lamps {
    for part in lamp.parts {
      rest.light[fine.coarse_cell(part.cell, coarse.grid)] -= part.light
    }
  }

  // Where a lamp was all that there was, only rounding is left, and it may be of either sign.
  for cell, before in coarse.light {
    rest.light[cell] = rest.light[cell].excess_over(before * 1e-12)
  }

  rest
}
