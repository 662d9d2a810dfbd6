// Proposes mixes that pass over a source for a weaker one, since a strong source may be better as
// lobes. There are too many such choices to fit lobes to them all, so these functions pick the ones
// that are likely to be good.
import math
import ./budget { Budget, Mix, are_among }
import ./drawing
import ./lamps { Found }
import ./preset_file { size_for }
import ./sky { Grid, Sky }

// A budget is tight if no more lamps than `few_lamps` fit. The lobes are then so few that `gain` is
// a poor guide, and so quick to fit that every choice among the `strongest_few` sources is tried.
const few_lamps = 4
const strongest_few = 6

fn is_tight(budget: Budget) -> Bool { budget < size_for(few_lamps + 1, 1) }

// Trading one source for another isn't worth a fit unless it promises this share of the light.
const min_advantage = 0.001

// Returns mixes that are worth trying in place of one that has been tried, with as many lamps and
// lobes. `gains` has each source's `gain`, and `best` is the best mix so far.
pub fn alternatives_to(tried: Mix, best: Mix, gains: [F64], budget: Budget) -> List<Mix> {
  proved require tried.is_possible(gains.size), tried.fits(budget)
  proved require best.is_possible(gains.size)
  claim never panics
  claim every mix in result { mix.is_possible(gains.size) and mix.fits(budget) }

  count = tried.lamps.size
  var likely = if is_tight(budget) {
    every_choice(count, min(gains.size, strongest_few))
  } else {
    []
  }

  // A fit is slow, so the sources that gain most have two rivals to beat. They can't win unless
  // they beat the best mix so far, and they aren't worth a fit unless they clearly beat the one
  // that they'd replace.
  most_gain = gains.sorted_indexes((a, b) => a > b)[..count].sorted()
  to_beat = max(gain_of(best.lamps, gains), gain_of(tried.lamps, gains) + min_advantage)
  if gain_of(most_gain, gains) > to_beat { likely.push_unique(most_gain) }

  likely
    .filter(lamps => lamps != tried.lamps)
    .map(lamps => Mix { lamps, lobe_count: tried.lobe_count })
}

fn gain_of(lamps: [Int], gains: [F64]) -> F64 { lamps.sum(source => gains[source]) }

// Each choice lists its sources strongest first.
fn every_choice(count: Size, sources: Size) -> List<List<Int>> {
  proved require sources <= strongest_few
  claim never panics
  claim every choice in result { choice.size == count and are_among(choice, sources) }

  all = List.filled_by(sources, source => source)
  subsets = List.filled_by(1 << sources, mask => all.filter(source => ((mask >> source) & 1) == 1))
  subsets.filter(choice => choice.size == count)
}

// Estimates the share of the light that's no longer misplaced if a source is a lamp. That's
// negative if it's better as lobes. `drawn` is the coarse sky as a preset gives it, with the source
// in its glow.
pub fn gain(source: Found, fine: Grid, coarse: Sky, drawn: Sky) -> F64 {
  proved require drawn.grid.rows == coarse.grid.rows
  proved require every part in source.parts { fine.has(part.cell) }
  claim never panics except [drawing.floor]

  var own = List.filled(coarse.light.size, 0.0)
  for part in source.parts {
    own[fine.coarse_cell(part.cell, coarse.grid)] += part.light.sum()
  }

  // The source takes its share of what's missing from each cell.
  var missed_by_lobes = 0.0
  for cell, wanted in coarse.light {
    if own[cell] > 0.0 {
      missed_by_lobes += own[cell] / wanted.sum() * wanted.excess_over(drawn.light[cell]).sum()
    }
  }

  footprint = drawing.disc_footprint(source.disc, coarse.grid)
  radiance = source.light.sum() / math.sum_of(footprint, ((_, area)) => area)
  for (cell, area) in footprint { own[cell] -= radiance * area }
  missed_by_disc = math.sum_of(own, left => max(left, 0.0))

  (missed_by_lobes - missed_by_disc) / coarse.total().sum()
}
