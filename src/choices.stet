// Proposes which of the sources that were found should be lamps. The rest stay in the glow.
//
// A choice is a list of positions among the sources, strongest first. There are too many choices to
// fit lobes to them all, so these functions pick the ones that are likely to be good.
import math
import ./lamps { Found }
import ./recall
import ./sky { Grid, Sky }

// With a tight budget, every choice among this many sources is tried.
const strongest_few = 6

// Trading one source for another isn't worth a fit unless it promises this share of the light.
const min_advantage = 0.001

// Returns choices of `count` lamps that pass over a source for a weaker one, and may do better than
// the strongest `best_count` did.
pub fn beyond_strongest(
  count: Size,
  gains: [F64],
  best_count: Size,
  is_tight: Bool,
) -> List<List<Int>> {
  proved require count <= gains.size, best_count <= gains.size
  claim never panics
  claim every choice in result { choice.size == count and are_among(choice, gains.size) }

  var likely = if is_tight { every_choice(count, min(gains.size, strongest_few)) } else { [] }
  by_gain = gains.sorted_indexes((a, b) => a > b)
  most_gain = by_gain[..count].sorted()
  to_beat = max(gains[..best_count].sum(), gains[..count].sum() + min_advantage)
  if most_gain.sum(source => gains[source]) > to_beat { likely.push_unique(most_gain) }

  likely.filter(choice => choice.any(source => source >= count))
}

fn every_choice(count: Size, sources: Size) -> List<List<Int>> {
  proved require sources <= strongest_few
  claim never panics
  claim every choice in result { choice.size == count and are_among(choice, sources) }

  all = List.filled_by(sources, source => source)
  subsets = List.filled_by(1 << sources, mask => all.filter(source => ((mask >> source) & 1) == 1))
  subsets.filter(choice => choice.size == count)
}

pub spec fn are_among(choice: [Int], sources: Int) -> Bool {
  every source in choice { 0 <= source < sources }
}

// Estimates the share of the light that's no longer misplaced if a source is a lamp. That's
// negative if it's better as lobes. `drawn` is the coarse sky as a preset gives it, with the source
// in its glow.
pub fn gain(source: Found, fine: Grid, coarse: Sky, drawn: Sky) -> F64 {
  proved require drawn.grid.rows == coarse.grid.rows
  proved require every part in source.parts { fine.has(part.cell) }
  claim never panics except [recall.floor]

  var own = List.filled(coarse.light.size, 0.0)
  for part in source.parts {
    own[fine.coarse_cell(part.cell, coarse.grid)] += part.light.sum()
  }

  // The source takes its share of what's missing from each cell.
  var missed_by_lobes = 0.0
  for cell, wanted in coarse.light {
    if own[cell] > 0.0 {
      missed_by_lobes += own[cell] / wanted.sum() * wanted.excess_over(drawn.light[cell]).sum()
    }
  }

  footprint = recall.disc_footprint(source.disc, coarse.grid)
  radiance = source.light.sum() / math.sum_of(footprint, ((_, area)) => area)
  for (cell, area) in footprint { own[cell] -= radiance * area }
  missed_by_disc = math.sum_of(own, left => max(left, 0.0))

  (missed_by_lobes - missed_by_disc) / coarse.total().sum()
}
