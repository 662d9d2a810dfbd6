// The ways to divide a byte budget between lamps and lobes.
import ./preset { max_sources }
import ./preset_file { checksum_size, header_size, lamp_size, lobe_size, size_for }

// There's always room for one lobe, to hold the light that no lamp does.
pub const min_budget = header_size + lobe_size + checksum_size

pub type Budget = Int
  where it >= min_budget, "has to be at least 31, which holds a header, one lobe and a checksum"

// The glow is meant to be broad. More lobes than this would mostly trace texture.
const max_lobes = 32

// Which sources are lamps, and the most lobes that the rest may have. A source is named by its
// position among those that were found, where the strongest is 0.
pub data Mix { lamps: List<Int>, lobe_count: Size }

// Whether a mix can be made from this many sources, and a preset can hold it.
pub spec fn Mix.is_possible(self, source_count: Int) -> Bool {
  are_among(@lamps, source_count)
    and @lamps.size <= min(source_count, max_sources)
    and 0 < @lobe_count <= max_lobes
}

pub spec fn Mix.fits(self, budget: Int) -> Bool { size_for(@lamps.size, @lobe_count) <= budget }

pub spec fn are_among(sources: [Int], source_count: Int) -> Bool {
  every source in sources { 0 <= source < source_count }
}

// Returns a mix for each number of lamps that fits, most lamps first. Its lamps are the strongest
// sources, and the bytes that they leave go to lobes.
pub fn strongest_mixes(budget: Budget, source_count: Size) -> List<Mix> {
  claim never panics
  claim result.size > 0
  claim every mix in result { mix.is_possible(source_count) and mix.fits(budget) }

  // No mix that fits is overlooked: its number of lamps is tried with at least as many lobes.
  claim every lamps in 0..=min(source_count, max_sources) {
    every lobes in 1..=max_lobes {
      if size_for(lamps, lobes) <= budget {
        any mix in result { mix.lamps.size == lamps and mix.lobe_count >= lobes }
      }
    }
  }

  most_lamps = min(min(source_count, max_sources), (budget - min_budget) / lamp_size)
  List.filled_by(most_lamps + 1, left_out => {
    lamp_count = most_lamps - left_out
    Mix {
      lamps: List.filled_by(lamp_count, source => source),
      lobe_count: min((budget - size_for(lamp_count, 0)) / lobe_size, max_lobes),
    }
  })
}
