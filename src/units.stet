// Light in whole units. From here on, light is only ever divided up with exact arithmetic.
import ./sphere { Rgb }

// The red, green and blue of a whole picture. One unit is 10 ^ exponent of the picture's values
// times steradians.
pub data Totals { exponent: i8, units: [u32; 3] }

const digits = 9

// Rounds to the unit that gives the largest color nine digits.
pub fn Totals.of(light: Rgb) -> Totals {
  largest = light.largest()
  if largest == 0.0 { return Totals { exponent: 0, units: [0; 3] } }

  // No picture has a value above 2 ^ 128 or below 2 ^ -149, so the exponent fits.
  magnitude = largest.log10().floor().to_int() else panic("a picture's light is finite")
  exponent = i8(magnitude + 1 - digits)
  in_units = light / unit_size(exponent)
  Totals {
    exponent,
    units: [rounded(in_units.red), rounded(in_units.green), rounded(in_units.blue)],
  }
}

pub fn unit_size(exponent: i8) -> F64 { F64.from_decimal(1, exponent) }

fn rounded(units: F64) -> u32 {
  u32(units.round().to_int() else panic("a total has nine digits"))
}

// Divides a total in proportion to the weights. What's rounded off one share is carried into the
// next, so nothing is lost.
pub fn apportion(total: u32, weights: [u32]) -> List<Int> {
  require total == 0 or weights.any(weight => weight > 0)
  claim result.size == weights.size
  claim result.sum() == total
  claim every share in result { share >= 0 }

  // Each share is less than one unit from its exact value, so a weight of 0 gets nothing.
  claim if total > 0 {
    every i in 0..weights.size {
      (result[i] - 1) * weights.sum() < total * weights[i] < (result[i] + 1) * weights.sum()
    }
  }

  if total == 0 { return List.filled(weights.size, 0) }

  whole = weights.sum(weight => i128(weight))
  var shares = List<Int>(), carry = i128(0)
  for at, weight in weights {
    invariant 0 <= carry < whole and shares.sum() * whole + carry == total * weights[..at].sum()

    due = i128(total) * weight + carry
    shares.push(Int(due / whole))
    carry = due % whole
  }

  shares
}
