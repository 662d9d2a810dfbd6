// Light in whole units. From here on, light is only ever divided up with exact arithmetic.
import ./sphere { Rgb }

// The red, green and blue of a whole picture. One unit is 10 ^ exponent of the picture's values
// times steradians.
pub data Totals { exponent: i8, units: [u32; 3] }

// Rounds to the unit that gives the largest color nine digits.
pub fn Totals.of(light: Rgb) -> Totals {
  claim result.measures(light)

  largest = light.largest()
  exponent = if largest == 0.0 { 0 } else { exponent_for(largest) }
  unit = unit_size(exponent)
  Totals {
    exponent,
    units: [rounded(light.red / unit), rounded(light.green / unit), rounded(light.blue / unit)],
  }
}

// Each total is its color's nearest whole number of units, and the unit is the right one.
pub spec fn Totals.measures(self, light: Rgb) -> Bool {
  unit = unit_size(@exponent)
  largest = max(light.red, max(light.green, light.blue))
  is_nearest(@units[0], light.red / unit)
    and is_nearest(@units[1], light.green / unit)
    and is_nearest(@units[2], light.blue / unit)
    and (largest == 0.0 or gives_nine_digits(@exponent, largest))
}

// The millionth leaves room for the rounding in this subtraction.
spec fn is_nearest(whole: u32, exact: F64) -> Bool { (F64(whole) - exact).abs() <= 0.500001 }

// The light has at least nine digits in this unit, and fewer in the next.
spec fn gives_nine_digits(exponent: i8, light: F64) -> Bool {
  exponent < 127
    and light / unit_size(exponent) >= 1e8
    and not (light / unit_size(exponent + 1) >= 1e8)
}

fn exponent_for(light: F64) -> i8 {
  claim gives_nine_digits(result, light)

  for exponent in -128..127 {
    if light / unit_size(i8(exponent)) >= 1e8 > light / unit_size(i8(exponent + 1)) {
      return i8(exponent)
    }
  }

  panic("no picture has a value above 2 ^ 128 or below 2 ^ -149")
}

pub fn unit_size(exponent: i8) -> F64 {
  claim result > 0.0

  F64.from_decimal(1, exponent)
}

fn rounded(units: F64) -> u32 {
  claim is_nearest(result, units)

  if not (0.0 <= units <= 2e9) { panic("a total has nine digits") }
  u32(units.round())
}

// Divides a total in proportion to the weights. What's rounded off one share is carried into the
// next, so nothing is lost.
pub fn apportion(total: u32, weights: [u32]) -> List<Int> {
  require total == 0 or weights.any(weight => weight > 0)
  claim result.size == weights.size
  claim result.sum() == total
  claim every share in result { share >= 0 }

  // Each share is less than one unit from its exact value, so a weight of 0 gets nothing.
  claim if total > 0 {
    every i in 0..weights.size {
      (result[i] - 1) * weights.sum() < total * weights[i] < (result[i] + 1) * weights.sum()
    }
  }

  if total == 0 { return List.filled(weights.size, 0) }

  whole = weights.sum(weight => i128(weight))
  var shares = List<Int>(), carry = i128(0)
  for at, weight in weights {
    invariant 0 <= carry < whole and shares.sum() * whole + carry == total * weights[..at].sum()

    due = i128(total) * weight + carry
    shares.push(Int(due / whole))
    carry = due % whole
  }

  shares
}
