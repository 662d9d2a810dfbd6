test "the largest total gets nine digits" {
  expect Totals.of(Rgb { red: 12.5, green: 0.00000016, blue: 0.00000004 })
    == Totals { exponent: -7, units: [125_000_000, 2, 0] }
  expect Totals.of(Rgb { blue: 3e39 }) == Totals { exponent: 31, units: [0, 0, 300_000_000] }
  expect Totals.of(Rgb { green: 2e-60 }) == Totals { exponent: -68, units: [0, 200_000_000, 0] }
  expect Totals.of(Rgb {}) == Totals { exponent: 0, units: [0, 0, 0] }
}

test "a total just under a power of ten rounds up to it" {
  expect Totals.of(Rgb { red: 0.9999999999 })
    == Totals { exponent: -9, units: [1_000_000_000, 0, 0] }
}

test "every unit is its power of ten" {
  for exponent in -128..=127 { expect "1e{exponent}".to_float() == unit_size(i8(exponent)) }
}

test "shares, worked by hand" {
  expect apportion(10, [1, 1, 1]) == [3, 3, 4]
  expect apportion(1, [5, 5, 0]) == [0, 1, 0]
  expect apportion(0, [0, 0]) == [0, 0] and apportion(0, []) == []
  most = u32.max_value()
  expect apportion(most, [most, most, most]) == List.filled(3, Int(most) / 3)
}
