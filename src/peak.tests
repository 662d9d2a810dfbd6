fn limit_of(text: Str) -> F64? { F64((try Peak.read(text)).limit()) }

test "a peak is written as a rig's number is, and is more than 0" {
  expect Peak.read(each("12.5", "000000012.500000000")) == Peak { billionths: 12_500_000_000 }
  for text in ["0", "-0", "0.000000000", "-2.5", "1e9", "+1", ".5", "5.", " 1", "", "inf", "nan"] {
    expect Peak.read(text) is none
  }

  expect Peak.read("1000000000") is none and Peak.read("1.0000000001") is none
}

test "a pixel may equal the peak, but the nearest float isn't allowed if it's over" {
  expect limit_of("12.5") == 12.5 and limit_of("12.500000001") == 12.5
  expect limit_of("12.499999999") == 12.5 - 1.0 / 1_048_576.0
  expect limit_of("0.1") == 13_421_772.0 / 134_217_728.0
  expect limit_of("999999999.999999999") == 999_999_936.0

  // A 64-bit float can't tell these apart.
  expect limit_of("536870912") == 536_870_912.0
  expect limit_of("536870911.999999999") == 536_870_880.0
}

// Compares in integers. From 2 ^ -31 up, a 32-bit float is a whole number of 2 ^ -54ths.
fn is_over(value: F32, peak: Peak) -> Bool {
  significand = i128(value.bits() & 0x7f_ffff) + 0x80_0000
  shift = Int(value.bits() >> 23) - 150 + 54
  significand * (1 << shift) * billion > i128(peak.billionths) * (1 << 54)
}

test "the limit is the last float that isn't over the peak" (peak: Peak) {
  expect not is_over(peak.limit(), peak)
  expect is_over(peak.limit().nextafter(F32.infinity()), peak)
  expect Peak.read(peak.text()) == peak
}
