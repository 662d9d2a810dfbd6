fn sample() -> Preset {
  Preset {
    totals: Totals { exponent: -7, units: [0x01020304, 5, 0] },
    lamps: [
      Lamp {
        azimuth: 0x1112,
        depth: 0x1314,
        size: 0x1516,
        tint: Tint { red: 1, green: 2, blue: 3 },
      },
    ],
    lobes: [
      Lobe {
        azimuth: 0x21,
        depth: 0x22,
        focus: 0x23,
        tint: Tint { red: 0x2425, green: 0, blue: 6 },
      },
    ],
  }
}

test "the format, worked by hand" {
  header: List<u8> = ['S', 'L', 1, 249, 4, 3, 2, 1, 5, 0, 0, 0, 0, 0, 0, 0, 1, 1]
  lamp: List<u8> = [0x12, 0x11, 0x14, 0x13, 0x16, 0x15, 1, 0, 2, 0, 3, 0]
  lobe: List<u8> = [0x21, 0x22, 0x23, 0x25, 0x24, 0, 0, 6, 0]
  expect encode(sample()) == header + lamp + lobe
  expect decode(header + lamp + lobe) == sample()
}

test "a preset of the wrong size or version is refused" {
  var file = encode(sample())
  for size in 3..file.size { expect decode(file[..size]) fails :wrong_size }
  expect decode(file + [0]) fails :wrong_size
  file[2] = 2
  expect decode(file) fails :not_a_preset
}

test "a color that no source gives off is refused" {
  var file = encode(sample())
  file[header_size + 8] = 0  // the lamp's green
  expect decode(file) fails :light_without_source
}
