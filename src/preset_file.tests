fn sample() -> Preset {
  Preset {
    totals: Totals { exponent: -7, units: [0x01020304, 5, 0] },
    lamps: [
      Lamp {
        azimuth: 0x1112,
        depth: 0x1314,
        size: 0x1516,
        tint: Tint { red: 1, green: 2, blue: 3 },
      },
    ],
    lobes: [
      Lobe {
        azimuth: 0x21,
        depth: 0x22,
        focus: 0x23,
        tint: Tint { red: 0x2425, green: 0, blue: 6 },
      },
    ],
  }
}

test "the format, worked by hand" {
  header: List<u8> = ['S', 'L', 2, 249, 4, 3, 2, 1, 5, 0, 0, 0, 0, 0, 0, 0, 1, 1]
  lamp: List<u8> = [0x12, 0x11, 0x14, 0x13, 0x16, 0x15, 1, 0, 2, 0, 3, 0]
  lobe: List<u8> = [0x21, 0x22, 0x23, 0x25, 0x24, 0, 0, 6, 0]
  checksum: List<u8> = [0x4f, 0x82, 0x71, 0x37]  // from Python's zlib
  expect encode(sample()) == header + lamp + lobe + checksum
  expect decode(header + lamp + lobe + checksum) == sample()
}

fn as_version_1(file: [u8]) -> List<u8> { concat([['S', 'L', 1], file[3..file.size - 4]]) }

test "a version 1 preset still opens" { expect decode(as_version_1(encode(sample()))) == sample() }

test "a preset of the wrong size or version is refused" {
  var file = each(encode(sample()), as_version_1(encode(sample())))
  for size in 3..file.size { expect decode(file[..size]) fails :wrong_size }
  expect decode(file + [0]) fails :wrong_size
  file[2] = 3 - file[2]  // the other version
  expect decode(file) fails :wrong_size
  file[2] = each(0, 3)
  expect decode(file) fails :not_a_preset
}

test "any other changed byte fails the checksum" {
  original = encode(sample())
  for at in 3..original.size {
    for flips in 1..256 {
      var file = copy original
      file[at] ^= u8(flips)
      if at is 16 | 17 {  // the counts
        expect decode(file) fails :wrong_size
      } else {
        expect decode(file) fails :wrong_checksum
      }
    }
  }
}

test "a color that no source gives off is refused" {
  var file = encode(sample())
  file.truncate(file.size - checksum_size)
  file[header_size + 8] = 0  // the lamp's green
  file.put_le32(crc.crc32(0, file))
  expect decode(file) fails :light_without_source
  expect decode(as_version_1(file)) fails :light_without_source
}
