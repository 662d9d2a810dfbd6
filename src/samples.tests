// Inputs for the tests of the commands. A preset's file is written here field by field, and not by
// `preset_file.encode`, so that it holds the commands to the format.
import ./preset { Lamp, Lobe, Preset, Tint }
import ./units { Totals }

pub fn version_1(preset: Preset) -> List<u8> { concat([['S', 'L', 1], fields_of(preset)]) }

// The checksum is given, and not worked out, for the same reason.
pub fn version_2(preset: Preset, checksum: u32) -> List<u8> {
  concat([['S', 'L', 2], fields_of(preset), checksum.le_bytes()])
}

fn fields_of(preset: Preset) -> List<u8> {
  var bytes: List<u8> = [u8.wrap(preset.totals.exponent)]
  for total in preset.totals.units { bytes.put_le32(total) }
  bytes.extend([u8(preset.lamps.size), u8(preset.lobes.size)])
  for lamp in preset.lamps {
    for field in [lamp.azimuth, lamp.depth, lamp.size] { bytes.put_le16(field) }
    put_tint(edit bytes, lamp.tint)
  }

  for lobe in preset.lobes {
    bytes.extend([lobe.azimuth, lobe.depth, lobe.focus])
    put_tint(edit bytes, lobe.tint)
  }

  bytes
}

fn put_tint(edit bytes: List<u8>, tint: Tint) {
  for root in [tint.red, tint.green, tint.blue] { bytes.put_le16(root) }
}

fn tint(red: u16, green: u16, blue: u16) -> Tint { Tint { red, green, blue } }

// Returns the same preset with a unit of 10 ^ exponent, which scales all of its light.
pub fn in_unit(preset: Preset, exponent: i8) -> Preset {
  Preset { ..preset, totals: Totals { ..preset.totals, exponent } }
}

// These two have a lamp and a lobe, with shares that can be worked out by hand.
pub const wide_lamp = Preset {
  totals: Totals { exponent: -3, units: [1000, 10, 7] },
  lamps: [Lamp { azimuth: 0x4000, depth: 0x4000, size: 0x0fff, tint: tint(3, 1, 0) }],
  lobes: [Lobe { azimuth: 128, depth: 170, focus: 64, tint: tint(1, 1, 9) }],
}

pub const small_lamp = Preset {
  totals: Totals { exponent: 0, units: [10_000, 2600, 74] },
  lamps: [Lamp { azimuth: 0x4000, depth: 0x4000, size: 0x0200, tint: tint(3, 1, 0) }],
  lobes: [Lobe { azimuth: 64, depth: 100, focus: 64, tint: tint(1, 1, 9) }],
}

pub const small_lamp_file = version_2(small_lamp, 0x7146_0561)

// In degrees of azimuth and elevation, there's a sun at 5.6 and 45, two panes of a window at 90 and
// 101.3 and both 11.3 up, and a spot at 168.8 and 67.5.
pub const four_lamps = Preset {
  totals: Totals { exponent: 0, units: [540_033_104, 471_875_680, 403_730_464] },
  lamps: [
    Lamp { azimuth: 0x0400, depth: 0x4000, size: 0x0100, tint: tint(0x7000, 0x6000, 0x5000) },
    Lamp { azimuth: 0x4000, depth: 0x7000, size: 0x1000, tint: tint(0x3000, 0x3400, 0x3800) },
    Lamp { azimuth: 0x4800, depth: 0x7000, size: 0x1000, tint: tint(0x2800, 0x2c00, 0x3000) },
    Lamp { azimuth: 0x7800, depth: 0x2000, size: 0x0400, tint: tint(0x2000, 0x1000, 0) },
  ],
  lobes: [Lobe { azimuth: 64, depth: 32, focus: 32, tint: tint(0x4000, 0x4400, 0x481a) }],
}

pub const four_lamps_file = version_2(four_lamps, 0x1249_325c)

// The same lamps, before a lobe with a little less blue. It's the one that's saved as version 1.
pub const older_four_lamps = Preset {
  ..four_lamps,
  lobes: [Lobe { ..four_lamps.lobes[0], tint: tint(0x4000, 0x4400, 0x4800) }],
}

// The sun is at 45 and 45 degrees, and the window at 135 and 11.3.
pub const sun_and_window = Preset {
  totals: Totals { exponent: 0, units: [1136, 1040, 832] },
  lamps: [
    Lamp { azimuth: 0x2000, depth: 0x4000, size: 0x0200, tint: tint(0x7000, 0x6400, 0x5000) },
    Lamp { azimuth: 0x6000, depth: 0x7000, size: 0x2000, tint: tint(0x3000, 0x3400, 0x3800) },
  ],
  lobes: [Lobe { azimuth: 64, depth: 64, focus: 32, tint: tint(0x4000, 0x4444, 0x4800) }],
}

pub const sun_and_window_file = version_2(sun_and_window, 0x296d_4e05)

pub const black = Preset { totals: Totals { exponent: 0, units: [0; 3] }, lamps: [], lobes: [] }

// One pixel of 1, 0.5 and 0 covers the whole sphere, so the totals are 4 pi, 2 pi and 0.
pub const even_picture: List<u8> = concat(["#?RADIANCE\n\n-Y 1 +X 1\n", [128, 64, 0, 129]])
