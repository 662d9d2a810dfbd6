// A preset's bytes. Numbers are little-endian, and preset.stet says what they mean.
//
//   header, 18 bytes   "SL", the version (2), the unit's exponent (i8), the red, green and blue
//                      totals (u32), the number of lamps (u8), the number of lobes (u8)
//   each lamp, 12      azimuth, depth, size, red, green, blue (u16)
//   each lobe, 9       azimuth, depth, focus (u8), red, green, blue (u16)
//   checksum, 4        the CRC-32 (PNG's) of all the bytes before it
//
// Version 1 is the same without the checksum. It's read, but never written.
import crc
import ./preset { Lamp, Lobe, Preset, Tint }
import ./units { Totals }

pub const header_size = 18
pub const lamp_size = 12
pub const lobe_size = 9
pub const checksum_size = 4

const signature: [u8; 3] = ['S', 'L', 2]
const version_1_signature: [u8; 3] = ['S', 'L', 1]

pub type Damaged = not_a_preset | wrong_size | wrong_checksum | light_without_source

Damaged is Shown {
  fn text(self) -> LogLine {
    match self {
      :not_a_preset => "this isn't a lighting preset, or is from another version"
      :wrong_size => "the preset is cut short, or has more data after its end"
      :wrong_checksum => "the preset is damaged, and doesn't match its checksum"
      :light_without_source => "the preset has light that no lamp or lobe gives off"
    }
  }
}

// The bytes that `encode` takes for this many sources.
pub fn size_for(lamps: Size, lobes: Size) -> Int {
  header_size + lamp_size * lamps + lobe_size * lobes + checksum_size
}

pub fn encode(preset: Preset) -> List<u8> {
  claim never panics
  claim result.size == size_for(preset.lamps.size, preset.lobes.size)
  claim result.starts_with(signature) and describes(result, preset)

  lobes_start = header_size + lamp_size * preset.lamps.size
  var file = List.filled(size_for(preset.lamps.size, preset.lobes.size), u8(0))
  file[..3].copy_from(signature)
  file[3] = u8.wrap(preset.totals.exponent)
  for channel in 0..3 {
    file.store_le32(4 + 4 * channel, preset.totals.units[channel])
  }

  file[16] = u8(preset.lamps.size)
  file[17] = u8(preset.lobes.size)

  for i, lamp in preset.lamps {
    invariant file.starts_with(signature) and describes_first(file, preset, i, 0)

    at = header_size + lamp_size * i
    file.store_le16(at, lamp.azimuth)
    file.store_le16(at + 2, lamp.depth)
    file.store_le16(at + 4, lamp.size)
    store_tint(edit file, at + 6, lamp.tint)
  }

  for i, lobe in preset.lobes {
    invariant file.starts_with(signature) and describes_first(file, preset, preset.lamps.size, i)

    at = lobes_start + lobe_size * i
    file[at] = lobe.azimuth
    file[at + 1] = lobe.depth
    file[at + 2] = lobe.focus
    store_tint(edit file, at + 3, lobe.tint)
  }

  end = file.size - checksum_size
  checksum = crc.crc32(0, file[..end])
  file.store_le32(end, checksum)
  file
}

fn store_tint(edit file: [u8], at: Int, tint: Tint) {
  file.store_le16(at, tint.red)
  file.store_le16(at + 2, tint.green)
  file.store_le16(at + 4, tint.blue)
}

pub fn decode(file: [u8]) -> Preset fails Damaged {
  claim never panics
  claim if succeeds { describes(file, result) }

  has_checksum = file.starts_with(signature)
  if not (has_checksum or file.starts_with(version_1_signature)) { fail :not_a_preset }
  if file.size < header_size { fail :wrong_size }
  (lamp_count, lobe_count) = (Int(file[16]), Int(file[17]))
  lobes_start = header_size + lamp_size * lamp_count
  end = lobes_start + lobe_size * lobe_count
  if file.size != end + if has_checksum { checksum_size } else { 0 } { fail :wrong_size }
  if has_checksum and file.load_le32(end) != crc.crc32(0, file[..end]) { fail :wrong_checksum }

  totals = totals_in(file)
  lamps = List.filled_by(lamp_count, i => lamp_at(file, header_size + lamp_size * i))
  lobes = List.filled_by(lobe_count, i => lobe_at(file, lobes_start + lobe_size * i))
  if not preset.has_source_for_each_color(totals, lamps, lobes) { fail :light_without_source }
  Preset { totals, lamps, lobes }
}

fn totals_in(file: [u8]) -> Totals {
  Totals {
    exponent: i8.wrap(file[3]),
    units: [file.load_le32(4), file.load_le32(8), file.load_le32(12)],
  }
}

fn lamp_at(file: [u8], at: Int) -> Lamp {
  Lamp {
    azimuth: file.load_le16(at),
    depth: file.load_le16(at + 2),
    size: file.load_le16(at + 4),
    tint: tint_at(file, at + 6),
  }
}

fn lobe_at(file: [u8], at: Int) -> Lobe {
  Lobe { azimuth: file[at], depth: file[at + 1], focus: file[at + 2], tint: tint_at(file, at + 3) }
}

fn tint_at(file: [u8], at: Int) -> Tint {
  Tint { red: file.load_le16(at), green: file.load_le16(at + 2), blue: file.load_le16(at + 4) }
}

// Whether each part of a preset can be read from its place in the file.
spec fn describes(file: [u8], preset: Preset) -> Bool {
  lobes_start = header_size + lamp_size * preset.lamps.size
  is_framed(file, lobes_start + lobe_size * preset.lobes.size)
    and describes_first(file, preset, preset.lamps.size, preset.lobes.size)
}

// The same for just the header, and this many of the lamps and lobes.
spec fn describes_first(file: [u8], preset: Preset, lamps: Int, lobes: Int) -> Bool {
  lobes_start = header_size + lamp_size * preset.lamps.size
  totals_in(file) == preset.totals
    and file[16] == preset.lamps.size
    and file[17] == preset.lobes.size
    and every i in 0..lamps {
      lamp_at(file, header_size + lamp_size * i) == preset.lamps[i]
    }
    and every i in 0..lobes {
      lobe_at(file, lobes_start + lobe_size * i) == preset.lobes[i]
    }
}

// Whether the file has a known version, and just what that version puts after the sources' end.
spec fn is_framed(file: [u8], end: Int) -> Bool {
  if file.starts_with(signature) {
    file.size == end + checksum_size and file.load_le32(end) == crc.crc32_of(0, file[..end])
  } else {
    file.starts_with(version_1_signature) and file.size == end
  }
}

// Nothing calls this. Its claim is the proof that every preset survives being saved.
pub fn reads_back(original: Preset) -> Bool {
  claim succeeds and result

  decode(encode(original)) == original
}

// Nothing calls this. Its claim is the proof that a change to any one byte is noticed.
pub fn refuses_changed_byte(original: Preset, at: Size, byte: u8) -> Bool {
  claim result

  var file = encode(original)
  if at >= file.size or file[at] == byte { return true }
  spec checked = file[..file.size - checksum_size]
  proof if at < checked.size { crc.crc32_shows_change(0, checked, at, byte) }
  file[at] = byte
  is_refused(file)
}

// Nor this, which proves the same of a preset that's cut short or lengthened.
pub fn refuses_changed_size(original: Preset, changed: [u8]) -> Bool {
  claim result

  file = encode(original)
  is_cut_or_lengthened =
    changed.size != file.size and (file.starts_with(changed) or changed.starts_with(file))
  not is_cut_or_lengthened or is_refused(changed)
}

fn is_refused(file: [u8]) -> Bool {
  _ = decode(file) catch _ { return true }
  false
}
