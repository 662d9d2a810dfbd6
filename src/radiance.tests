import math { pi }
import ./sphere { Rgb }

fn file_of(size_line: Str, pixels: [u8]) -> List<u8> {
  concat(["#?RADIANCE\n# a comment\nFORMAT=32-bit_rle_rgbe\n\n{size_line}\n", pixels])
}

// Eight pixels. Red is one run, green is literal, blue has both kinds, and the exponent is a run.
const packed_row: List<u8> = [
  2, 2, 0, 8, 136, 128, 8, 1, 2, 3, 4, 5, 6, 7, 8, 134, 0, 2, 9, 9, 136, 129,
]

test "a packed row, worked by hand" {
  planes = unpack(packed_row, 8)
  expect planes[..16] == [128, 128, 128, 128, 128, 128, 128, 128, 1, 2, 3, 4, 5, 6, 7, 8]
  expect planes[16..] == [0, 0, 0, 0, 0, 0, 9, 9, 129, 129, 129, 129, 129, 129, 129, 129]
}

test "a pixel's value, and an exponent of 0" {
  total = read(file_of("-Y 1 +X 1", [128, 64, 0, 130])).total() / (4.0 * pi)
  expect total.red.is_near(2.0, 1e-12) and total.green.is_near(1.0, 1e-12) and total.blue == 0.0
  expect read(file_of("-Y 1 +X 1", [128, 64, 9, 0])).total() == Rgb {}
}

test "the first row is the top one" {
  sky = read(file_of("-Y 2 +X 1", [128, 0, 0, 129, 0, 0, 128, 129]))
  expect sky.light[0].red > 0.0 and sky.light[0].blue == 0.0
}

// A plane's runs: the length of each, less one, and whether it repeats its first byte.
fn pack_plane(bytes: [u8], runs: [(u8, Bool)], edit packed: List<u8>) -> List<u8> {
  var plane = List<u8>(), turn = 0
  while plane.size < bytes.size {
    (wanted, repeats) = runs.get(turn) else (u8(127), false)
    length = min(min(Int(wanted) + 1, if repeats { 127 } else { 128 }), bytes.size - plane.size)
    piece = bytes[plane.size..plane.size + length]
    if repeats {
      packed.extend([u8(128 + length), piece[0]])
      plane.grow_by(length, piece[0])
    } else {
      packed.push(u8(length))
      packed.extend(piece)
      plane.extend(piece)
    }

    turn += 1
  }

  plane
}

test "packed and flat rows give the same planes" (extra: u8, runs: List<(u8, Bool)>) {
  width = 8 + Int(extra)
  var packed: List<u8> = [2, 2], planes = List<u8>()
  packed.put_be16(u16(width))
  for plane in 0..4 {
    planes.append(
      pack_plane(List.filled_by(width, x => u8.wrap(3 * x + plane + 128)), runs, edit packed)
    )
  }

  flat = List.filled_by(4 * width, i => planes[i % 4 * width + i / 4])
  expect unpack(packed, width) == planes and unpack(flat, width) == planes
  expect split_rows(Header { width, height: 3, pixels: packed + flat + packed })
      .map(row => row.size)
    == [packed.size, flat.size, packed.size]
}

test "a file that's cut short anywhere is refused" {
  file = file_of("-Y 2 +X 8", packed_row + packed_row)
  _ = read(file)
  for size in 0..file.size { expect read(file[..size]) fails :truncated | :bad_header }
}

test "the pixels are found exactly, whatever ends the header's lines or begins a pixel" {
  var header = ""
  for line in ["#?RADIANCE", "# a comment", "FORMAT=32-bit_rle_rgbe", "", "-Y 1 +X 1"] {
    header += line + each("\n", "\r\n")
  }

  pixels = each("AAAA", "\nAAA", "\n\nAA", "\r\n\r\n")
  expect read_header(header + pixels).pixels == pixels.bytes
  expect read_header(header.replace("rgbe", "xyze") + pixels) fails :not_rgb
  for size in 0..header.size { expect read_header(header.bytes[..size]) fails :bad_header }
}

test "each kind of damage is named" {
  expect read("#?RADIANCE\nFORMAT=32-bit_rle_xyze\n\n-Y 1 +X 1\nabcd") fails :not_rgb
  expect read(file_of("+Y 1 +X 1", "abcd")) fails :bad_orientation
  expect read(file_of("-Y 0 +X 1", "")) fails :bad_header
  expect read(file_of("-Y 2000000000 +X 2000000000", "abcd")) fails :truncated
  expect read(file_of("-Y 1 +X 1", "abcde")) fails :trailing_bytes
  expect read(file_of("-Y 1 +X 9", packed_row)) fails :bad_run
  expect read(file_of("-Y 1 +X 8", [2, 2, 0, 8, each(0, 9, 137), 1])) fails :bad_run
  expect read(file_of("-Y 1 +X 2", [200, 9, 9, 128, 1, 1, 1, 1])) fails :old_packing
}

test "a changed byte never causes a panic" (position: u8, byte: u8) {
  var file = file_of("-Y 2 +X 8", packed_row + packed_row)
  file[Int(position) % file.size] = byte
  sky = read(file) catch _ { return }
  expect sky.total().sum().is_finite()
}
