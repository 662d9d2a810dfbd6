// Reads Radiance pictures (.hdr).
//
// A text header ends with a blank line, and the next line gives the size. A pixel is four bytes: a
// mantissa for each color, and an exponent that they share. A row is either flat, with its pixels
// one after another, or packed. A packed row has a four-byte marker and then a plane for each of
// the pixel's four bytes, as a series of runs.
import ./picture_size { Length, parse_length }
import ./resample { ColumnSums }
import ./sky { Sky }

pub type Damaged =
  | bad_header
  | not_rgb
  | bad_orientation
  | truncated
  | bad_run
  | old_packing
  | trailing_bytes

Damaged is Shown {
  fn text(self) -> LogLine {
    match self {
      :bad_header => "the header is incomplete, or doesn't give a size"
      :not_rgb => "the pixels aren't in the format 32-bit_rle_rgbe"
      :bad_orientation => "the pixels aren't in the usual order, which is -Y +X"
      :truncated => "the picture is cut short"
      :bad_run => "a row doesn't have the picture's width"
      :old_packing => "the rows use Radiance's old run-length encoding, which isn't supported"
      :trailing_bytes => "there's more data after the last row"
    }
  }
}

pub fn has_signature(file: [u8]) -> Bool { file.starts_with("#?") }

pub fn read(file: [u8]) -> Sky fails Damaged {
  claim never panics
  claim if succeeds { resample.is_usual_height(result.grid.rows) }

  header = read_header(file)
  rows = split_rows(header)
  resample.to_sky(header.width, header.height, (row, weight, edit sums) => {
    add_pixels(unpack(rows[row], header.width), weight, edit sums)
  })
}

data Header { width: Length, height: Length, pixels: [u8] }

fn read_header(file: [u8]) -> Header fails Damaged {
  claim never panics

  (variables, rest) = cut_at_blank_line(file)
  for line in variables.split('\n') {
    if line.strip_prefix("FORMAT=") is some(format) and format.trim() != "32-bit_rle_rgbe" {
      fail :not_rgb
    }
  }

  (size_line, some(pixels)) = rest.cut('\n') else fail :bad_header
  [down, height, across, width] = size_line.words().list() else fail :bad_header
  header = Header {
    width: parse_length(width) else fail :bad_header,
    height: parse_length(height) else fail :bad_header,
    pixels,
  }

  if down != "-Y" or across != "+X" { fail :bad_orientation }
  header
}

// Returns what's before the first blank line and what's after it. Lines end with LF or CR LF.
fn cut_at_blank_line(file: [u8]) -> ([u8], [u8]) fails Damaged {
  var rest = file
  loop {
    (line, some(after)) = rest.cut('\n') else fail :bad_header
    if line is [] | ['\r'] { return (file[..file.size - rest.size], after) }
    rest = after
  }
}

// Finds each row's bytes, so that the rows can be unpacked in parallel. This also shows that the
// file has all the pixels that its header promises, before any memory is set aside for them.
fn split_rows(header: Header) -> List<[u8]> fails Damaged {
  claim never panics
  claim if succeeds { result.size == header.height }

  var rows = List<[u8]>(), rest = header.pixels
  for _ in 0..header.height {
    size = if is_packed(rest, header.width) {
      walk_runs(rest, header.width, (_, _) => {})
    } else {
      4 * header.width
    }

    if size > rest.size { fail :truncated }
    rows.push(rest[..size])
    rest = rest[size..]
  }

  if not rest.is_empty() { fail :trailing_bytes }
  rows
}

fn is_packed(row: [u8], width: Length) -> Bool {
  8 <= width < 1 << 15 and row is [2, 2, 0..=127, _, ..]
}

type Run = repeat(byte: u8, length: Size) | literal([u8])

// Goes through a packed row and returns its size in bytes. Each run is visited with its offset in
// the four planes.
inline fn walk_runs(row: [u8], width: Length, visit: fn(Int, Run)) -> Size fails Damaged {
  marked_width = row.be16(2) else fail :truncated
  if marked_width != width { fail :bad_run }

  var at: Size = 4
  for plane in 0..4 {
    var filled = plane * width
    end = filled + width
    while filled < end {
      code = Int(row.get(at) else fail :truncated)
      length = if code > 128 { code - 128 } else { code }
      if length == 0 or length > end - filled { fail :bad_run }
      if code > 128 {
        visit(filled, :repeat(row.get(at + 1) else fail :truncated, length))
        at += 2
      } else {
        visit(filled, :literal(row.slice(at + 1, at + 1 + length) else fail :truncated))
        at += 1 + length
      }

      filled += length
    }
  }

  at
}

// Returns a row's four planes, one after another.
fn unpack(row: [u8], width: Length) -> List<u8> fails Damaged {
  claim never panics
  claim if succeeds { result.size == 4 * width }

  var planes = List.filled(4 * width, u8(0))
  if is_packed(row, width) {
    _ = walk_runs(row, width, (at, run) => match run {
      :repeat(byte, length) => planes[at..at + length].fill(byte)
      :literal(bytes) => planes[at..at + bytes.size].copy_from(bytes)
    })

    return planes
  }

  if row.size < 4 * width { fail :truncated }
  for x in 0..width {
    pixel = row[4 * x..4 * x + 4]
    if pixel is [1, 1, 1, _] { fail :old_packing }
    for plane in 0..4 { planes[plane * width + x] = pixel[plane] }
  }

  planes
}

// A color is its mantissa times 2 ^ (exponent - 136), and an exponent of 0 means black.
simd fn add_pixels(planes: [u8], weight: F64, edit sums: ColumnSums) {
  require planes.size == 4 * sums.red.size

  width = sums.red.size
  for x in 0..width {
    exponent = u64(planes[3 * width + x])
    scale = if exponent == 0 { 0.0 } else { weight * F64.from_bits((exponent + 1023 - 136) << 52) }
    sums.red[x] += F64(planes[x]) * scale
    sums.green[x] += F64(planes[width + x]) * scale
    sums.blue[x] += F64(planes[2 * width + x]) * scale
  }
}
