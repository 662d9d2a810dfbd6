// Reads and writes Portable FloatMap pictures (.pfm).
//
// The header is "PF" for color or "Pf" for gray, the width, the height, and a number that's
// negative if the floats are little-endian. The rows follow as 32-bit floats, with the bottom row
// first.
import ./picture_size { Length, parse_length }
import ./resample { ColumnSums }
import ./sky { Sky }

// A pixel's position is counted from 0 at the top left.
pub type Damaged = bad_header | truncated | trailing_bytes | bad_pixel(x: Int, y: Int)

Damaged is Shown {
  fn text(self) -> LogLine {
    match self {
      :bad_header => "the header doesn't give a size and a byte order"
      :truncated => "the picture is cut short"
      :trailing_bytes => "there's more data after the last row"
      :bad_pixel(x, y) => "the pixel at x={x}, y={y} is negative, infinite or not a number"
    }
  }
}

pub fn has_signature(file: [u8]) -> Bool { file.starts_with("PF") or file.starts_with("Pf") }

pub fn read(file: [u8]) -> Sky fails Damaged {
  claim never panics
  claim if succeeds { resample.is_usual_height(result.grid.rows) }

  header = read_header(file)
  resample.to_sky(header.width, header.height, (y, weight, edit sums) => {
    add_row(header, y, weight, edit sums)
  })
}

// Returns a color picture with a pixel for each cell. A value that's too large for a 32-bit float
// becomes infinite, and one that's too small loses digits.
pub fn encode(sky: Sky) -> List<u8> {
  claim never panics

  var file = concat(["PF\n{sky.grid.columns} {sky.grid.rows}\n-1.0\n"])
  file.reserve(12 * sky.light.size)
  for row in reverse 0..sky.grid.rows {
    for column in 0..sky.grid.columns {
      pixel = sky.radiance(sky.grid.cell_at(row, column))
      for channel in 0..3 { file.put_le32(F32(pixel.channel(channel)).bits()) }
    }
  }

  file
}

// Whether a file is a picture, and none of the values that it stores is over the limit.
pub fn is_within(file: [u8], limit: F32) -> Bool {
  header = read_header(file) catch _ { return false }
  every i in 0..header.pixels.size / 4 {
    float_at(header.pixels, 4 * i, header.is_little_endian) <= limit
  }
}

type PixelSize = Int where it == 4 or it == 12

data Header {
  width: Length,
  height: Length,
  pixel_size: PixelSize,
  is_little_endian: Bool,
  pixels: [u8],
}

fn read_header(file: [u8]) -> Header fails Damaged {
  claim never panics
  claim if succeeds {
    result.pixels.size == result.width * result.height * result.pixel_size
  }

  var at: Size = 0
  pixel_size = match next_word(file, edit at) {
    "PF" => 12
    "Pf" => 4
    else => fail :bad_header
  }

  has_cr_lf_lines = is_inside_cr_lf(file, at)
  width = parse_length(next_word(file, edit at)) else fail :bad_header
  height = parse_length(next_word(file, edit at)) else fail :bad_header
  order = next_word(file, edit at).to_float() else fail :bad_header
  if not (order < 0.0 or order > 0.0) { fail :bad_header }

  // Unless the first line ended the same way, an LF after a CR here is the first pixel's byte.
  if has_cr_lf_lines and is_inside_cr_lf(file, at) { at += 1 }
  pixels = file[at..]
  promised = i128(width * height) * pixel_size
  if pixels.size < promised { fail :truncated }
  if pixels.size > promised { fail :trailing_bytes }
  Header { width, height, pixel_size, is_little_endian: order < 0.0, pixels }
}

const blank = ascii_set(" \t\r\n")

// Moves past a word and just one blank after it, since a pixel's first byte may look like a blank.
fn next_word(file: [u8], edit at: Size) -> [u8] fails Damaged {
  require at <= file.size
  claim at <= file.size

  start = file.skip(at, blank)
  size = file[start..].find_in(blank) else fail :bad_header
  at = start + size + 1
  file[start..start + size]
}

fn is_inside_cr_lf(file: [u8], at: Size) -> Bool {
  file.get(at - 1) == '\r' and file.get(at) == '\n'
}

fn add_row(header: Header, y: Int, weight: F64, edit sums: ColumnSums) fails Damaged {
  require 0 <= y < header.height, sums.red.size == header.width
  require header.pixels.size == header.width * header.height * header.pixel_size
  claim never panics

  row_size = header.width * header.pixel_size
  start = (header.height - 1 - y) * row_size
  row = header.pixels[start..start + row_size]
  step = if header.pixel_size == 12 { 4 } else { 0 }  // Gray reads one float for all three colors.
  for x in 0..header.width {
    at = x * header.pixel_size
    red = float_at(row, at, header.is_little_endian)
    green = float_at(row, at + step, header.is_little_endian)
    blue = float_at(row, at + 2 * step, header.is_little_endian)
    if not (is_light(red) and is_light(green) and is_light(blue)) { fail :bad_pixel(x, y) }
    sums.red[x] += red * weight
    sums.green[x] += green * weight
    sums.blue[x] += blue * weight
  }
}

fn float_at(row: [u8], at: Int, is_little_endian: Bool) -> F64 {
  F32.from_bits(if is_little_endian { row.load_le32(at) } else { row.load_be32(at) })
}

fn is_light(value: F64) -> Bool { 0.0 <= value < F64.infinity() }
