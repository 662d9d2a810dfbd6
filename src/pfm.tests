import math { pi }
import ./painting { is_close, paint }
import ./sphere { Rgb }

fn little_endian(header: Str, values: [F32]) -> List<u8> {
  var file = copy header.bytes
  for value in values { file.put_le32(value.bits()) }
  file
}

test "color and gray, in both byte orders" {
  color = read(little_endian("PF\n1 1\n-1.0\n", [1.0, 2.0, 3.0])).total() / (4.0 * pi)
  expect color.red.is_near(1.0, 1e-12)
    and color.green.is_near(2.0, 1e-12)
    and color.blue.is_near(3.0, 1e-12)

  gray = read("Pf 1 1 1 ".bytes + [0x40, 0, 0, 0]).total() / (4.0 * pi)
  expect gray.red.is_near(2.0, 1e-12) and gray.green == gray.red and gray.blue == gray.red
}

test "the first row is the bottom one" {
  sky = read(little_endian("Pf\n1 2\n-1\n", [1.0, 0.0]))
  expect sky.light[0].red == 0.0 and sky.light[sky.light.size - 1].red > 0.0
}

test "a pixel may start with a byte that looks like a blank" {
  expect read("Pf\n1 1\n-1\n".bytes + ['\n', ' ', 0x80, 0x3f]).total().red > 4.0 * pi
}

test "the pixels are found exactly, whatever ends the header's lines or begins a pixel" {
  ends = ["\n", "\r\n", "\r", " ", "\t"]
  (first, second, last) = (ends[each(0..5)], ends[each(0..5)], ends[each(0..5)])
  pixels = each("AAAA", "\nAAA", "\r\nAA", "\n\nAA", " AAA")
  file = "Pf{first}1 1{second}-1.0{last}{pixels}"
  if last == "\r\n" and first != "\r\n" {
    expect read_header(file) fails :trailing_bytes  // The LF counts as a pixel's byte.
  } else if first == "\r\n" and last == "\r" and pixels.starts_with("\n") {
    expect read_header(file) fails :truncated  // The pixel's byte counts as the header's LF.
  } else {
    expect read_header(file).pixels == pixels.bytes
    expect read_header(file + "A") fails :trailing_bytes
    for size in 0..file.size {
      expect read_header(file.bytes[..size]) fails :truncated | :bad_header
    }
  }
}

test "a pixel that isn't light is refused, with its position" {
  var values = List.filled(12, F32(1.0))
  values[3 + each(0..3)] = each(F32(-0.001), F32.infinity(), F32.nan())
  expect read(little_endian("PF\n2 2\n-1\n", values)) fails :bad_pixel(1, 1)
}

test "a file of the wrong size is refused" {
  file = little_endian("PF\n1 1\n-1\n", [1.0, 2.0, 3.0])
  for size in 0..file.size { expect read(file[..size]) fails :truncated | :bad_header }
  expect read(file + [0]) fails :trailing_bytes
  expect read("PF\n2147483647 2147483647\n-1\n") fails :truncated
  expect read(each("PF\n0 1\n-1\n", "PF\n1 1\n0\n", "PFX\n1 1\n1\n")) fails :bad_header
}

test "a changed byte never causes a panic" (position: u8, byte: u8) {
  var file = little_endian("PF\n2 1\n-1\n", [1.0, 2.0, 3.0, 0.0, 1e38, 1e-44])
  file[Int(position) % file.size] = byte
  sky = read(file) catch _ { return }
  expect sky.total().sum().is_finite()
}

test "a sky is written as its radiance, with the bottom row first" {
  var sky = Sky.dark(2)
  sky.light[1] = Rgb { red: 1.0, green: 2.0, blue: 3.0 } * sky.grid.area(1)
  var values = List.filled(24, F32(0.0))
  values[15..18].copy_from([1.0, 2.0, 3.0])
  expect encode(sky) == little_endian("PF\n4 2\n-1.0\n", values)
}

test "a sky that's written is read back, cell for cell" {
  sky = paint(32, at => Rgb { red: 1.0 + at.x, green: 1.0 + at.y, blue: 1.0 + at.z })
  again = read(encode(sky))
  for cell, light in sky.light { expect is_close(again.light[cell], light, 1e-7) }
}

test "every value is compared with a limit, and may equal it" {
  var values = List.filled(12, F32(1.0))
  values[each(0..12)] = 2.0
  file = little_endian("PF\n2 2\n-1\n", values)
  expect is_within(file, 2.0) and not is_within(file, F32(2.0).nextafter(0.0))
}
