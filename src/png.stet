// Writes 8-bit RGB pictures as PNG. They're small, so the pixels are stored without compression.
import crc

pub type Pixel = [u8; 3]

const max_block_size = 65_535
const max_pixels = 1 << 28  // They all go in one chunk, which has to be under 2 GB.

pub fn encode(pixels: [Pixel], width: Size) -> List<u8> {
  require width > 0, pixels.size > 0, pixels.size % width == 0
  require pixels.size <= max_pixels
  claim never panics

  var header = List<u8>()
  header.put_be32(u32(width))
  header.put_be32(u32(pixels.size / width))
  header.extend([8, 2, 0, 0, 0])  // 8 bits, RGB, and the only methods that there are

  var rows = List<u8>()
  for row in pixels.chunks(width) {
    invariant rows.size + 4 * _rest.remaining().sum(left => left.size) <= 4 * pixels.size

    rows.push(0)  // no filter
    for pixel in row { rows.extend(pixel) }
  }

  var file: List<u8> = [0x89, 'P', 'N', 'G', '\r', '\n', 0x1a, '\n']
  add_chunk(edit file, "IHDR", header)
  add_chunk(edit file, "IDAT", stored_zlib(rows))
  add_chunk(edit file, "IEND", [])
  file
}

fn add_chunk(edit file: List<u8>, kind: Str, contents: [u8]) {
  file.put_be32(u32(contents.size))
  file.extend(kind)
  file.extend(contents)
  file.put_be32(crc.crc32(crc.crc32(0, kind), contents))
}

fn stored_zlib(bytes: [u8]) -> List<u8> {
  claim result.size <= 2 * bytes.size + 11

  var stream: List<u8> = [0x78, 0x01]
  for start in 0..bytes.size by max_block_size {
    end = min(start + max_block_size, bytes.size)
    stream.push(if end == bytes.size { 1 } else { 0 })
    stream.put_le16(u16(end - start))
    stream.put_le16(~u16(end - start))
    stream.extend(bytes[start..end])
  }

  stream.put_be32(adler32(bytes))
  stream
}

fn adler32(bytes: [u8]) -> u32 {
  var low = u32(1), high = u32(0)
  for byte in bytes {
    low = (low + byte) % 65_521
    high = (high + low) % 65_521
  }

  (high << 16) | low
}
