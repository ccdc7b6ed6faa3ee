// Writes a PNG file with a palette of up to four colors. Its pixels take two bits each, and aren't
// compressed any further.
import crc

// PNG's own limit on each side of an image.
pub type Side = Int where 1 <= it < 1 << 31

pub type PaletteIndex = Int where 0 <= it < 4

const max_block_size = 65_535
const adler_modulus = 65_521

// Each color is 0xRRGGBB. The pixels are in rows, from the top left.
pub fn encode<Pixel>(
  width: Side,
  height: Side,
  palette: [u32],
  pixels: [Pixel],
  color_of: fn(Pixel) -> PaletteIndex,
) -> List<u8> {
  require palette.size <= 4, pixels.size == width * height

  var header = List<u8>()
  header.put_be32(u32(width))
  header.put_be32(u32(height))
  header.extend([2, 3, 0, 0, 0])  // Two bits for each pixel, a palette, and no interlacing.

  var file: List<u8> = [0x89, 'P', 'N', 'G', '\r', '\n', 0x1a, '\n']
  put_chunk(edit file, "IHDR", header)
  put_chunk(edit file, "PLTE", palette.flat_map(color => copy color.be_bytes()[1..]))
  stream = zlib_stored(scanlines(width, height, pixels, color_of))
  for piece in stream.chunks(1 << 20) { put_chunk(edit file, "IDAT", piece) }
  put_chunk(edit file, "IEND", [])
  file
}

// Each line starts with a 0, which says that it isn't filtered.
fn scanlines<Pixel>(
  width: Side,
  height: Side,
  pixels: [Pixel],
  color_of: fn(Pixel) -> PaletteIndex,
) -> List<u8> {
  require pixels.size == width * height

  line_size = 1 + width.ceil_div(4)
  var lines = List.filled(line_size * height, u8(0))
  for row in 0..height {
    for column in 0..width {
      color = color_of(pixels[row * width + column])
      lines[row * line_size + 1 + column / 4] |= u8(color << (6 - 2 * (column % 4)))
    }
  }

  lines
}

// Wraps bytes as a zlib stream (RFC 1950) of stored blocks, which ends with their Adler-32
// checksum.
fn zlib_stored(bytes: [u8]) -> List<u8> {
  var stream: List<u8> = [0x78, 0x01], left = bytes.size, sum = 1, sum_of_sums = 0
  for block in bytes.chunks(max_block_size) {
    left -= block.size
    stream.push(if left == 0 { 1 } else { 0 })
    stream.put_le16(u16(block.size))
    stream.put_le16(~u16(block.size))
    stream.extend(block)
    for byte in block {
      sum += byte
      sum_of_sums += sum
    }

    sum %= adler_modulus
    sum_of_sums %= adler_modulus
  }

  stream.put_be16(u16(sum_of_sums))
  stream.put_be16(u16(sum))
  stream
}

fn put_chunk(edit file: List<u8>, kind: Str, contents: [u8]) {
  require contents.size < 1 << 31  // PNG allows no more.

  file.put_be32(u32(contents.size))
  file.extend(kind)
  file.extend(contents)
  file.put_be32(crc.crc32(crc.crc32(0, kind), contents))
}
