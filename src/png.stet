// Writes a PNG file with a palette of up to 16 colors. Its pixels take two bits each, or four if
// there are more than four colors, and aren't compressed any further.
import crc

// PNG's own limit on each side of an image.
pub type Side = Int where 1 <= it < 1 << 31

pub type PaletteIndex = Int where 0 <= it < 16

// The bits in a pixel.
type Depth = Int where it == 2 or it == 4

const max_block_size = 65_535
const adler_modulus = 65_521

// Each color is 0xRRGGBB. The pixels are in rows, from the top left.
pub fn encode<Pixel>(
  width: Side,
  height: Side,
  palette: [u32],
  pixels: [Pixel],
  color_of: pure fn(Pixel) -> PaletteIndex,
) -> List<u8> {
  require palette.size <= 16, pixels.size == width * height
  proved require every pixel in pixels { color_of(pixel) < palette.size }

  depth: Depth = if palette.size <= 4 { 2 } else { 4 }
  var header = List<u8>()
  header.put_be32(u32(width))
  header.put_be32(u32(height))
  header.extend([u8(depth), 3, 0, 0, 0])  // It has a palette, and no interlacing.

  var file: List<u8> = [0x89, 'P', 'N', 'G', '\r', '\n', 0x1a, '\n']
  put_chunk(edit file, "IHDR", header)
  put_chunk(edit file, "PLTE", palette.flat_map(color => copy color.be_bytes()[1..]))

  // Packing is four times as fast when its depth is a constant.
  stream = zlib_stored(match depth {
    2 => scanlines(width, height, 2, pixels, color_of)
    else => scanlines(width, height, 4, pixels, color_of)
  })

  for piece in stream.chunks(1 << 20) { put_chunk(edit file, "IDAT", piece) }
  put_chunk(edit file, "IEND", [])
  file
}

// Each line starts with a 0, which says that it isn't filtered.
inline fn scanlines<Pixel>(
  width: Side,
  height: Side,
  depth: Depth,
  pixels: [Pixel],
  color_of: pure fn(Pixel) -> PaletteIndex,
) -> List<u8> {
  require pixels.size == width * height
  proved require every pixel in pixels { color_of(pixel) < 1 << depth }

  per_byte = 8 / depth
  line_size = 1 + width.ceil_div(per_byte)
  var lines = List.filled(line_size * height, u8(0))
  for row in 0..height {
    for column in 0..width {
      color = color_of(pixels[row * width + column])
      shift = 8 - depth - depth * (column % per_byte)
      lines[row * line_size + 1 + column / per_byte] |= u8(color << shift)
    }
  }

  lines
}

// Wraps bytes as a zlib stream (RFC 1950) of stored blocks, which ends with their Adler-32
// checksum.
fn zlib_stored(bytes: [u8]) -> List<u8> {
  var stream: List<u8> = [0x78, 0x01], left = bytes.size, sum = 1, sum_of_sums = 0
  for block in bytes.chunks(max_block_size) {
    left -= block.size
    stream.push(if left == 0 { 1 } else { 0 })
    stream.put_le16(u16(block.size))
    stream.put_le16(~u16(block.size))
    stream.extend(block)
    for byte in block {
      sum += byte
      sum_of_sums += sum
    }

    sum %= adler_modulus
    sum_of_sums %= adler_modulus
  }

  stream.put_be16(u16(sum_of_sums))
  stream.put_be16(u16(sum))
  stream
}

fn put_chunk(edit file: List<u8>, kind: Str, contents: [u8]) {
  require contents.size < 1 << 31  // PNG allows no more.

  file.put_be32(u32(contents.size))
  file.extend(kind)
  file.extend(contents)
  file.put_be32(crc.crc32(crc.crc32(0, kind), contents))
}
