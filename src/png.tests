import random

// Returns the bytes in a zlib stream of stored blocks, having checked its sizes and its checksum.
fn unpack(stream: [u8]) -> List<u8> {
  expect stream[..2] == [0x78, 0x01]
  var at = 2, unpacked = List<u8>(), is_last = false
  while not is_last {
    is_last = stream[at] == 1
    size = stream.load_le16(at + 1)
    expect stream.load_le16(at + 3) == 65_535 - size
    unpacked.extend(stream[at + 5..at + 5 + size])
    at += 5 + Int(size)
  }

  var a = 1, b = 0
  for byte in unpacked {
    a = (a + byte) % 65_521
    b = (b + a) % 65_521
  }

  expect stream[at..] == u32(b * 65_536 + a).be_bytes()
  unpacked
}

// Returns the contents of a file's chunks of one kind, having checked every chunk's CRC.
fn chunks_in(file: [u8], kind: Str) -> List<List<u8>> {
  var at = 8, found = List<List<u8>>()
  while at < file.size {
    end = at + 8 + Int(file.load_be32(at))
    expect file.load_be32(end) == crc.crc32(0, file[at + 4..end])
    if file[at + 4..at + 8] == kind.bytes { found.push(copy file[at + 8..end]) }
    at = end + 4
  }

  found
}

// Encodes random pixels, reads them back, and returns how many chunks they took.
fn expect_round_trip(width: Side, height: Side) -> Size {
  var rng = random.new(1)
  noise = rng.bytes(width * height)
  file = encode(width, height, [0, 1, 2, 3], noise, byte => Int(byte & 3))
  expect chunks_in(file, "IHDR")[0][..8] == concat([u32(width).be_bytes(), u32(height).be_bytes()])

  pieces = chunks_in(file, "IDAT")
  lines = unpack(pieces.flat_map(piece => copy piece))
  line_size = 1 + (width + 3) / 4
  expect lines.size == line_size * height
  for row, line in lines.chunks(line_size) {
    var pixels = List<u8>()
    for byte in line[1..] {
      pixels.extend([byte >> 6, (byte >> 4) & 3, (byte >> 2) & 3, byte & 3])
    }

    expect line[0] == 0
    expect pixels[..width] == noise[row * width..(row + 1) * width].map(byte => byte & 3)
  }

  pieces.size
}

test "a stream of several blocks holds all its bytes, and ends with their checksum" {
  var rng = random.new(1)
  bytes = rng.bytes(each(1, 65_535, 65_536, 140_000))
  expect unpack(zlib_stored(bytes)) == bytes
}

test "pixels read back, however much of a line's last byte they fill" {
  expect expect_round_trip(each(1..10), each(1, 3)) == 1
}

test "a file of over 1 MiB reads back from its several chunks" {
  expect expect_round_trip(2051, 2050) == 2
}

test "with more than four colors, each pixel takes half a byte" {
  (width, colors): (Side, Size) = (each(1..6), each(5, 7, 16))
  pixels: List<PaletteIndex> = List.filled_by(width * 4, i => (3 * i + 1) % colors)
  file = encode(width, 4, List.filled_by(colors, i => u32(i)), pixels, pixel => pixel)
  expect chunks_in(file, "IHDR")[0][8..] == [4, 3, 0, 0, 0]
  expect chunks_in(file, "PLTE")[0].size == 3 * colors

  lines = unpack(chunks_in(file, "IDAT")[0])
  line_size = 1 + (width + 1) / 2
  expect lines.size == line_size * 4
  for row, line in lines.chunks(line_size) {
    halves = line[1..].flat_map(byte => [Int(byte >> 4), Int(byte & 15)].list())
    expect line[0] == 0 and halves[..width] == pixels[row * width..(row + 1) * width]
  }
}
