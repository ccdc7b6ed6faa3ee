import random

test "a stream of several blocks holds all its bytes, and ends with their checksum" {
  var rng = random.new(1)
  bytes = rng.bytes(each(1, 65_535, 65_536, 140_000))
  stream = zlib_stored(bytes)

  var at = 2, unpacked = List<u8>(), is_last = false
  while not is_last {
    is_last = stream[at] == 1
    size = stream.load_le16(at + 1)
    expect stream.load_le16(at + 3) == 65_535 - size
    unpacked.extend(stream[at + 5..at + 5 + size])
    at += 5 + Int(size)
  }

  var a = 1, b = 0
  for byte in bytes {
    a = (a + byte) % 65_521
    b = (b + a) % 65_521
  }

  expect unpacked == bytes
  expect stream[at..] == u32(b * 65_536 + a).be_bytes()
}
