fn stream_of(payloads: [List<u8>]) -> List<u8> {
  var stream = List<u8>()
  for payload in payloads { put(edit stream, stream.size, payload) }
  stream
}

fn payloads_of(stream: [u8]) -> List<List<u8>> {
  var reader = Reader("the stream", 0, stream.size), payloads = List<List<u8>>()
  while reader.next((at, size) => copy stream[at..at + size]) is some(payload) {
    payloads.push(payload)
  }

  payloads
}

test "frames read back as they were written" (payloads: List<List<u8>>) {
  expect payloads_of(stream_of(payloads)) == payloads
}

test "a frame may end anywhere near the end of a chunk, or span several" {
  size = chunk_bytes + each(-24..4)
  payloads = [List.filled(size, u8(1)), List.filled(3 * chunk_bytes, u8(2)), List.filled(1, u8(3))]
  expect payloads_of(stream_of(payloads)) == payloads
}

test "any flipped bit is noticed" {
  var stream = stream_of([copy "one".bytes, copy "two".bytes])
  stream[each(0..16)] ^= u8(1) << each(0..8)
  expect payloads_of(stream) fails Damaged { .. }
}

test "a stream that is cut short, zeroed or moved is refused" {
  stream = stream_of([copy "one".bytes])
  expect payloads_of(stream[..each(1..8)]) fails Damaged { .. }
  expect payloads_of(List.filled(10, u8(0))) fails Damaged { .. }
  expect payloads_of(stream + stream) fails Damaged { .. }
}

test "a huge size is refused before anything is read for it" {
  var stream = List<u8>()
  leb128.put(edit stream, each(1 << 40, u64.max_value()))
  stream.put_le32(0)
  expect payloads_of(stream) fails Damaged { .. }
}
