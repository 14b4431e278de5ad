// Checksummed records in a stream of bytes. A frame is its payload's size as a varint, a CRC-32C,
// and the payload.
import crc
import leb128

// A place in a stream, in bytes from its start.
pub type Offset = Size

// What's stored isn't what the engine wrote.
pub data Damaged { problem: Text }

const checksum_bytes = 4
pub const max_header_bytes = leb128.max_size + checksum_bytes
const chunk_bytes = 1 << 16

// The offset seeds the checksum, so that neither zeros nor a frame from elsewhere pass for this
// one.
fn checksum(at: Offset, payload: [u8]) -> u32 {
  crc.crc32c(crc.crc32c(0, u64(at).le_bytes()), payload)
}

// Adds a frame to `out`. It will lie at the offset `at` of its stream.
pub fn put(edit out: List<u8>, at: Offset, payload: [u8]) {
  claim out.size > old out.size

  leb128.put(edit out, u64(payload.size))
  out.put_le32(checksum(at, payload))
  out.extend(payload)
}

// Reads the frames in a part of a stream, holding one frame and one chunk in memory.
pub type Reader {
  name: Text,
  pub readonly at: Offset,  // where the next frame starts
  end: Offset,
  buffer: List<u8> = [],
  used: Size = 0,  // `buffer[used..]` has the bytes from `at` on
}

pub fn Reader.new(name: Str, start: Offset, end: Offset) -> Reader {
  Reader { name, at: start, end }
}

// Returns the next payload, or none at the end.
//
// `read(offset, size)` fetches up to `size` bytes of the stream from that offset. It may return
// fewer, but has to fail if it can't return any. The reader asks for a whole chunk at a time, and
// calls it only while this frame still lacks a byte. So a stream that's cut after this frame can't
// fail it.
pub fn Reader.next<E>(edit self, read: fn(Offset, Size) -> List<u8> fails E) -> List<u8>? {
  if @at >= @end { return none }

  @fill_header(read)
  var after_size: Int = @used
  declared_size = leb128.read(@buffer, edit after_size) else fail @damage()
  expected = @buffer.le32(after_size) else fail @damage()
  header_size = after_size - @used + checksum_bytes

  // A damaged size mustn't decide how much is allocated.
  size = Size.of(declared_size) else fail @damage()
  if size > @end - @at - header_size { fail @damage() }

  @fill(header_size + size, read)
  payload = copy @buffer[@used + header_size..@used + header_size + size]
  if checksum(@at, payload) != expected { fail @damage() }

  @used += header_size + size
  @at += header_size + size
  payload
}

// A whole frame may be shorter than the longest header, so this waits for no more than it must.
fn Reader.fill_header<E>(edit self, read: fn(Offset, Size) -> List<u8> fails E) {
  for size_bytes in 1..=leb128.max_size {
    @fill(size_bytes + checksum_bytes, read)
    if @buffer[@used + size_bytes - 1] < 0x80 { return }  // That's the varint's last byte.
  }
}

fn Reader.fill<E>(edit self, wanted: Int, read: fn(Offset, Size) -> List<u8> fails E) {
  if @buffer.size - @used >= wanted { return }
  if wanted > @end - @at { fail @damage() }

  @buffer.remove_range(0, @used)
  @used = 0
  while @buffer.size < wanted {
    from = @at + @buffer.size
    @buffer.append(read(from, min(max(wanted - @buffer.size, chunk_bytes), @end - from)))
  }
}

fn Reader.damage(self) -> Damaged {
  Damaged { problem: "{@name} has a bad record at byte {@at}" }
}
