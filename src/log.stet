// The shared log: one stream of framed records, cut into files of a fixed size so that its start
// can be freed. Segment n has the bytes from n * size on, and a record may span segments.
import bytes
import io
import ./frames { Damaged, Offset }
import ./history { Logged }
import ./records { Record }

pub type SegmentBytes = Int where it >= 1

pub data Segments { folder: Path, size: SegmentBytes }

pub fn segment_name(number: Size) -> Text { "log-{number.zero_pad(12)}" }

pub fn segment_number(file_name: Str) -> Size? {
  claim every number: Size { (result == number) == (segment_name(number) == file_name) }

  number = try Size.of(try (try file_name.strip_prefix("log-")).parse_digits(10))
  if segment_name(number) == file_name { number } else { none }
}

fn Segments.path(self, number: Size) -> Path { "{@folder}/{segment_name(number)}" }

fn Segments.remove(self, number: Size) { io.remove(@path(number)) }

fn cut_short(number: Size) -> Damaged { Damaged { problem: "{segment_name(number)} is cut short" } }

// Reads what one segment has of those bytes, and fails only if it lacks the first.
fn Segments.read(self, start: Offset, size: Size) -> List<u8> {
  (number, within) = (start / @size, start % @size)
  file = io.open(@path(number))
  present = min(file.size(), @size) - within
  if present <= 0 { fail cut_short(number) }
  file.read_exact(within, min(size, present)) else fail cut_short(number)
}

// A record, and the bytes of the log that it takes up.
pub data Entry { start: Offset, end: Offset, record: Record }

pub type Reader { segments: Segments, frames: frames.Reader }

pub fn Reader.new(segments: Segments, start: Offset, end: Offset) -> Reader {
  Reader { segments, frames: frames.Reader("the log", start, end) }
}

pub spec fn Reader.at(self) -> Offset { @frames.at }

pub fn Reader.next(edit self) -> Entry? {
  claim if succeeds and result is some(entry) {
    entry.start == (old self).at() and entry.end == @at()
  }

  start = @frames.at
  payload = try @frames.next((at, size) => @segments.read(at, size))
  record = bytes.try_decode<Record>(payload)
    else fail Damaged { problem: "the log has an unknown record at byte {start}" }
  Entry { start, end: @frames.at, record }
}

data OpenSegment { number: Size, file: io.File }

// Only one may exist at a time. After a failure it mustn't be used again.
pub type Writer {
  segments: Segments,
  needed_from: Offset,
  written: Offset,
  unwritten: List<u8> = [],
  current: OpenSegment? = none,
  pub readonly added: ProofOnly<List<Logged>> = proof_only([]),
}
  claim every logged in @added { logged.at < @written + @unwritten.size }

// Continues the log from `end`, which has to be durable. What lies beyond it was left by a writer
// that died, and may be torn, so it's dropped unread. The table doesn't need the log before
// `needed_from`, so the loss of that doesn't stop it.
pub fn Writer.open(segments: Segments, end: Offset, needed_from: Offset = 0) -> Writer {
  // It removes only segments that lie wholly beyond the end.
  claim before Segments.remove(_, number) { number * segments.size > end }
  claim never uses files except [files.read, Segments.remove]

  for name in io.list_names(segments.folder) {
    if segment_number(name) is some(number) and number > end / segments.size {
      segments.remove(number)
    }
  }

  Writer { segments, needed_from, written: end }
}

// Where the next record will go.
pub fn Writer.end(self) -> Offset {
  claim every logged in @added { logged.at < result }

  @written + @unwritten.size
}

// Adds a record in memory. It reaches the disk at the next `sync`.
pub fn Writer.add(edit self, record: Record) {
  claim @added == old @added + [Logged { at: (old self).end(), record }]

  at = @end()
  frames.put(edit @unwritten, at, bytes.encode(record))
  @added = proof_only(@added + [Logged { at, record }])
}

// Makes every record that has been added durable.
pub fn Writer.sync(edit self) {
  claim never uses io.File.write_at except [write_durably]

  var done = 0
  while done < @unwritten.size {
    at = @written + done
    within = at % @segments.size
    size = min(@unwritten.size - done, @segments.size - within)
    segment = @take_segment(at / @segments.size, within)
    write_durably(segment.file, within, @unwritten[done..done + size])
    @current = segment
    done += size
  }

  @written += done
  @unwritten.clear()
}

fn write_durably(file: io.File, at: Size, data: [u8]) {
  claim if succeeds {
    after io.File.write_at(_, _, _) returned _ { io.File.sync returned _ }
  }

  file.write_at(at, data)
  file.sync()
}

fn Writer.take_segment(edit self, number: Size, kept_bytes: Size) -> OpenSegment {
  if @current.take() is some(segment) and segment.number == number { return segment }

  file = io.open_to_write(@segments.path(number))
  if file.size() < kept_bytes and @needed_from < @written { fail cut_short(number) }

  // Zeros take the place of any bytes that were lost, and a feed that reads them reports damage.
  file.resize(kept_bytes)
  OpenSegment { number, file }
}
