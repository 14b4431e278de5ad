// Untangles the log. It gathers each open transaction's changes, cuts them back at a rollback to a
// savepoint, and emits those that survive when it reaches the commit.
import bytes
import ./frames { Damaged, Offset }
import ./log
import ./records { Change, Cursor, Position, TransactionId }
import ./spill

pub type Event = begin(position: Position, session: Text) | change(Change) | commit(Position)

data Gathered {
  session: Text,
  changes: spill.Spool,
  savepoints: List<Size> = [],  // the size of `changes` at each
}

// After a failure it mustn't be used again.
pub type Decoder {
  segments: log.Segments,
  start: Cursor,
  pub readonly position: Position,  // of the last transaction emitted, or else the start's
  pub readonly offset: Offset,      // of the next record to read
  open: Map<TransactionId, Gathered> = Map(),
  store: spill.Store,
}

// Will emit the transactions that commit after `start`. Some of those began before it, so reading
// starts at its `restart`.
pub fn Decoder.new(
  segments: log.Segments,
  start: Cursor,
  spill_bytes: spill.BlockBytes,
) -> Decoder {
  Decoder {
    segments,
    start,
    position: start.position,
    offset: start.restart,
    store: spill.Store(segments.folder, spill_bytes),
  }
}

// Emits the transactions up to `target`, whose commit has to lie before the offset `end`. It reads
// no record after that commit.
pub fn Decoder.advance<E>(edit self, target: Position, end: Offset, emit: fn(Event) fails E) {
  claim if succeeds { @position == max(old @position, target) }

  var reader = log.Reader(@segments, @offset, end)
  while @position < target {
    entry = reader.next() else fail Damaged { problem: "the log ends before commit {target}" }
    @apply(entry, emit)
    @offset = entry.end
  }
}

fn Decoder.apply<E>(edit self, entry: log.Entry, emit: fn(Event) fails E) {
  claim old @position <= @position <= old @position + 1

  match entry.record {
    :begin(session) => @open[entry.start] = Gathered { session, changes: spill.Spool() }
    :change(id, change) => {
      edit gathered = @open.get(id) else return check_is_past(@start, entry)
      var frame = List<u8>()
      frames.put(edit frame, @store.size_of(gathered.changes), bytes.encode(change))
      @store.add(edit gathered.changes, frame)
    }
    :savepoint(id, depth) => {
      edit gathered = @open.get(id) else return check_is_past(@start, entry)
      if depth > gathered.savepoints.size { fail out_of_place(entry) }
      gathered.savepoints.truncate(depth)
      gathered.savepoints.push(@store.size_of(gathered.changes))
    }
    :rollback_to(id, depth) => {
      edit gathered = @open.get(id) else return check_is_past(@start, entry)
      size = gathered.savepoints.get(depth) else fail out_of_place(entry)
      @store.truncate(edit gathered.changes, size)
      gathered.savepoints.truncate(depth + 1)
    }
    :abort(id) => {
      gathered = @open.swap_remove(id) else return check_is_past(@start, entry)
      @store.discard(take gathered.changes)
    }
    :abort_all => for _, gathered in take replace(edit @open, Map()) {
      @store.discard(take gathered.changes)
    }
    :commit(id, position, _) => {
      gathered = @open.swap_remove(id) else return check_is_past(@start, entry)
      if entry.start >= @start.offset {
        if position != @position + 1 { fail out_of_place(entry) }
        emit_whole(@store, gathered, position, emit)
        @position = position
      }

      @store.discard(take gathered.changes)
    }
  }
}

// Checks a record whose transaction's `begin` wasn't read. That transaction is older than the
// start's `restart`, so it has to have ended before the start.
fn check_is_past(start: Cursor, entry: log.Entry) {
  if entry.start >= start.offset { fail out_of_place(entry) }
}

fn out_of_place(entry: log.Entry) -> Damaged {
  Damaged { problem: "the log's record at byte {entry.start} is out of place" }
}

fn emit_whole<E>(
  store: spill.Store,
  gathered: Gathered,
  position: Position,
  emit: fn(Event) fails E,
) {
  emit(:begin(position, gathered.session))
  var reader = frames.Reader("the spill file", 0, store.size_of(gathered.changes))
  while reader.next((at, size) => store.read(gathered.changes, at, size)) is some(payload) {
    emit(:change(bytes.try_decode<Change>(payload) else panic("a gathered change reads back")))
  }

  emit(:commit(position))
}
