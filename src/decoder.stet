// Untangles the log. It gathers each open transaction's changes, cuts them back at a rollback to a
// savepoint, and emits those that survive when it reaches the commit.
import ./change_lists { ChangeList, Mark, reads_back }
import ./frames { Damaged, Offset }
import ./history { Committed, Draft, Logged, are_numbered, commits, draft_of, is_whole }
import ./log
import ./records { Change, Cursor, Position, TransactionId }
import ./spill

pub type Event = begin(position: Position, session: Text) | change(Change) | commit(Position)

// An event as a proof keeps it, with no limit on its size.
pub spec type Emitted = begin(position: Position, session: Text) | change(Change) | commit(Position)

data Gathered { session: Text, changes: ChangeList, savepoints: List<Mark> = [] }

// After a failure it may no longer be sound, and mustn't be used again.
pub type Decoder {
  segments: log.Segments,
  pub readonly start: Cursor,
  pub readonly position: Position,  // of the last transaction emitted, or else the start's
  pub readonly offset: Offset,      // of the next record to read
  open: Map<TransactionId, Gathered> = Map(),
  store: spill.Store,
  pub readonly records: ProofOnly<List<Logged>> = proof_only([]),  // all that it has read
  pub readonly emitted: ProofOnly<List<Emitted>> = proof_only([]),
}

// What the records that it has read mean.
pub spec fn Decoder.feed(self) -> [Committed] { commits(@records, @start.offset) }

pub spec fn events_in(feed: [Committed]) -> [Emitted] { feed.flat_map(it => whole(it)) }

spec fn whole(it: Committed) -> [Emitted] {
  [Emitted.begin(it.position, it.session)]
    + it.changes.map(change => Emitted.change(change))
    + [Emitted.commit(it.position)]
}

// It has emitted that feed and nothing else: each transaction whole, and in order.
pub spec fn Decoder.has_emitted_feed(self) -> Bool { @emitted == events_in(@feed()) }

// It has gathered just what the open transactions have kept, and its feed has no gap. By
// `history.earlier_log_changes_nothing`, reading from the log's first byte would give that feed
// too.
pub spec fn Decoder.is_sound(self) -> Bool {
  (every id: TransactionId { is_gathered(@open.get(id), draft_of(@records, id)) })
    and is_whole(@records, @start.offset)
    and are_numbered(@feed(), @start.position)
    and @position == @start.position + @feed().size
}

spec fn is_gathered(found: Gathered?, open: Draft?) -> Bool {
  gathered = found else return open is none
  open is some(draft)
    and gathered.session == draft.session
    and gathered.changes.items == draft.changes
    and gathered.savepoints.size == draft.marks.size
    and every depth in 0..draft.marks.size {
      gathered.savepoints[depth].count == draft.marks[depth]
        and gathered.changes.has_mark(gathered.savepoints[depth])
        and every lower in 0..depth { draft.marks[lower] <= draft.marks[depth] }
    }
}

// Will emit the transactions that commit after `start`. Some of those began before it, so reading
// starts at its `restart`.
pub fn Decoder.new(
  segments: log.Segments,
  start: Cursor,
  spill_bytes: spill.BlockBytes,
) -> Decoder {
  claim result.is_sound() and result.has_emitted_feed() and result.records.is_empty()
  claim result.start == start and result.offset == start.restart

  Decoder {
    segments,
    start,
    position: start.position,
    offset: start.restart,
    store: spill.Store(segments.folder, spill_bytes),
  }
}

// Emits the transactions up to `target`, whose commit has to lie before the offset `end`. It reads
// no record after that commit.
pub fn Decoder.advance<E>(edit self, target: Position, end: Offset, emit: fn(Event) fails E) {
  proved require @is_sound()
  claim if succeeds { @position == max(old @position, target) }
  claim if succeeds { @is_sound() and @start == old @start }
  claim if succeeds and (old self).has_emitted_feed() and reads_back() { @has_emitted_feed() }

  // It takes the log's records one by one, with none left out.
  claim before Decoder.apply(decoder, entry, _) {
    last log.Reader.next returned some(found) and found == entry and entry.start == decoder.offset
  }

  var reader = log.Reader(@segments, @offset, end)
  while @position < target {
    invariant @is_sound() and @start == old @start and reader.at() == @offset

    // Between records, no transaction is half emitted.
    invariant if (old self).has_emitted_feed() and reads_back() { @has_emitted_feed() }

    entry = reader.next() else fail Damaged { problem: "the log ends before commit {target}" }
    @apply(entry, emit)
    @offset = entry.end
  }
}

// Reads the records from the last commit to `end`, with the checks that a later commit's reader
// would make. A commit among them is damage.
pub fn Decoder.check_rest(edit self, end: Offset) {
  proved require @is_sound()
  claim if succeeds { @offset >= end and @start == old @start }

  var reader = log.Reader(@segments, @offset, end)
  while reader.next() is some(entry) {
    @apply(entry, _ => fail out_of_place(entry))
    @offset = entry.end
  }
}

fn Decoder.apply<E>(edit self, entry: log.Entry, emit: fn(Event) fails E) {
  proved require @is_sound()
  claim old @position <= @position <= old @position + 1
  claim @records == old @records + [Logged { at: entry.start, record: entry.record }]
  claim if succeeds { @is_sound() }
  claim if succeeds and (old self).has_emitted_feed() and reads_back() { @has_emitted_feed() }

  @records = proof_only(@records + [Logged { at: entry.start, record: entry.record }])
  match entry.record {
    :begin(session) => @open[entry.start] = Gathered { session, changes: ChangeList() }
    :change(id, change) => {
      edit gathered = @open.get(id) else return check_is_past(@start, entry)
      gathered.changes.add(edit @store, change)
    }
    :savepoint(id, depth) => {
      edit gathered = @open.get(id) else return check_is_past(@start, entry)
      if depth > gathered.savepoints.size { fail out_of_place(entry) }
      gathered.savepoints.truncate(depth)
      gathered.savepoints.push(gathered.changes.mark())
    }
    :rollback_to(id, depth) => {
      edit gathered = @open.get(id) else return check_is_past(@start, entry)
      mark = gathered.savepoints.get(depth) else fail out_of_place(entry)
      gathered.changes.cut_to(edit @store, mark)
      gathered.savepoints.truncate(depth + 1)
    }
    :abort(id) => {
      gathered = @open.swap_remove(id) else return check_is_past(@start, entry)
      (take gathered.changes).discard(edit @store)
    }
    :abort_all => for _, gathered in take replace(edit @open, Map()) {
      (take gathered.changes).discard(edit @store)
    }
    :commit(id, position, _) => {
      gathered = @open.swap_remove(id) else return check_is_past(@start, entry)
      if entry.start >= @start.offset {
        if position != @position + 1 { fail out_of_place(entry) }
        emit_whole(@store, gathered, position, edit @emitted, emit)
        @position = position
      }

      (take gathered.changes).discard(edit @store)
    }
  }
}

// Checks a record whose transaction's `begin` wasn't read. That transaction is older than the
// start's `restart`, so it has to have ended before the start.
fn check_is_past(start: Cursor, entry: log.Entry) {
  if entry.start >= start.offset { fail out_of_place(entry) }
}

fn out_of_place(entry: log.Entry) -> Damaged {
  Damaged { problem: "the log's record at byte {entry.start} is out of place" }
}

fn emit_whole<E>(
  store: spill.Store,
  gathered: Gathered,
  position: Position,
  edit emitted: ProofOnly<List<Emitted>>,
  emit: fn(Event) fails E,
) {
  spec changes = gathered.changes.items
  claim if succeeds and reads_back() {
    emitted == old emitted + whole(Committed { position, session: gathered.session, changes })
  }

  send(:begin(position, gathered.session), edit emitted, emit)
  spec begun = emitted
  var reader = gathered.changes.reader()
  loop {
    invariant if reads_back() {
      0 <= reader.tally.calls <= changes.size
        and emitted == begun + changes[..reader.tally.calls].map(change => Emitted.change(change))
    }

    change = gathered.changes.next(store, edit reader) else break
    send(:change(change), edit emitted, emit)
  }

  send(:commit(position), edit emitted, emit)
}

// Nothing else may call `emit`, or the claims would miss that event.
fn send<E>(event: Event, edit emitted: ProofOnly<List<Emitted>>, emit: fn(Event) fails E) {
  emitted = proof_only(emitted + [as_emitted(event)])
  emit(event)
}

spec fn as_emitted(event: Event) -> Emitted {
  match event {
    :begin(position, session) => :begin(position, session)
    :change(change) => :change(change)
    :commit(position) => :commit(position)
  }
}
