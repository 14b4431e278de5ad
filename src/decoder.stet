// Untangles the log. It gathers each open transaction's changes, cuts them back at a rollback to a
// savepoint, and emits those that survive, and are wanted, when it reaches the commit.
import ./change_lists { ChangeList, Mark, reads_back }
import ./frames { Damaged, Offset }
import ./history { Committed, Draft, Logged, are_numbered, commits, draft_of, is_whole }
import ./log
import ./records { Change, Cursor, Position, TransactionId }
import ./selections { Selection }
import ./spill

pub type Event = begin(position: Position, session: Text) | change(Change) | commit(Position)

// An event as a proof keeps it, with no limit on its size.
pub spec type Emitted = begin(position: Position, session: Text) | change(Change) | commit(Position)

data Gathered { session: Text, changes: ChangeList, savepoints: List<Mark> = [] }

// After a failure it may no longer be sound, and mustn't be used again.
pub type Decoder {
  segments: log.Segments,
  pub readonly start: Cursor,
  pub readonly position: Position,  // of the last commit that it has read, or else the start's
  pub readonly offset: Offset,      // of the next record to read
  sent: Size = 0,                   // how many transactions it has emitted
  open: Map<TransactionId, Gathered> = Map(),
  store: spill.Store,
  pub readonly records: ProofOnly<List<Logged>> = proof_only([]),  // all that it has read
  pub readonly emitted: ProofOnly<List<Emitted>> = proof_only([]),
}

// What the records that it has read mean.
pub spec fn Decoder.feed(self) -> [Committed] { commits(@records, @start.offset) }

pub spec fn events_in(feed: [Committed], wanted: Selection) -> [Emitted] {
  feed.flat_map(it => whole(it, wanted))
}

// A transaction with just its wanted changes, or nothing if it has none.
spec fn whole(it: Committed, wanted: Selection) -> [Emitted] {
  changes = changes_of(it.changes, wanted)
  if changes.is_empty() { return [] }
  [Emitted.begin(it.position, it.session)] + changes + [Emitted.commit(it.position)]
}

spec fn changes_of(changes: [Change], wanted: Selection) -> [Emitted] {
  changes.filter(change => wanted.has(change.key)).map(change => Emitted.change(change))
}

// Since it was `earlier`, it has emitted the feed that it has read and nothing else: each
// transaction whole, and in order.
pub spec fn Decoder.has_emitted_feed(self, earlier: Decoder, wanted: Selection) -> Bool {
  earlier.feed().is_prefix_of(@feed())
    and @emitted == earlier.emitted + events_in(@feed()[earlier.feed().size..], wanted)
}

// It has gathered just what the open transactions have kept, and its feed has no gap. By
// `history.earlier_log_changes_nothing`, reading from the log's first byte would give that feed
// too.
pub spec fn Decoder.is_sound(self) -> Bool {
  (every id: TransactionId { is_gathered(@open.get(id), draft_of(@records, id)) })
    and is_whole(@records, @start.offset)
    and are_numbered(@feed(), @start.position)
    and @position == @start.position + @feed().size
}

spec fn is_gathered(found: Gathered?, open: Draft?) -> Bool {
  gathered = found else return open is none
  open is some(draft)
    and gathered.session == draft.session
    and gathered.changes.items == draft.changes
    and gathered.savepoints.size == draft.marks.size
    and every depth in 0..draft.marks.size {
      gathered.savepoints[depth].count == draft.marks[depth]
        and gathered.changes.has_mark(gathered.savepoints[depth])
        and every lower in 0..depth { draft.marks[lower] <= draft.marks[depth] }
    }
}

// Will emit the transactions that commit after `start`. Some of those began before it, so reading
// starts at its `restart`.
pub fn Decoder.new(
  segments: log.Segments,
  start: Cursor,
  spill_bytes: spill.BlockBytes,
) -> Decoder {
  claim result.is_sound() and result.emitted.is_empty() and result.records.is_empty()
  claim result.start == start and result.offset == start.restart

  Decoder {
    segments,
    start,
    position: start.position,
    offset: start.restart,
    store: spill.Store(segments.folder, spill_bytes),
  }
}

// Emits the transactions up to `target`, whose commit has to lie before the offset `end`, or stops
// after `limit` of them. It reads no record after that commit, and returns how many it emitted.
pub fn Decoder.advance<E>(
  edit self,
  target: Position,
  end: Offset,
  wanted: Selection,
  limit: Size?,
  emit: fn(Event) fails E,
) -> Size {
  proved require @is_sound()
  claim if succeeds { old @position <= @position <= max(old @position, target) }
  claim if succeeds { @position >= target or result == limit }
  claim if succeeds and limit is some(most) { result <= most }
  claim if succeeds { @is_sound() and @start == old @start }
  claim if succeeds and reads_back() { @has_emitted_feed(old self, wanted) }

  // It takes the log's records one by one, with none left out.
  claim before Decoder.apply(decoder, entry, _) {
    last log.Reader.next returned some(found) and found == entry and entry.start == decoder.offset
  }

  var reader = log.Reader(@segments, @offset, end)
  sent_before = @sent
  while @position < target and @sent - sent_before != limit {
    invariant @is_sound() and @start == old @start and reader.at() == @offset

    // Between records, no transaction is half emitted.
    invariant if reads_back() { @has_emitted_feed(old self, wanted) }

    entry = reader.next() else fail Damaged { problem: "the log ends before commit {target}" }
    @apply(entry, wanted, emit)
    @offset = entry.end
  }

  @sent - sent_before
}

// Reads the records from the last commit to `end`, with the checks that a later commit's reader
// would make. A commit among them is damage.
pub fn Decoder.check_rest(edit self, end: Offset) {
  proved require @is_sound()
  claim if succeeds { @offset >= end and @start == old @start }

  var reader = log.Reader(@segments, @offset, end)
  wanted = Selection.all()
  while reader.next() is some(entry) {
    if entry.record is :commit(_, _, _) { check_is_past(@start, entry) }
    @apply(entry, wanted, _ => {})
    @offset = entry.end
  }
}

fn Decoder.apply<E>(edit self, entry: log.Entry, wanted: Selection, emit: fn(Event) fails E) {
  proved require @is_sound()
  claim old @position <= @position <= old @position + 1
  claim old @sent <= @sent <= old @sent + 1
  claim @records == old @records + [Logged { at: entry.start, record: entry.record }]
  claim if succeeds { @is_sound() }
  claim if succeeds and reads_back() { @has_emitted_feed(old self, wanted) }

  @records = proof_only(@records + [Logged { at: entry.start, record: entry.record }])
  match entry.record {
    :begin(session) => @open[entry.start] = Gathered { session, changes: ChangeList() }
    :change(id, change) => {
      edit gathered = @open.get(id) else return check_is_unneeded(@start, id, entry)
      gathered.changes.add(edit @store, change)
    }
    :savepoint(id, depth) => {
      edit gathered = @open.get(id) else return check_is_unneeded(@start, id, entry)
      if depth > gathered.savepoints.size { fail out_of_place(entry) }
      gathered.savepoints.truncate(depth)
      gathered.savepoints.push(gathered.changes.mark())
    }
    :rollback_to(id, depth) => {
      edit gathered = @open.get(id) else return check_is_unneeded(@start, id, entry)
      mark = gathered.savepoints.get(depth) else fail out_of_place(entry)
      gathered.changes.cut_to(edit @store, mark)
      gathered.savepoints.truncate(depth + 1)
    }
    :abort(id) => {
      gathered = @open.swap_remove(id) else return check_is_unneeded(@start, id, entry)
      (take gathered.changes).discard(edit @store)
    }
    :abort_all => for _, gathered in take replace(edit @open, Map()) {
      (take gathered.changes).discard(edit @store)
    }
    :commit(id, position, _) => {
      gathered = @open.swap_remove(id) else return check_is_past(@start, entry)
      if entry.start >= @start.offset {
        if position != @position + 1 { fail out_of_place(entry) }
        if emit_whole(@store, gathered, position, wanted, edit @emitted, emit) { @sent += 1 }
        @position = position
      }

      (take gathered.changes).discard(edit @store)
    }
  }
}

// Checks a record of a transaction whose `begin` wasn't read. One that's older than the start's
// `restart` may go on after the start, so long as it never commits.
fn check_is_unneeded(start: Cursor, id: TransactionId, entry: log.Entry) {
  if id >= start.restart { check_is_past(start, entry) }
}

// Checks a record that can only lie before the start, such as the commit of a transaction whose
// `begin` wasn't read.
fn check_is_past(start: Cursor, entry: log.Entry) {
  if entry.start >= start.offset { fail out_of_place(entry) }
}

fn out_of_place(entry: log.Entry) -> Damaged {
  Damaged { problem: "the log's record at byte {entry.start} is out of place" }
}

// Returns whether the transaction had any wanted change.
fn emit_whole<E>(
  store: spill.Store,
  gathered: Gathered,
  position: Position,
  wanted: Selection,
  edit emitted: ProofOnly<List<Emitted>>,
  emit: fn(Event) fails E,
) -> Bool {
  spec changes = gathered.changes.items
  claim if succeeds and reads_back() {
    emitted
      == old emitted + whole(Committed { position, session: gathered.session, changes }, wanted)
  }

  var reader = gathered.changes.reader()
  first = first_wanted(store, gathered.changes, wanted, edit reader) else return false
  send(:begin(position, gathered.session), edit emitted, emit)
  spec begun = emitted
  send(:change(first), edit emitted, emit)
  loop {
    invariant if reads_back() {
      0 <= reader.tally.calls <= changes.size
        and not changes_of(changes[..reader.tally.calls], wanted).is_empty()
        and emitted == begun + changes_of(changes[..reader.tally.calls], wanted)
    }

    change = gathered.changes.next(store, edit reader) else break
    if wanted.has(change.key) { send(:change(change), edit emitted, emit) }
  }

  send(:commit(position), edit emitted, emit)
  true
}

fn first_wanted(
  store: spill.Store,
  list: ChangeList,
  wanted: Selection,
  edit reader: change_lists.Reader,
) -> Change? {
  proved require reader.tally.calls == 0
  claim if succeeds and reads_back() {
    if result is some(first) {
      0 <= reader.tally.calls <= list.items.size
        and changes_of(list.items[..reader.tally.calls], wanted) == [Emitted.change(first)]
    } else {
      changes_of(list.items, wanted).is_empty()
    }
  }

  loop {
    invariant if reads_back() {
      0 <= reader.tally.calls <= list.items.size
        and changes_of(list.items[..reader.tally.calls], wanted).is_empty()
    }

    change = try list.next(store, edit reader)
    if wanted.has(change.key) { return change }
  }
}

// Nothing else may call `emit`, or the claims would miss that event.
fn send<E>(event: Event, edit emitted: ProofOnly<List<Emitted>>, emit: fn(Event) fails E) {
  emitted = proof_only(emitted + [as_emitted(event)])
  emit(event)
}

spec fn as_emitted(event: Event) -> Emitted {
  match event {
    :begin(position, session) => :begin(position, session)
    :change(change) => :change(change)
    :commit(position) => :commit(position)
  }
}
