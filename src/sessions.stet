// Runs the sessions' steps against the table, and says what to log for each. A write locks its key
// until it is committed or rolled back, so its "before" is still true when it commits.
import sorted
import ./frames { Offset }
import ./history {
  Committed, Draft, Logged, are_numbered, befores_match, changes_in, commits, draft_of,
  is_oldest_open, is_whole, last_change, value_after,
}
import ./records { Change, Position, Record, TransactionId }
import ./rows { Rows }

part proofs/sessions

pub type Step =
  | begin
  | get(key: Text)
  | put(key: Text, value: Text)
  | delete(key: Text)
  | savepoint(name: Text)
  | rollback_to(name: Text)
  | release(name: Text)
  | commit
  | rollback

pub table Refusal    | message: Str {
  not_begun          | "no transaction is open"
  already_begun      | "a transaction is already open"
  locked             | "another open transaction has written that key"
  no_such_savepoint  | "there's no such savepoint"
  awaiting_rollback  | "an earlier step was refused, so only a rollback can follow"
  commit_rolled_back | "an earlier step was refused, so the transaction was rolled back"
}

pub type Reply =
  | value(key: Text, value: Text?)
  | committed(position: Position?)  // none if nothing was changed
  | rolled_back
  | refused(Refusal)

pub data Outcome { record: Record? = none, reply: Reply? = none }

// A key's latest uncommitted value.
data Write { owner: TransactionId, value: Text? }
data Undo { key: Text, previous: Write? }
data Savepoint { name: Text, changes: Size }

type Transaction {
  id: TransactionId,
  undo: List<Undo> = [],  // one for each surviving change
  savepoints: List<Savepoint> = [],
  has_failed: Bool = false,
  changes: ProofOnly<List<Change>> = proof_only([]),  // those that survive
}
  claim can_undo(@id, @undo, @changes)

pub type Sessions {
  pub readonly rows: Rows,  // the committed table
  pub readonly position: Position,
  writes: Map<Text, Write> = Map(),
  open: Map<Text, Transaction> = Map(),
  by_age: sorted.SortedMap<TransactionId, ()> = sorted.SortedMap.new(),
  pub readonly first_rows: ProofOnly<Rows>,
  pub readonly first_position: ProofOnly<Position>,
  pub readonly log: ProofOnly<List<Logged>> = proof_only([]),  // what `run` has returned since
}
  // The table is the first one plus the log's feed, in which every "before" is right.
  claim every key: Text {
    @rows.get(key) == value_after(changes_in(commits(@log, 0)), key, @first_rows.get(key))
  }
  claim every key: Text {
    befores_match(changes_in(commits(@log, 0)), key, @first_rows.get(key))
  }

  // That feed has every position since the first, in order.
  claim are_numbered(commits(@log, 0), @first_position) and is_whole(@log, 0)
  claim @position == @first_position + commits(@log, 0).size
  // The transactions that are open here are just those that the log has open.
  claim every session, transaction in @open {
    draft_of(@log, transaction.id) is some(draft)
      and draft.session == session
      and transaction.matches(draft)
  }
  claim every _, transaction in @open { has_locks(transaction.id, transaction.changes, @writes) }
  claim every _, transaction in @open { transaction.has_right_befores(@rows) }
  claim every id: TransactionId {
    if draft_of(@log, id) is some(draft) {
      @open.get(draft.session) is some(transaction) and transaction.id == id
    }
  }
  claim every _, write in @writes { draft_of(@log, write.owner) is not none }
  claim @by_age.is_valid()
  claim every id: TransactionId { @by_age.has(id) == (draft_of(@log, id) is not none) }

pub fn Sessions.new(take table: Rows, position: Position) -> Sessions {
  claim result.log.is_empty() and result.first_position == position
  claim identical(result.first_rows, table)

  Sessions {
    first_rows: proof_only(table),
    first_position: proof_only(position),
    rows: table,
    position,
  }
}

pub fn Sessions.oldest_open(self) -> TransactionId? {
  claim is_oldest_open(@log, result)

  @by_age.first()?.key
}

// The sessions that have a transaction open, oldest first.
pub fn Sessions.unfinished(self) -> List<Text> {
  @open.entry_list().sorted_by(entry => entry.value.id).map(entry => copy entry.key)
}

// Runs one step. Its record, if it has one, has to be logged at the offset `at`.
pub fn Sessions.run(edit self, session: Str, step: Step, at: Offset) -> Outcome {
  proved require every logged in @log { logged.at < at }
  claim @log == with_record(old @log, at, result.record)

  claim @feeds_what_is_reported(old self, session, step, result.reply)

  // A step is refused only for a reason, and otherwise does what it says, to its own session alone.
  claim (result.reply is some(:refused(_))) == (old self).has_to_refuse(session, step)
  claim if result.reply is some(:refused(_)) {
    is_spoiled((old @open).get(session), @open.get(session), step)
  } else {
    is_done((old @open).get(session), @open.get(session), step, old @rows, result.reply)
  }

  claim @changed_only(session, old self)

  // A commit says where a feed that resumes after it has to start reading.
  claim if result.record is some(:commit(_, _, oldest)) { is_oldest_open(@log, oldest) }

  // Only a commit changes the table, and it takes the next position.
  claim if result.record is some(:commit(_, position, _)) {
    step is :commit and position == old @position + 1 and @position == position
  } else {
    identical(@rows, old @rows) and @position == old @position
  }

  @try_step(session, step, at) catch refusal {
    // Otherwise a later commit would publish the transaction without this step.
    if edit @open.get(session) is some(transaction) { transaction.has_failed = true }
    Outcome { reply: :refused(refusal) }
  }
}

// The feed gets a transaction just when its commit is reported, with all that survives of it.
spec fn Sessions.feeds_what_is_reported(
  self,
  was: Sessions,
  session: Text,
  step: Step,
  reply: Reply?,
) -> Bool {
  if reply is some(:committed(some(position))) {
    step is :commit
      and was.open.get(session) is some(ended)
      and commits(@log, 0)
        == commits(was.log, 0) + [Committed { position, session, changes: ended.changes }]
  } else {
    commits(@log, 0) == commits(was.log, 0)
  }
}

spec fn Sessions.changed_only(self, session: Text, was: Sessions) -> Bool {
  every other: Text {
    other == session or identical(@open.get(other), was.open.get(other))
  }
}

spec fn Sessions.has_to_refuse(self, session: Str, step: Step) -> Bool {
  transaction = @open.get(session) else return step is not :begin
  match step {
    :begin => true
    :rollback => false
    :rollback_to(name) => transaction.latest(name) is none
    _ if transaction.has_failed => true
    :release(name) => transaction.latest(name) is none
    :put(key, _) | :delete(key) => any other, theirs in @open {
      other != session and last_change(theirs.changes, key) is not none
    }
    :get(_) | :savepoint(_) | :commit => false
  }
}

spec fn Transaction.latest(self, name: Text) -> Int? {
  @savepoints.find_last_where(savepoint => savepoint.name == name)
}

// A refused commit ends the transaction. After any other refusal, it's as it was but can't commit.
spec fn is_spoiled(was: Transaction?, now: Transaction?, step: Step) -> Bool {
  if was is some(open) and step is not :commit {
    now is some(kept) and kept.has_failed and kept.holds(open.changes, open.savepoints)
  } else {
    now is none
  }
}

spec fn is_done(
  before: Transaction?,
  after: Transaction?,
  step: Step,
  table: Rows,
  reply: Reply?,
) -> Bool {
  was = before else return after is some(begun) and not begun.has_failed and begun.holds([], [])
  now = after else return match step {
    :commit => reply is some(:committed(position)) and (position is none) == was.changes.is_empty()
    else => step is :rollback and reply == :rolled_back
  }

  not now.has_failed and match step {
    :get(key) => now.holds(was.changes, was.savepoints)
      and reply == :value(key, value_after(was.changes, key, table.get(key)))
    :put(key, value) => now.holds(with_write(was.changes, key, value, table), was.savepoints)
    :delete(key) => now.holds(with_write(was.changes, key, none, table), was.savepoints)
    :savepoint(name) =>
      now.holds(was.changes, was.savepoints + [Savepoint { name, changes: was.undo.size }])
    :rollback_to(name) => was.latest(name) is some(depth)
      and now.holds(
        was.changes.first_items(was.savepoints[depth].changes),
        was.savepoints[..depth + 1],
      )
    :release(name) =>
      was.latest(name) is some(depth) and now.holds(was.changes, was.savepoints[..depth])
    :begin | :commit | :rollback => false
  }
}

spec fn Transaction.holds(self, changes: [Change], savepoints: [Savepoint]) -> Bool {
  @changes == changes and @savepoints == savepoints
}

spec fn with_write(changes: [Change], key: Text, after: Text?, table: Rows) -> [Change] {
  before = value_after(changes, key, table.get(key))
  if before is none and after is none { changes } else { changes + [Change { key, before, after }] }
}

pub spec fn with_record(log: [Logged], at: Offset, record: Record?) -> [Logged] {
  if record is some(added) { log + [Logged { at, record: added }] } else { log }
}

fn Sessions.try_step(edit self, session: Str, step: Step, at: Offset) -> Outcome {
  proved require every logged in @log { logged.at < at }

  claim if fails {
    identical(self, old self) and not (step is :commit and @open.has(session))
  }

  claim (fails or result.reply is some(:refused(_))) == (old self).has_to_refuse(session, step)
  claim if succeeds {
    @log == with_record(old @log, at, result.record) and @changed_only(session, old self)
  }

  claim if succeeds {
    @feeds_what_is_reported(old self, session, step, result.reply)
  }

  claim if succeeds {
    if result.reply is some(:refused(_)) {
      step is :commit and not @open.has(session)
    } else {
      is_done((old @open).get(session), @open.get(session), step, old @rows, result.reply)
    }
  }

  claim if succeeds {
    if result.record is some(:commit(_, position, oldest)) {
      step is :commit
        and position == old @position + 1
        and @position == position
        and is_oldest_open(@log, oldest)
    } else {
      identical(@rows, old @rows) and @position == old @position
    }
  }

  proof if step is :put(key, _) | :delete(key) { locks_have_owners(self, session, key) }
  if step is :begin and not @open.has(session) { return @begin(session, at) }

  edit transaction = @open.get(session) else fail Refusal.not_begun
  outcome = match step {
    :rollback => return @abort(session, at, :rolled_back)
    :rollback_to(name) => transaction.rollback_to(name, edit @writes)
    :commit if transaction.has_failed => return @abort(session, at, :refused(:commit_rolled_back))
    _ if transaction.has_failed => fail Refusal.awaiting_rollback
    :begin => fail Refusal.already_begun
    :commit if transaction.undo.is_empty() => return @abort(session, at, :committed(none))
    :commit => return @commit(session, at)
    :get(key) => Outcome { reply: :value(key, transaction.read(key, @writes, @rows)) }
    :put(key, value) => transaction.write(key, value, edit @writes, @rows)
    :delete(key) => transaction.write(key, none, edit @writes, @rows)
    :savepoint(name) => transaction.add_savepoint(name)
    :release(name) => {
      // Nothing is logged, since the next savepoint's depth tells the decoder.
      transaction.savepoints.truncate(transaction.depth_of(name))
      Outcome {}
    }
  }

  @log = proof_only(with_record(@log, at, outcome.record))
  outcome
}

fn Sessions.begin(edit self, session: Str, at: Offset) -> Outcome {
  proved require not @open.has(session) and every logged in @log { logged.at < at }

  proof history.draft_has_a_begin(@log, at)
  @open[session] = Transaction { id: at }
  _ = @by_age.put(at, ())
  @log = proof_only(with_record(@log, at, :begin(session)))
  Outcome { record: :begin(session) }
}

fn Sessions.commit(edit self, session: Str, at: Offset) -> Outcome {
  claim (old @open).get(session) is some(ended)
    and result.record is some(:commit(id, position, oldest))
    and id == ended.id
    and position == @position
    and is_oldest_open(@log, oldest)
  claim result.reply == :committed(@position) and @position == old @position + 1
  claim @log == with_record(old @log, at, result.record)
  claim @feeds_what_is_reported(old self, session, :commit, result.reply)
  claim not @open.has(session) and @changed_only(session, old self)

  transaction = close(edit @open, edit @by_age, session)
  transaction.write_through(edit @writes, edit @rows)
  @position += 1
  record = Record.commit(transaction.id, @position, @by_age.first()?.key)
  spec fed = changes_in(commits(@log, 0))
  @log = proof_only(with_record(@log, at, record))
  prove changes_in(commits(@log, 0)) == fed + transaction.changes
  prove every key: Text {
    @rows.get(key) == value_after(fed + transaction.changes, key, @first_rows.get(key))
      and befores_match(fed + transaction.changes, key, @first_rows.get(key))
  } by {
    history.changes_join(fed, transaction.changes, key, @first_rows.get(key))
  }

  Outcome { record, reply: :committed(@position) }
}

fn Sessions.abort(edit self, session: Str, at: Offset, take reply: Reply) -> Outcome {
  claim result.record is some(:abort(_)) and result.reply == reply
  claim @log == with_record(old @log, at, result.record)
    and commits(@log, 0) == commits(old @log, 0)
  claim identical(@rows, old @rows) and @position == old @position
  claim not @open.has(session) and @changed_only(session, old self)

  var transaction = close(edit @open, edit @by_age, session)
  transaction.undo_to(0, edit @writes)
  @log = proof_only(with_record(@log, at, :abort(transaction.id)))
  Outcome { record: :abort(transaction.id), reply }
}

fn close(
  edit open: Map<Text, Transaction>,
  edit by_age: sorted.SortedMap<TransactionId, ()>,
  session: Str,
) -> Transaction {
  transaction = open.swap_remove(session) else panic("only an open transaction is closed")
  _ = by_age.remove(transaction.id)
  transaction
}

fn Transaction.write_through(self, edit writes: Map<Text, Write>, edit committed: Rows) {
  proved require has_locks(@id, @changes, writes)
  claim every key: Text {
    committed.get(key) == value_after(@changes, key, (old committed).get(key))
  }

  claim has_locks(@id, [], writes) and keeps_others(@id, old writes, writes)

  for done, undo in @undo {
    invariant every key: Text {
      if last_change(@changes[..done], key) is none {
        writes.get(key) == (old writes).get(key) and committed.get(key) == (old committed).get(key)
      } else {
        not writes.has(key)
          and last_change(@changes, key) is some(change)
          and committed.get(key) == change.after
      }
    }

    proof prefix_has_no_other_key(@changes, done + 1, undo.key)

    // A key that was changed twice is gone from `writes` the second time.
    if writes.swap_remove(undo.key) is some(write) {
      rows.set(edit committed, undo.key, write.value)
    }
  }
}

fn Transaction.read(self, key: Str, writes: Map<Text, Write>, committed: Rows) -> Text? {
  if writes.get(key) is some(write) and write.owner == @id {
    write.value
  } else {
    committed.get(key)
  }
}

fn Transaction.write(
  edit self,
  key: Str,
  take after: Text?,
  edit writes: Map<Text, Write>,
  committed: Rows,
) -> Outcome {
  proved require has_locks(@id, @changes, writes) and @has_right_befores(committed)
  claim has_locks(@id, @changes, writes) and @has_right_befores(committed)
  claim keeps_others(@id, old writes, writes)

  if writes.get(key) is some(write) and write.owner != @id { fail Refusal.locked }

  before = @read(key, writes, committed)
  if before is none and after is none { return Outcome {} }

  @changes = proof_only(@changes + [Change { key, before, after }])
  @undo.push(Undo { key, previous: writes.put(key, Write { owner: @id, value: after }) })
  Outcome { record: :change(@id, Change { key, before, after }) }
}

fn Transaction.add_savepoint(edit self, name: Str) -> Outcome {
  depth = @savepoints.size
  @savepoints.push(Savepoint { name, changes: @undo.size })
  Outcome { record: :savepoint(@id, depth) }
}

// If a name was used twice, it means the later savepoint.
fn Transaction.depth_of(self, name: Str) -> Size {
  @savepoints.find_last_where(savepoint => savepoint.name == name)
    else fail Refusal.no_such_savepoint
}

// The savepoint stays, and those made after it go.
fn Transaction.rollback_to(edit self, name: Str, edit writes: Map<Text, Write>) -> Outcome {
  proved require has_locks(@id, @changes, writes)

  depth = @depth_of(name)
  @undo_to(@savepoints[depth].changes, edit writes)
  @savepoints.truncate(depth + 1)
  @has_failed = false
  Outcome { record: :rollback_to(@id, depth) }
}

fn Transaction.undo_to(edit self, kept: Size, edit writes: Map<Text, Write>) {
  proved require has_locks(@id, @changes, writes)
  claim @changes == (old @changes)[..min(kept, old @changes.size)]
  claim has_locks(@id, @changes, writes) and keeps_others(@id, old writes, writes)
  claim every table: Rows {
    if (old self).has_right_befores(table) { @has_right_befores(table) }
  }

  while @undo.size > kept and @undo.pop() is some(undo) {
    invariant can_undo(@id, @undo, @changes)
    invariant @changes.is_prefix_of(old @changes) and @changes.size >= min(kept, old @changes.size)
    invariant has_locks(@id, @changes, writes) and keeps_others(@id, old writes, writes)

    @changes = proof_only(@changes[..@changes.size - 1])
    if undo.previous is some(write) {
      writes[undo.key] = write
    } else {
      _ = writes.swap_remove(undo.key)
    }
  }
}
