// What a log means, for claims alone. It follows one transaction at a time, and shares no code with
// the writer or the decoder, which are each proved against it.
import ./frames { Offset }
import ./records { Change, Position, Record, TransactionId }
import ./selections { covers }

part proofs/history

// A record, and the byte of the log at which it starts.
pub data Logged { at: Offset, record: Record }

// An open transaction's surviving changes, and how many of them it had at each savepoint.
pub spec data Draft { session: Text, changes: List<Change> = [], marks: List<Int> = [] }

pub spec data Committed { position: Position, session: Text, changes: List<Change> }

// What one more record does to the transaction `id`. None means that it isn't open.
pub spec fn draft_after(was: Draft?, id: TransactionId, next: Logged) -> Draft? {
  if next.record is :begin(session) and next.at == id { return Draft { session } }

  draft = try was
  match next.record {
    :change(owner, change) if owner == id => Draft { ..draft, changes: draft.changes + [change] }
    :savepoint(owner, depth) if owner == id and depth <= draft.marks.size => Draft {
      ..draft,
      marks: draft.marks[..depth] + [draft.changes.size],
    }
    :rollback_to(owner, depth) if owner == id and depth < draft.marks.size => Draft {
      ..draft,
      changes: draft.changes[..max(0, min(draft.marks[depth], draft.changes.size))],
      marks: draft.marks[..depth + 1],
    }
    :commit(owner, _, _) | :abort(owner) if owner == id => none
    :abort_all => none
    else => draft
  }
}

// The transaction `id`, if it's open at the end of `log`.
pub spec fn draft_of(log: [Logged], id: TransactionId) -> Draft? {
  last = try log.last()
  draft_after(draft_of(log[..log.size - 1], id), id, last)
}

// The feed: the transactions whose commits are at or after the byte `from`, in the log's order.
pub spec fn commits(log: [Logged], from: Offset) -> [Committed] {
  last = log.last() else return []
  earlier = log[..log.size - 1]
  if last.at >= from
      and last.record is :commit(id, position, _)
      and draft_of(earlier, id) is some(draft) {
    commits(earlier, from)
      + [Committed { position, session: draft.session, changes: draft.changes }]
  } else {
    commits(earlier, from)
  }
}

// Whether `log` has the `begin` of each transaction that commits at or after `from`.
pub spec fn is_whole(log: [Logged], from: Offset) -> Bool {
  last = log.last() else return true
  earlier = log[..log.size - 1]
  is_whole(earlier, from)
    and if last.at >= from and last.record is :commit(id, _, _) {
      draft_of(earlier, id) is not none
    }
}

// Whether they take the positions after `start`, one by one.
pub spec fn are_numbered(feed: [Committed], start: Position) -> Bool {
  every i in 0..feed.size { feed[i].position == start + i + 1 }
}

// Whether `oldest` is where the oldest transaction that's open at the end of `log` began.
pub spec fn is_oldest_open(log: [Logged], oldest: TransactionId?) -> Bool {
  (if oldest is some(id) { draft_of(log, id) is not none }) and every id: TransactionId {
    if draft_of(log, id) is not none { oldest is some(first) and first <= id }
  }
}

pub spec fn changes_in(feed: [Committed]) -> [Change] { feed.flat_map(it => it.changes) }

pub spec fn last_change(changes: [Change], key: Text) -> Change? {
  last = try changes.last()
  if last.key == key { last } else { last_change(changes[..changes.size - 1], key) }
}

// The key's value after those changes, for someone who held `was` before them.
pub spec fn value_after(changes: [Change], key: Text, was: Text?) -> Text? {
  if last_change(changes, key) is some(change) { change.after } else { was }
}

// Whether each of that key's changes has the value that they hold by then as its "before".
pub spec fn befores_match(changes: [Change], key: Text, was: Text?) -> Bool {
  claim if last_change(changes, key) is none { result }

  last = changes.last() else return true
  earlier = changes[..changes.size - 1]
  befores_match(earlier, key, was)
    and if last.key == key { last.before == value_after(earlier, key, was) }
}

// A rollback to a savepoint leaves no trace of what the transaction did since, however its records
// were mixed with others. It mustn't have ended, or gone back beneath that savepoint, meanwhile.
pub proof fn rollback_leaves_no_trace(
  log: [Logged],
  saved: Logged,
  since: [Logged],
  undone: Logged,
  id: TransactionId,
  depth: Size,
) {
  require saved.record == :savepoint(id, depth) and undone.record == :rollback_to(id, depth)
  require draft_of(log, id) is some(draft) and depth <= draft.marks.size
  require every logged in since { keeps_savepoint(logged, id, depth) }
  claim draft_of(log + [saved] + since + [undone], id) == draft_of(log + [saved], id)
  claim draft_of(log + [saved], id)?.changes == draft_of(log, id)?.changes

  savepoint_is_kept(log + [saved], since, id, depth)
}

spec fn keeps_savepoint(logged: Logged, id: TransactionId, depth: Size) -> Bool {
  match logged.record {
    :begin(_) => logged.at != id
    :change(_, _) => true
    :savepoint(owner, other) => owner != id or other > depth
    :rollback_to(owner, other) => owner != id or other >= depth
    :commit(owner, _, _) | :abort(owner) => owner != id
    :abort_all => false
  }
}

// A feed has no change but those that were logged by a transaction that then committed.
pub proof fn only_commits_are_fed(log: [Logged], from: Offset, fed: Committed) {
  require commits(log, from).has(fed)
  claim any id: TransactionId { is_committed_by(log, id, fed) }

  last = log.last() else return
  earlier = log[..log.size - 1]
  if commits(earlier, from).has(fed) {
    only_commits_are_fed(earlier, from, fed)
  } else if last.record is :commit(id, _, _) {
    drafts_are_logged(earlier, id)
  }
}

spec fn is_committed_by(log: [Logged], id: TransactionId, fed: Committed) -> Bool {
  (any logged in log {
    logged.record is :commit(owner, position, _) and owner == id and position == fed.position
  }) and every change in fed.changes { is_logged(log, id, change) }
}

spec fn is_logged(log: [Logged], id: TransactionId, change: Change) -> Bool {
  any logged in log { logged.record == :change(id, change) }
}

// The log before the oldest open transaction can go, and no later transaction changes.
pub proof fn freed_log_is_not_needed(
  freed: [Logged],
  kept: [Logged],
  later: [Logged],
  from: Offset,
) {
  require every logged in freed { draft_of(freed + kept, logged.at) is none }
  require every logged in freed + kept { logged.at < from }
  claim commits(kept + later, from) == commits(freed + kept + later, from)

  if later.is_empty() {
    nothing_commits_before(kept, from)
    return
  }

  rest = later[..later.size - 1]
  freed_log_is_not_needed(freed, kept, rest, from)
  if later[later.size - 1].record is :commit(id, _, _) { draft_is_kept(freed, kept, rest, id) }
}

// A reader who misses the start of the log, but no `begin` that it needs, gets the same feed. This
// also joins one writer's run to the runs before it.
pub proof fn earlier_log_changes_nothing(earlier: [Logged], log: [Logged], from: Offset) {
  require is_whole(log, from)
  claim commits(earlier + log, from) == commits(earlier, from) + commits(log, from)

  last = log.last() else return
  rest = log[..log.size - 1]
  earlier_log_changes_nothing(earlier, rest, from)
  if last.record is :commit(id, _, _) { draft_starts_at_its_begin(earlier, rest, id) }
}

// Wherever the log is cut, the table there plus the feed from there is the table at the end, and
// each "before" in that feed is the value that its subscriber holds.
pub proof fn snapshot_plus_feed_is_table(
  earlier: [Logged],
  later: [Logged],
  cut: Offset,
  key: Text,
  first: Text?,
) {
  require every logged in earlier { logged.at < cut }
  require every logged in later { logged.at >= cut }

  spec all = changes_in(commits(earlier + later, 0))
  spec snapshot = value_after(changes_in(commits(earlier, 0)), key, first)
  spec feed = changes_in(commits(earlier + later, cut))
  claim commits(earlier, 0) + commits(earlier + later, cut) == commits(earlier + later, 0)
  claim value_after(feed, key, snapshot) == value_after(all, key, first)
  claim if befores_match(all, key, first) { befores_match(feed, key, snapshot) }

  feed_splits(earlier, later, cut)
  changes_join(changes_in(commits(earlier, 0)), feed, key, first)
}

// One who is sent only the changes under its prefixes holds the table's value for each key that it
// follows, with each "before" right, and never gets a change to another key.
pub proof fn followed_changes_are_enough(
  changes: [Change],
  prefixes: [Text],
  key: Text,
  was: Text?,
) {
  spec fed = changes.filter(change => covers(prefixes, change.key))
  claim last_change(fed, key)
    == if covers(prefixes, key) { last_change(changes, key) } else { none }
  claim if covers(prefixes, key) { value_after(fed, key, was) == value_after(changes, key, was) }
  claim if befores_match(changes, key, was) { befores_match(fed, key, was) }

  if changes.size > 0 {
    followed_changes_are_enough(changes[..changes.size - 1], prefixes, key, was)
  }
}
