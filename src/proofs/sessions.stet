part of sessions

// What `writes` has for a key that the transaction `id` has changed.
spec fn last_write(id: TransactionId, changes: [Change], key: Text) -> Write? {
  change = try last_change(changes, key)
  Write { owner: id, value: change.after }
}

spec fn can_undo(id: TransactionId, undo: [Undo], changes: [Change]) -> Bool {
  undo.size == changes.size and every i in 0..undo.size {
    undo[i].key == changes[i].key
      and undo[i].previous == last_write(id, changes[..i], changes[i].key)
  }
}

// It has locked just the keys that it has changed, and each lock has its latest value.
spec fn has_locks(id: TransactionId, changes: [Change], writes: Map<Text, Write>) -> Bool {
  every key: Text {
    if last_write(id, changes, key) is some(write) {
      writes.get(key) == write
    } else {
      writes.get(key)?.owner != id
    }
  }
}

// No lock but those of the transaction `id` was taken, changed or let go.
spec fn keeps_others(id: TransactionId, was: Map<Text, Write>, now: Map<Text, Write>) -> Bool {
  every key: Text {
    now.get(key) == was.get(key)
      or ((was.get(key)?.owner else id) == id and (now.get(key)?.owner else id) == id)
  }
}

// Its "before" values are right for that table.
spec fn Transaction.has_right_befores(self, table: Rows) -> Bool {
  every key: Text { befores_match(@changes, key, table.get(key)) }
}

// The log may still have savepoints that were released.
spec fn Transaction.matches(self, draft: Draft) -> Bool {
  draft.changes == @changes
    and @savepoints.size <= draft.marks.size
    and every i in 0..@savepoints.size { @savepoints[i].changes == draft.marks[i] }
}

proof fn prefix_has_no_other_key(changes: [Change], size: Int, key: Text) {
  require 0 <= size <= changes.size
  claim if last_change(changes[..size], key) is not none { last_change(changes, key) is not none }
}

proof fn locks_have_owners(sessions: Sessions, session: Text, key: Text) {
  claim if sessions.open.get(session) is some(mine) {
    (sessions.writes.get(key) is some(write) and write.owner != mine.id)
      == any other, theirs in sessions.open {
        other != session and last_change(theirs.changes, key) is not none
      }
  }
}
