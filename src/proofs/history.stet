part of history

proof fn savepoint_is_kept(log: [Logged], since: [Logged], id: TransactionId, depth: Size) {
  require draft_of(log, id) is some(draft)
    and draft.marks.size == depth + 1
    and draft.marks[depth] == draft.changes.size
  require every logged in since { keeps_savepoint(logged, id, depth) }
  claim draft_of(log, id) is some(was)
    and draft_of(log + since, id) is some(now)
    and now.session == was.session
    and was.changes.is_prefix_of(now.changes)
    and was.marks.is_prefix_of(now.marks)
    and every i in depth..now.marks.size { now.marks[i] >= was.changes.size }
}

proof fn drafts_are_logged(log: [Logged], id: TransactionId) {
  claim if draft_of(log, id) is some(draft) {
    every change in draft.changes { is_logged(log, id, change) }
  }

  if log.size > 0 { drafts_are_logged(log[..log.size - 1], id) }
}

proof fn nothing_commits_before(log: [Logged], from: Offset) {
  require every logged in log { logged.at < from }
  claim commits(log, from).is_empty()
}

proof fn draft_starts_at_its_begin(earlier: [Logged], log: [Logged], id: TransactionId) {
  claim if draft_of(log, id) is not none or every logged in earlier { logged.at != id } {
    draft_of(earlier + log, id) == draft_of(log, id)
  }

  if log.size > 0 {
    draft_starts_at_its_begin(earlier, log[..log.size - 1], id)
  } else {
    draft_has_a_begin(earlier, id)
  }
}

pub proof fn draft_has_a_begin(log: [Logged], id: TransactionId) {
  claim if draft_of(log, id) is not none {
    any logged in log { logged.at == id }
  }
}

proof fn draft_is_kept(freed: [Logged], kept: [Logged], later: [Logged], id: TransactionId) {
  require every logged in freed { draft_of(freed + kept, logged.at) is none }
  claim draft_of(kept + later, id) == draft_of(freed + kept + later, id)

  if later.size > 0 {
    draft_is_kept(freed, kept, later[..later.size - 1], id)
  } else {
    draft_starts_at_its_begin(freed, kept, id)
  }
}

proof fn feed_splits(earlier: [Logged], later: [Logged], cut: Offset) {
  require every logged in earlier { logged.at < cut }
  require every logged in later { logged.at >= cut }
  claim commits(earlier, 0) + commits(earlier + later, cut) == commits(earlier + later, 0)
}

pub proof fn changes_join(first: [Change], second: [Change], key: Text, was: Text?) {
  spec middle = value_after(first, key, was)
  claim value_after(first + second, key, was) == value_after(second, key, middle)
  claim befores_match(first + second, key, was)
    == (befores_match(first, key, was) and befores_match(second, key, middle))

  if second.size > 0 { changes_join(first, second[..second.size - 1], key, was) }
}
