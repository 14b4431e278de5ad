// Searches the log for the place where a feed resumes after a position.
import ./catalog { Catalog, SubscriberRefusal }
import ./database { Database }
import ./frames { Damaged, Offset }
import ./log
import ./records { Cursor, Position }

// Finds where a feed resumes after `position`, by reading on from `from`.
pub fn find_ahead(store: Database, current: Catalog, from: Cursor, position: Position) -> Cursor {
  proved require from.position <= position <= current.head.position
  claim if succeeds { result.position == position }

  // It's a place that the catalog has, or else the one that the writer logged with that commit,
  // without any log that `from` could already do without.
  claim if succeeds {
    result == current.head or result == from or any log.Reader.next(_) returned some(entry) {
      entry.record is :commit(_, committed, oldest_open)
        and committed == position
        and result.offset == entry.end
        and result.restart == max(oldest_open else entry.end, from.restart)
    }
  }

  if position == current.head.position { return current.head }
  if position == from.position { return from }

  var reader = log.Reader(store.segments(current), from.offset, current.head.offset)
  while reader.next() is some(entry) {
    if entry.record is :commit(_, committed, oldest_open) and committed == position {
      return Cursor.at(position, entry.end, oldest_open).not_before(from.restart)
    }
  }

  fail Damaged { problem: "the log has no commit {position}" }
}

// Finds where a feed resumes after `position`, if the log still has the whole of each transaction
// that committed between there and `from`. The log can only be read forward.
pub fn find_behind(store: Database, current: Catalog, from: Cursor, position: Position) -> Cursor {
  proved require position <= from.position and current.freed <= from.restart
  claim if succeeds {
    result.position == position and current.freed <= result.restart
  }

  claim if position == from.position { succeeds and result == from }

  // Each commit that it goes back over was read, and the feed will start before its `begin`.
  claim if succeeds { has_read_commits(position, from.position, result.restart) }

  if position == from.position { return from }

  // If the commit at `position` isn't read, it lies before the start.
  start = current.search_start(position)
  var found = Cursor.at(position, start, none), reached = position
  var reader = log.Reader(store.segments(current), start, from.offset)
  loop {
    invariant reached >= position and has_read_commits(position, reached, found.restart)

    entry = reader.next() else break
    :commit(id, committed, oldest_open) = entry.record else continue
    if committed == position and reached == position {
      found = Cursor.at(position, entry.end, oldest_open).not_before(start)
    }

    if committed <= position { continue }
    if committed != reached + 1 or id < found.restart { fail SubscriberRefusal.log_is_gone }
    reached = committed
  }

  if reached != from.position { fail SubscriberRefusal.log_is_gone }
  found
}

spec fn has_read_commits(after: Position, through: Position, begun_from: Offset) -> Bool {
  every position in after + 1..=through {
    any log.Reader.next(_) returned some(entry) {
      entry.record is :commit(id, committed, _) and committed == position and id >= begun_from
    }
  }
}
