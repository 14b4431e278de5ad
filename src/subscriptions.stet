// The commands that add, move, change or drop a subscriber. None needs the writer's lock, so they
// work while a script is running.
import io
import ./catalog { Catalog, Revision, SubscriberRefusal }
import ./cursors
import ./database { Database }
import ./records { Position }
import ./reserve
import ./selections { Prefixes }

// Returns the position of the new subscriber's snapshot.
pub fn subscribe(store: Database, name: Str, prefixes: Prefixes) -> Position {
  saved = store.update(current => {
    current.subscribe(name, prefixes)
    reserve.fill_before_catalog_grows(store, current)
  })

  saved.head.position
}

// Returns the watch's position and its revision.
pub fn watch(store: Database, name: Str, prefixes: Prefixes) -> (Position, Revision) {
  saved = store.update(current => {
    current.watch(name, prefixes)
    reserve.fill_before_catalog_grows(store, current)
  })

  (saved.head.position, saved.subscriber(name).last_revision())
}

pub fn unsubscribe(store: Database, name: Str) {
  reserve.lend(store, :letting_go, () => {
    store.sweep(store.update(current => current.unsubscribe(name)))
  })
}

// Records durably that the subscriber has its snapshot, every transaction up to `position` and
// every watch up to `revision`.
pub fn acknowledge(store: Database, name: Str, position: Position, revision: Revision) {
  // It moves that subscriber alone, to the place that was found for just that position.
  claim before Catalog.acknowledge(_, moved, cursor, reached) {
    moved == name
      and cursor.position == position
      and reached == revision
      and last cursors.find_ahead returned found
      and found == cursor
  }

  reserve.lend(store, :letting_go, () => {
    saved = store.update(current => {
      subscriber = current.subscriber(name)
      if subscriber.ack_refusal(position, revision, current.head.position) is some(refusal) {
        fail refusal
      }

      cursor = cursors.find_ahead(store, current, subscriber.cursor, position)
      current.acknowledge(name, cursor, revision)
    })

    store.sweep(saved)
  })
}

// Records durably that the subscriber has only the transactions up to `position`.
pub fn rewind(store: Database, name: Str, position: Position) {
  // It moves that subscriber alone, to the place that was found for just that position.
  claim before Catalog.rewind(catalog, moved, cursor) {
    moved == name
      and cursor.position == position
      and last cursors.find_behind(_, _, from, _) returned found
      and found == cursor
      and catalog.subscribers.get(name)?.cursor == from
  }

  // It changes no file but the catalog, and not that unless it was accepted.
  claim never uses files except [files.read, io.lock, io.sync, Database.save]
  claim before Database.save(_, _) { Catalog.rewind returned _ }
  claim if fails SubscriberRefusal { Database.save never called }
  claim if succeeds { Database.save returned _ }

  _ = store.update(current => {
    subscriber = current.subscriber(name)
    if subscriber.rewind_refusal(position) is some(refusal) { fail refusal }
    cursor = cursors.find_behind(store, current, subscriber.cursor, position)
    current.rewind(name, cursor)
  })
}
