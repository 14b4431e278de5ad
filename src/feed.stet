// What subscribers ask of the database. None of it needs the writer's lock, so it works while a
// script is running.
import io
import ./database { Database }
import ./output { Message }
import ./records { Position }

// Returns the position of the new subscriber's snapshot.
pub fn subscribe(store: Database, name: Str) -> Position {
  store.update(current => current.subscribe(name)).head.position
}

pub fn unsubscribe(store: Database, name: Str) {
  store.sweep(store.update(current => current.unsubscribe(name)))
}

// Prints what the subscriber hasn't acknowledged: its snapshot, and at most `limit` transactions.
// It takes no turn, since the subscriber's own place in the catalog holds all that it reads.
pub fn print(store: Database, name: Str, limit: Size?) {
  current = store.catalog()
  subscriber = current.subscriber(name)
  start = subscriber.cursor
  if subscriber.snapshot_base is some(base) {
    output.print_snapshot(store.table_at(current, base, start.position), start.position)
  }

  waiting = current.head.position - start.position
  target = start.position + min(waiting, limit else waiting)
  var decoder = store.decoder(current, start)
  io.with_stdout(write => {
    decoder.advance(target, current.head.offset, event => write(Message.of(event).line()))
  })
}
