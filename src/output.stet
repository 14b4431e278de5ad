// All that the commands print: one JSON object on each line, whose "type" says what it is.
import io
import json { Json }
import ./catalog { Catalog }
import ./decoder { Event }
import ./frames { Offset }
import ./records { Position }
import ./rows { Rows }

pub type Message =
  | value(Value)
  | committed(Committed)
  | rolled_back(RolledBack)
  | refused(Refused)
  | snapshot_begin(At)
  | row(Row)
  | snapshot_end(At)
  | begin(Begin)
  | change(Changed)
  | commit(At)
  | subscribed(Subscribed)
  | status(Status)

pub Message is Json { tag = :member("type") }

pub data Value { session: Text, key: Text, value: Text? }
pub data Committed { session: Text, position: Position? }
pub data RolledBack { session: Text }
pub data Refused { line: Size, reason: Text }
pub data At { position: Position }
pub data Row { key: Text, value: Text }
pub data Begin { position: Position, session: Text }
pub data Changed { key: Text, before: Text?, after: Text? }
pub data Subscribed { name: Text, position: Position }

pub data Status {
  position: Position,
  checkpoint: Position,
  log_start: Offset,
  log_end: Offset,
  open_since: Offset?,
  subscribers: List<SubscriberStatus>,
}

pub data SubscriberStatus {
  name: Text,
  position: Position,
  needs_snapshot: Bool,
  needs_log_from: Offset,
}

pub Status is Json { writes_null = true }
pub Changed is Json { writes_null = true }
pub Value is Json { writes_null = true }
pub Committed is Json { writes_null = true }

pub fn Message.of(event: Event) -> Message {
  match event {
    :begin(position, session) => :begin(Begin { position, session })
    :change(change) =>
      :change(Changed { key: change.key, before: change.before, after: change.after })
    :commit(position) => :commit(At { position })
  }
}

pub fn Message.line(self) -> Text { json.encode(self) + "\n" }

// Prints a table in the order of its keys.
pub fn print_snapshot(table: Rows, position: Position) {
  io.with_stdout(print => {
    print(Message.snapshot_begin(At { position }).line())
    for key in table.keys().sorted() { print(Message.row(Row { key, value: table[key] }).line()) }
    print(Message.snapshot_end(At { position }).line())
  })
}

pub fn print_status(current: Catalog) {
  head = current.head
  status = Status {
    position: head.position,
    checkpoint: current.checkpoint.position,
    log_start: current.freed,
    log_end: head.offset,
    open_since: if head.restart < head.offset { head.restart } else { none },
    subscribers: current.subscribers
      .map((name, subscriber) => SubscriberStatus {
        name,
        position: subscriber.cursor.position,
        needs_snapshot: subscriber.snapshot_base is not none,
        needs_log_from: subscriber.needs_log_from(),
      })
      .sorted_by(subscriber => subscriber.name[..]),
  }

  io.write_stdout(Message.status(status).line())
}
