// All that the commands print: one JSON object on each line, whose "type" says what it is.
import io
import json { Json }
import ./catalog { Catalog, Revision }
import ./decoder { Event }
import ./frames { Offset }
import ./records { Change, Position }
import ./rows { Rows }
import ./selections { Prefixes, Selection }

pub type Message =
  | value(Value)
  | committed(Committed)
  | rolled_back(RolledBack)
  | refused(Refused)
  | snapshot_begin(At)
  | row(Row)
  | snapshot_end(At)
  | begin(Begin)
  | change(Changed)
  | commit(At)
  | progress(At)
  | watch_begin(WatchBegin)
  | drop(Dropped)
  | watch_end(WatchEnd)
  | subscribed(Subscribed)
  | watching(Watching)
  | rewound(Rewound)
  | status(Status)

pub Message is Json { tag = :member("type") }

pub data Value { session: Text, key: Text, value: Text? }
pub data Committed { session: Text, position: Position? }
pub data RolledBack { session: Text }
pub data Refused { line: Size, reason: Text }
pub data At { position: Position }
pub data Row { key: Text, value: Text }
pub data Begin { position: Position, session: Text }
pub data Changed { key: Text, before: Text?, after: Text? }
pub data WatchBegin { position: Position, revision: Revision, prefixes: Prefixes }
pub data Dropped { key: Text }
pub data WatchEnd { position: Position, revision: Revision }
pub data Subscribed { name: Text, position: Position }
pub data Watching { name: Text, position: Position, revision: Revision }
pub data Rewound { name: Text, position: Position }

pub data Status {
  position: Position,
  checkpoint: Position,
  log_start: Offset,
  log_end: Offset,
  open_since: Offset?,
  subscribers: List<SubscriberStatus>,
}

pub data SubscriberStatus {
  name: Text,
  position: Position,
  needs_snapshot: Bool,
  needs_log_from: Offset,
  prefixes: Prefixes,
  revision: Revision,
}

pub Status is Json { writes_null = true }
pub Changed is Json { writes_null = true }
pub Value is Json { writes_null = true }
pub Committed is Json { writes_null = true }

pub fn Message.of(event: Event) -> Message {
  match event {
    :begin(position, session) => :begin(Begin { position, session })
    :change(change) =>
      :change(Changed { key: change.key, before: change.before, after: change.after })
    :commit(position) => :commit(At { position })
  }
}

pub fn Message.line(self) -> Text { json.encode(self) + "\n" }

// What has to be printed, with every key and value in full. These share no code with what prints.
spec fn json_line(message: Message) -> [u8] { json.encode(message).bytes + ['\n'] }

pub spec fn event_line(event: Event) -> [u8] {
  json_line(match event {
    :begin(position, session) => :begin(Begin { position, session })
    :change(Change { key, before, after }) => :change(Changed { key, before, after })
    :commit(position) => :commit(At { position })
  })
}

spec fn snapshot_lines(table: Rows, keys: [Text], position: Position) -> [u8] {
  json_line(:snapshot_begin(At { position }))
    + keys.flat_map(key => json_line(:row(Row { key, value: table[key] })))
    + json_line(:snapshot_end(At { position }))
}

spec fn watch_lines(switched: Rows, keys: [Text], begin: WatchBegin, wanted: Selection) -> [u8] {
  json_line(:watch_begin(begin))
    + keys.flat_map(key => switch_line(switched, key, wanted))
    + json_line(:watch_end(WatchEnd { position: begin.position, revision: begin.revision }))
}

spec fn switch_line(switched: Rows, key: Text, wanted: Selection) -> [u8] {
  if wanted.has(key) {
    json_line(:row(Row { key, value: switched[key] }))
  } else {
    json_line(:drop(Dropped { key }))
  }
}

// Prints a table in the order of its keys.
pub fn print_snapshot(table: Rows, position: Position) {
  claim if succeeds {
    io.printed() == snapshot_lines(table, table.keys().sorted(), position)
  }

  print_rows(table, table.keys().sorted(), position)
}

fn print_rows(table: Rows, keys: [Text], position: Position) {
  claim if succeeds { io.printed() == snapshot_lines(table, keys, position) }

  io.with_stdout(print => {
    print(Message.snapshot_begin(At { position }).line())
    for key in keys { print(Message.row(Row { key, value: table[key] }).line()) }
    print(Message.snapshot_end(At { position }).line())
  })
}

// Prints the rows that a watch starts or stops following, in the order of their keys.
pub fn print_watch(switched: Rows, begin: WatchBegin) {
  claim if succeeds {
    any wanted: Selection {
      wanted.is_under(begin.prefixes)
        and io.printed() == watch_lines(switched, switched.keys().sorted(), begin, wanted)
    }
  }

  end = WatchEnd { position: begin.position, revision: begin.revision }
  io.with_stdout(print => print(Message.watch_begin(begin).line()))
  print_switched(switched, switched.keys().sorted(), Selection.under(begin.prefixes))
  io.with_stdout(print => print(Message.watch_end(end).line()))
}

fn print_switched(switched: Rows, keys: [Text], wanted: Selection) {
  claim if succeeds {
    io.printed() == keys.flat_map(key => switch_line(switched, key, wanted))
  }

  io.with_stdout(print => for key in keys { print(row_or_drop(switched, key, wanted)) })
}

fn row_or_drop(switched: Rows, key: Text, wanted: Selection) -> Text {
  claim result.bytes == switch_line(switched, key, wanted)

  if wanted.has(key) { return Message.row(Row { key, value: switched[key] }).line() }
  Message.drop(Dropped { key }).line()
}

pub fn print_progress(position: Position) {
  claim if succeeds { io.printed() == json_line(:progress(At { position })) }

  io.write_stdout(Message.progress(At { position }).line())
}

pub fn print_status(current: Catalog) {
  head = current.head
  status = Status {
    position: head.position,
    checkpoint: current.checkpoint.position,
    log_start: current.freed,
    log_end: head.offset,
    open_since: head.open_since(),
    subscribers: current.subscribers
      .map((name, subscriber) => SubscriberStatus {
        name,
        position: subscriber.cursor.position,
        needs_snapshot: subscriber.snapshot_base is not none,
        needs_log_from: subscriber.needs_log_from(),
        prefixes: subscriber.prefixes_at(subscriber.last_revision()),
        revision: subscriber.revision,
      })
      .sorted_by(subscriber => subscriber.name[..]),
  }

  io.write_stdout(Message.status(status).line())
}
