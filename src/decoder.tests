import system { FakeDisk }
import ./model { Model, Turn, long_story }
import ./records { Record }
import ./sessions { Sessions }

with Fs, Disk, FileInfo, FileControl = FakeDisk.new()

fn segments() -> log.Segments { log.Segments { folder: ".", size: 4096 } }

fn events_of(model: Model, after: Position) -> List<Event> {
  var events = List<Event>()
  for position in after + 1..=model.history.size {
    committed = model.history[position - 1]
    events.push(:begin(position, committed.session))
    for change in committed.changes { events.push(:change(change)) }
    events.push(:commit(position))
  }

  events
}

test "from any point in the log, the feed is the model's later commits" (
  turns: List<Turn>,
  seed: u64,
  luck: u8,
) {
  set_time_limit(120s)
  var writer = log.Writer.open(segments(), 0), sessions = Sessions(Map(), 0), model = Model()
  var cursors: List<Cursor> = [Cursor {}]
  for turn in turns + long_story(seed) {
    for step in model.steps_for(turn) {
      _ = model.run(turn.who.name, step)
      if sessions.run(turn.who.name, step, writer.end()).record is some(record) {
        writer.add(record)
        cursors.push(Cursor.at(sessions.position, writer.end(), sessions.oldest_open()))
      }
    }
  }

  writer.sync()
  for start in cursors {
    // One commit at a time, as a follower would ask.
    var decoder = Decoder(segments(), start, 8 + Int(luck)), events = List<Event>()
    for target in start.position..=sessions.position {
      _ = decoder.advance(target, writer.end(), Selection.all(), none, event => events.push(event))
    }

    expect events == events_of(model, start.position)
  }
}

fn insert(key: Str) -> Change { Change { key, before: none, after: "1" } }

// Decodes a log that has just one commit, and returns the keys that it changed.
fn keys_in(written: [Record], spill_bytes: spill.BlockBytes = 1 << 16) -> List<Text> {
  var writer = log.Writer.open(segments(), 0)
  for record in written { writer.add(record) }
  writer.sync()

  var decoder = Decoder(segments(), Cursor {}, spill_bytes), keys = List<Text>()
  _ = decoder.advance(1, writer.end(), Selection.all(), none, event => {
    if event is :change(change) { keys.push(change.key) }
  })

  keys
}

test "a rollback cuts into what was spilled, and a released savepoint is forgotten" {
  written: [Record] = [
    :begin("ann"),
    :change(0, insert("a")),
    :savepoint(0, 0),
    :change(0, insert("b")),
    :savepoint(0, 0),  // The first one was released.
    :change(0, insert("c")),
    :savepoint(0, 1),
    :change(0, insert("d")),
    :rollback_to(0, 0),
    :change(0, insert("e")),
    :rollback_to(0, 0),
    :change(0, insert("f")),
    :commit(0, 1, none),
  ]
  expect keys_in(written, each(1..60)) == ["a", "b", "f"]
}

test "a log that makes no sense is refused" {
  expect keys_in([:begin("ann"), :change(0, insert("a"))]) fails Damaged { .. }
  expect keys_in([:begin("ann"), :commit(0, 2, none)]) fails Damaged { .. }
  expect keys_in([:begin("ann"), :change(7, insert("a")), :commit(0, 1, none)]) fails Damaged { .. }
  expect keys_in([:begin("ann"), :rollback_to(0, 0), :commit(0, 1, none)]) fails Damaged { .. }
  expect keys_in([:begin("ann"), :savepoint(0, 1), :commit(0, 1, none)]) fails Damaged { .. }
}

test "a transaction from before the restart is passed over, unless it commits" {
  var writer = log.Writer.open(segments(), 0)
  writer.add(:begin("slow"))
  start = Cursor.at(0, writer.end(), none)
  ending: Record = each(Record.abort(0), :commit(0, 1, start.offset))
  written: [Record] = [
    :begin("ann"),
    :savepoint(0, 0),
    :change(0, insert("never")),
    :change(start.offset, insert("a")),
    :rollback_to(0, 0),
    ending,
    :commit(start.offset, 1, none),
  ]
  for record in written { writer.add(record) }
  writer.sync()

  var decoder = Decoder(segments(), start, 1 << 16), events = List<Event>()
  if ending is :commit(_, _, _) {
    expect decoder.advance(1, writer.end(), Selection.all(), none, _ => {}) fails Damaged { .. }
  } else {
    _ = decoder.advance(1, writer.end(), Selection.all(), none, event => events.push(event))
    expect events == [:begin(1, "ann"), :change(insert("a")), :commit(1)]
  }
}
