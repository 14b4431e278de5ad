// These tests run the real main on a simulated machine.
import io
import json
import server/scenarios {
  CommandResult, HostProcess, becomes_true, main_host, read_file_bytes, run_command, start_command,
  write_file,
}

with scenarios

// Starts with an empty database in db, whose segments hold only a few records each.
fn with_database(scene: fn()) {
  scenarios.run(main, autostart: false, () => {
    expect succeed("init --segment-bytes 64") == ""
    scene()
  })
}

// Runs a command on db that has to succeed, and returns what it printed.
fn succeed(command: Str, input: Str = "") -> Text {
  ended = run_command("db {command}", input: input)
  expect ended.stderr == "" and ended.exit_code == 0
  ended.stdout
}

fn lines(all: [Text]) -> Text { all.map(line => "{line}\n").join("") }

fn snapshot(position: Int, table: [(Str, Str)]) -> Text {
  var text = "\{\"type\":\"snapshot_begin\",\"position\":{position}}\n"
  for (key, value) in table {
    text.add("\{\"type\":\"row\",\"key\":\"{key}\",\"value\":\"{value}\"}\n")
  }

  text + "\{\"type\":\"snapshot_end\",\"position\":{position}}\n"
}

// Gives a running script more lines, and waits until they are durable.
fn type_lines(writer: HostProcess, typed: [Text]) {
  replies = writer.stdout().count("probe")
  writer.type_text(lines(typed) + lines(["probe: begin", "probe: rollback"]))
  expect becomes_true(1m, () => writer.stdout().count("probe") > replies)
}

test "sessions mix their steps, and only what they commit is kept" {
  with_database(() => {
    write_file("script", lines([
      "ann: begin",
      "bo: begin",
      "ann: put b \"two\" words",
      "bo: put a 1",
      "bo: get b",
      "bo: commit",
      "ann: get a",
      "cy: begin",
      "cy: commit",
      "ann: get b",
    ]))
    expect succeed("run script") == lines([
      `{"type":"value","session":"bo","key":"b","value":null}`,
      `{"type":"committed","session":"bo","position":1}`,
      `{"type":"value","session":"ann","key":"a","value":"1"}`,
      `{"type":"committed","session":"cy","position":null}`,
      `{"type":"value","session":"ann","key":"b","value":"\"two\" words"}`,
      `{"type":"rolled_back","session":"ann"}`,
    ])
    expect succeed("table") == snapshot(1, [("a", "1")])
  })
}

test "a kill rolls back what was open, and keeps what was reported" {
  with_database(() => {
    writer = start_command("db run")
    type_lines(writer, ["ann: begin", "ann: put a 1", "bo: begin", "bo: put c 2", "bo: commit"])
    expect succeed("table") == snapshot(1, [("c", "2")])
    writer.signal(:kill)
    _ = succeed("run", lines(["ann: begin", "ann: put b 3", "ann: commit"]))
    expect succeed("table") == snapshot(2, [("b", "3"), ("c", "2")])
  })
}

test "a refused line lets the script go on, and a malformed one stops it" {
  with_database(() => {
    expect run_command("db run", input: "ann: put a 1\nann: begin\nann: put a 2\nann: commit")
      == CommandResult {
        exit_code: 1,
        stdout: lines([
          `{"type":"refused","line":1,"reason":"no transaction is open"}`,
          `{"type":"committed","session":"ann","position":1}`,
        ]),
        stderr: "changefeed: refused 1 line\n",
      }

    stopped = run_command("db run", input: "ann: begin\nann: put a 3\nann: pu b 3\nann: commit\n")
    expect stopped.exit_code == 2 and stopped.stderr.starts_with("changefeed: line 3: expected")
    expect succeed("table") == snapshot(1, [("a", "2")])
  })
}

test "a wrong folder is refused" {
  with_database(() => {
    expect run_command("db init") == CommandResult {
      exit_code: 2,
      stderr: "changefeed: a new database needs an empty folder\n",
    }

    expect run_command("other {each("table", "run")}")
      == CommandResult { exit_code: 2, stderr: "changefeed: there's no database in that folder\n" }
    expect run_command("other init --segment-bytes 0").exit_code == 2
  })
}

test "a damaged file is reported, and no table is made up" {
  with_database(() => {
    _ = succeed("run", lines(["ann: begin", "ann: put a 1", "ann: commit"]))
    name = each("db/catalog", "db/log-000000000000")
    var saved = read_file_bytes(name) else panic("the file exists")
    saved[each(0, 3, 10, 20)] ^= 1
    write_file(name, saved)
    ended = run_command("db table")
    expect ended.exit_code == 3 and ended.stdout == "" and ended.stderr.contains("is damaged")
  })
}

fn files_named(prefix: Str) -> List<Text> {
  main_host().run_function(() => io.list_names("db").filter(name => name.starts_with(prefix)))
}

fn status(field: Str) -> Int { json.parse(succeed("status")).at(field).int() }

// A transaction that sets one key.
fn put(key: Str, value: Str) -> List<Text> { ["w: begin", "w: put {key} {value}", "w: commit"] }

test "the log is freed as it grows, without being asked" {
  with_database(() => {
    for round in 0..10 { _ = succeed("run", lines(put("a", "{round}"))) }
    expect status("log_end") > 5 * 64
    expect files_named("log-").size <= 2 and files_named("table-").size == 1
    expect succeed("table") == snapshot(10, [("a", "9")])
  })
}

test "an open transaction holds its log across checkpoints, and commits whole" {
  with_database(() => {
    writer = start_command("db run")
    type_lines(writer, put("a", "1".repeat(200)))
    began = status("log_end")
    type_lines(
      writer,
      ["slow: begin", "slow: put s 1"] + put("a", "2".repeat(200)) + ["checkpoint"],
    )
    expect status("checkpoint") == 2 and status("open_since") == began
    expect status("log_start") == began
    expect files_named("log-")[0] == "log-{(began / 64).zero_pad(12)}"

    type_lines(writer, ["slow: put t 1", "slow: commit"])
    writer.signal(:kill)
    expect succeed("table") == snapshot(3, [("a", "2".repeat(200)), ("s", "1"), ("t", "1")])
  })
}

test "a killed transaction holds its log only until the next writer" {
  with_database(() => {
    writer = start_command("db run")
    type_lines(writer, ["slow: begin", "slow: put s {"1".repeat(500)}"])
    writer.signal(:kill)
    expect status("log_start") == 0

    _ = succeed("checkpoint")
    expect status("log_start") == status("log_end") and files_named("log-").size <= 1
    expect succeed("table") == snapshot(0, [])
  })
}

// What a feed prints for a transaction. Each change is a key, its old value and its new one.
fn transaction(position: Int, session: Str, changes: [(Str, Str?, Str?)]) -> Text {
  var text = "\{\"type\":\"begin\",\"position\":{position},\"session\":\"{session}\"}\n"
  for (key, before, after) in changes {
    values = "\"before\":{quoted(before)},\"after\":{quoted(after)}"
    text.add("\{\"type\":\"change\",\"key\":\"{key}\",{values}}\n")
  }

  text + "\{\"type\":\"commit\",\"position\":{position}}\n"
}

fn quoted(value: Str?) -> Text {
  if value is some(text) { "\"{text}\"" } else { "null" }
}

test "a transaction that is open at the snapshot arrives whole in the feed" {
  with_database(() => {
    writer = start_command("db run")
    type_lines(writer, put("a", "1") + ["slow: begin", "slow: put s 1"] + put("b", "2"))
    expect succeed("subscribe search")
      == lines([`{"type":"subscribed","name":"search","position":2}`])

    type_lines(
      writer,
      put("a", "3") + [
        "slow: savepoint mark",
        "slow: put a never",
        "slow: rollback to mark",
        "slow: delete b",
        "slow: commit",
        "checkpoint",
      ],
    )
    start = snapshot(2, [("a", "1"), ("b", "2")]) + transaction(3, "w", [("a", "1", "3")])
    expect succeed("feed search --limit 1") == start
    expect succeed("--spill-bytes {each(5, 1000)} feed search")
      == start + transaction(4, "slow", [("s", none, "1"), ("b", "2", none)])
  })
}

test "a subscriber holds its checkpoint and its log until it is dropped" {
  with_database(() => {
    _ = succeed("run", lines(put("a", "0") + ["checkpoint", "subscribe search"]))
    for round in 1..5 {
      _ = succeed("run", lines(put("a", "{round}") + ["checkpoint"]))
    }

    expect files_named("table-") == ["table-000000000001", "table-000000000005"]
    expect succeed("feed search --limit 0") == snapshot(1, [("a", "0")])
    expect succeed("feed search").ends_with(transaction(5, "w", [("a", "3", "4")]))

    _ = succeed("unsubscribe search")
    expect files_named("table-") == ["table-000000000005"] and files_named("log-").size <= 1
  })
}

test "an unknown subscriber, or a name that's taken, is refused" {
  with_database(() => {
    expect run_command("db {each("feed", "unsubscribe")} nobody")
      == CommandResult { exit_code: 1, stderr: "changefeed: there's no such subscriber\n" }
    expect run_command("db run", input: "subscribe a\nsubscribe a\n") == CommandResult {
      exit_code: 1,
      stdout: lines([
        `{"type":"subscribed","name":"a","position":0}`,
        `{"type":"refused","line":2,"reason":"that subscriber already exists"}`,
      ]),
      stderr: "changefeed: refused 1 line\n",
    }
  })
}
