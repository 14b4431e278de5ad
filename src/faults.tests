// The real main under kills, power cuts and a failing disk, and beside other copies of itself.
import json
import tasks
import server/scenarios {
  check_all_or_nothing, check_concurrent, power_loss, run_command, write_file,
}
import ./harness { lines, put, succeed, with_database }
import ./main

with scenarios

const earlier_work = """
  w: begin
  w: put a 1
  w: commit
  checkpoint
  subscribe search
  slow: begin
  slow: put s 1
  w: begin
  w: put a 2
  w: commit
  slow: commit
  """

const one_commit = """
  ann: begin
  bo: begin
  ann: put a 3
  bo: put never 1
  ann: savepoint mark
  ann: put never_either 1
  ann: rollback to mark
  ann: delete s
  ann: commit
  """

// Starts at position 3, with a subscriber whose snapshot is at 1.
fn with_history(scene: fn()) {
  with_database(segment_bytes: 100, () => {
    write_file("script", one_commit)
    _ = succeed("run", earlier_work)
    scene()
  })
}

table Command | arguments: Str {
  run         | "db run script"
  checkpoint  | "db checkpoint"
  subscribe   | "db subscribe audit"
  watch       | "db watch search s"
  ack         | "db ack search 2"
  unsubscribe | "db unsubscribe search"
  feed        | "db --spill-bytes 16 feed search"
  table       | "db table"
}

const reads: List<Text> = ["db table", "db feed search", "db feed audit"]

test "whatever fails, a command happens completely or not at all" {
  set_time_limit(300s)
  command = each(Command.run, :checkpoint, :subscribe, :watch, :ack, :unsubscribe)
  with_history(() => check_all_or_nothing(command.arguments, reads: reads))
}

// The subscriber has two watches waiting at position 3, and only the first holds its checkpoint.
fn with_watches(scene: fn()) {
  with_history(() => {
    _ = succeed("run", "ack search 3\nwatch search a\ncheckpoint\nwatch search s\n")
    scene()
  })
}

test "whatever fails, a watch is acknowledged and freed, or else is repeated unchanged" {
  set_time_limit(300s)
  command = each("db ack search 3 1", "db ack search 3 2", "db run script")
  with_watches(() => check_all_or_nothing(command, reads: reads))
}

test "a watch and any other command at once act as if one ran after the other" {
  set_time_limit(300s)
  other =
    each("db run script", "db checkpoint", "db watch search", "db ack search 3 1", "db feed search")
  (first, second) = each(("db watch search a", other), (other, "db watch search a"))
  with_watches(() => check_concurrent(first, second, reads: reads))
}

// The subscriber has every commit. A checkpoint would free the log of the last two.
fn with_kept_log(scene: fn()) {
  with_history(() => {
    _ = succeed("run", lines(put("big", "1".repeat(500))))
    _ = succeed("run", lines(put("a", "5") + put("a", "6")))
    _ = succeed("run", "ack search 6\nrewind search 4\nack search 6\n")
    scene()
  })
}

test "whatever fails, a rewind happens completely or not at all" {
  set_time_limit(300s)
  with_kept_log(() => check_all_or_nothing("db rewind search {each(4, 5)}", reads: reads))
}

test "a rewind and any other command at once act as if one ran after the other" {
  set_time_limit(300s)
  other = each(
    "db run script",
    "db checkpoint",
    "db watch search s",
    "db ack search 5",
    "db rewind search 5",
    "db unsubscribe search",
    "db feed search",
  )
  (first, second) = each(("db rewind search 4", other), (other, "db rewind search 4"))
  with_kept_log(() => check_concurrent(first, second, reads: reads))
}

test "whatever fails, a rewind that was reported lasts, and keeps its log from the others" {
  set_time_limit(300s)
  with_kept_log(() => {
    _ = succeed("run", "subscribe audit\nrewind search 4\n")
    expected = succeed("feed search")
    _ = succeed("ack search 6")
    (rewind, _, _) = simulate(
      () => tasks.all(
        () => run_command("db rewind search 4"),
        () => run_command("db unsubscribe audit"),
        () => run_command("db checkpoint"),
      )
    )

    power_loss()
    fed = succeed("feed search")
    if rewind.stdout.contains("rewound") { expect fed == expected }
    if rewind.exit_code == 1 { expect fed == "" }
    expect fed == expected or fed == ""
  })
}

test "whatever fails, a database is created or not" {
  scenarios.run(main.main, autostart: false, () => {
    check_all_or_nothing("db init", reads: ["db table"])
  })
}

test "of two commands that create one database, only one succeeds" {
  scenarios.run(main.main, autostart: false, () => {
    check_concurrent("db init", "db init --segment-bytes 64")
  })
}

test "two commands at once act as if one ran after the other" (first: Command, second: Command) {
  set_time_limit(300s)
  with_history(() => check_concurrent(first.arguments, second.arguments, reads: reads))
}

test "a checkpoint doesn't free the files from which the table is being read" {
  with_history(() => {
    _ = succeed("unsubscribe search")  // Its snapshot would hold those files anyway.
    _ = succeed("checkpoint")
    _ = succeed("run", lines(put("b", "1")))
    check_concurrent("db table", "db checkpoint", reads: ["db table"])
  })
}

// Some races need two commands to be halfway through, which `check_concurrent` never tries.
test "commands that overlap in any order all succeed" {
  set_time_limit(300s)
  with_history(() => {
    _ = succeed("subscribe audit")
    alone = succeed("feed search")
    (fed, _, _) = simulate(
      only: [],
      () => tasks.all(
        () => succeed("--spill-bytes 16 feed search --limit 2"),
        () => succeed("ack audit 3"),
        () => succeed("checkpoint"),
      ),
    )

    expect fed == alone
  })
}

// A subscriber's own copy of the table. It applies a snapshot, a transaction or a watch only once
// it has seen its last line, and skips what it has already.
data Replica { table: Map<Text, Text> = Map(), position: Int? = none, revision: Int = 0 }

fn Replica.read(edit self, printed: Str) {
  var draft = copy @table
  for line in printed.lines().filter(line => line.ends_with("}")) {
    message = json.parse(line)
    match message.at("type").text() {
      "snapshot_begin" => draft.clear()
      "row" => draft[message.at("key").text()] = message.at("value").text()
      "snapshot_end" => if @position is none {
        self = Replica { table: draft, position: message.at("position").int() }
      }
      "begin" | "watch_begin" => draft = copy @table
      "drop" => _ = draft.swap_remove(message.at("key").text())
      "watch_end" => {
        (position, revision) = (message.at("position").int(), message.at("revision").int())
        expect revision <= @revision + 1
        if revision > @revision { self = Replica { table: draft, position, revision } }
      }
      "progress" => @position = message.at("position").int()
      "change" => {
        key = message.at("key").text()
        _ = draft.swap_remove(key)
        if message.at("after").opt_text() is some(value) { draft[key] = value }
      }
      else => {
        position = message.at("position").int()
        held = @position else panic("the snapshot comes first")

        // Only a subscriber who has chosen its keys has transactions left out.
        expect position <= held + 1 or @revision > 0
        if position > held { self = Replica { ..self, table: draft, position } }
      }
    }
  }
}

fn Replica.catch_up(edit self, name: Str) {
  @read(run_command("db --spill-bytes 16 feed {name}").stdout)
  if @position is some(position) { _ = run_command("db ack {name} {position} {@revision}") }
}

fn replica_of_table() -> Replica {
  var replica = Replica {}
  replica.read(succeed("table"))
  replica
}

test "whatever fails, nothing that was reported or seen is lost, and replicas end up exact" {
  set_time_limit(300s)
  with_history(() => {
    (reported, search, audit) = simulate(
      () => tasks.all(
        () => run_command("db run", input: "{one_commit}\ncheckpoint\n").stdout,
        () => {
          var replica = Replica {}
          for _ in 0..2 { replica.catch_up("search") }
          replica
        },
        () => {
          var replica = Replica {}
          _ = run_command("db subscribe audit")
          replica.catch_up("audit")
          replica
        },
      )
    )

    // Bytes that only seemed to be saved would show once they are built on and the power fails.
    _ = succeed("run", lines(put("later", "1")))
    power_loss()
    truth = replica_of_table()
    has_commit = truth.position == 5
    expect has_commit or not reported.contains("committed")
    expect truth.table == Map.of_pairs(
      if has_commit {
        [("a", "3"), ("later", "1")]
      } else {
        [("a", "2"), ("s", "1"), ("later", "1")]
      }
    )

    _ = run_command("db subscribe audit")
    for (name, seen) in [("search", search), ("audit", audit)] {
      var replica = copy seen
      replica.read(succeed("feed {name}"))
      expect replica == truth
    }
  })
}

test "whatever fails, no watch that was reported or seen is lost, and the replica ends up exact" {
  set_time_limit(300s)
  with_history(() => {
    _ = succeed("watch search s")
    (_, reported, seen) = simulate(
      () => tasks.all(
        () => run_command("db run", input: "{one_commit}\ncheckpoint\n").stdout,
        () => run_command("db watch search a").stdout,
        () => {
          var replica = Replica {}
          for _ in 0..2 { replica.catch_up("search") }
          replica
        },
      )
    )

    _ = succeed("run", "w: begin\nw: put a2 1\nw: put s2 1\nw: commit\ncheckpoint\n")
    power_loss()
    var replica = copy seen, truth = replica_of_table()
    replica.read(succeed("feed search"))
    has_watch = succeed("status").contains(`"prefixes":["a"]`)
    expect has_watch or not reported.contains("watching")

    truth.table.retain((key, _) => key.starts_with(if has_watch { "a" } else { "s" }))
    expect replica == Replica { ..truth, revision: if has_watch { 2 } else { 1 } }
  })
}
