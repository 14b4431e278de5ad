// The real main under kills, power cuts and a failing disk, and beside other copies of itself.
import tasks
import server/scenarios {
  check_all_or_nothing, check_concurrent, power_loss, run_command, write_file,
}
import ./main

with scenarios

const earlier_work = """
  w: begin
  w: put a 1
  w: commit
  checkpoint
  subscribe search
  slow: begin
  slow: put s 1
  w: begin
  w: put a 2
  w: commit
  slow: commit
  """

const one_commit = """
  ann: begin
  bo: begin
  ann: put a 3
  bo: put never 1
  ann: savepoint mark
  ann: put never_either 1
  ann: rollback to mark
  ann: delete s
  ann: commit
  """

// Starts at position 3, with a subscriber whose snapshot is at 1.
fn with_history(scene: fn()) {
  scenarios.run(main.main, autostart: false, files: [("script", one_commit)], () => {
    _ = succeed("init --segment-bytes 100")
    _ = succeed("run", earlier_work)
    scene()
  })
}

fn succeed(command: Str, input: Str = "") -> Text {
  ended = run_command("db {command}", input: input)
  expect ended.stderr == "" and ended.exit_code == 0
  ended.stdout
}

table Command | arguments: Str {
  run         | "db run script"
  checkpoint  | "db checkpoint"
  subscribe   | "db subscribe audit"
  ack         | "db ack search 2"
  unsubscribe | "db unsubscribe search"
  feed        | "db --spill-bytes 16 feed search"
  table       | "db table"
}

const reads: List<Text> = ["db table", "db feed search", "db feed audit"]

test "whatever fails, a command happens completely or not at all" {
  set_time_limit(300s)
  command = each(Command.run, :checkpoint, :subscribe, :ack, :unsubscribe)
  with_history(() => check_all_or_nothing(command.arguments, reads: reads))
}

test "whatever fails, a database is created or not" {
  scenarios.run(main.main, autostart: false, () => {
    check_all_or_nothing("db init", reads: ["db table"])
  })
}

test "two commands at once act as if one ran after the other" (first: Command, second: Command) {
  set_time_limit(300s)
  with_history(() => check_concurrent(first.arguments, second.arguments, reads: reads))
}
