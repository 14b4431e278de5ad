// What the tests that run the real main on a simulated machine share. Its database is in db.
import io
import json
import server/scenarios {
  HostProcess, becomes_true, main_host, power_loss, read_file_bytes, remove_file, run_command,
  start_command, write_file,
}
import ./main

// These segments hold only a few records each.
pub const small_segment_bytes = 64

// With these, a test's log is one file, and no checkpoint comes by itself.
pub const usual_segments: Int? = none

// Starts with an empty database.
pub fn with_database(segment_bytes: Int? = small_segment_bytes, scene: fn()) {
  scenarios.run(main.main, autostart: false, () => {
    option = if segment_bytes is some(size) { " --segment-bytes {size}" } else { "" }
    expect succeed("init{option}") == ""
    scene()
  })
}

// Runs a command that has to succeed, and returns what it printed.
pub fn succeed(command: Str, input: Str = "") -> Text {
  ended = run_command("db {command}", input: input)
  expect ended.stderr == "" and ended.exit_code == 0
  ended.stdout
}

pub fn status(field: Str) -> Int { json.parse(succeed("status")).at(field).int() }

pub fn lines(all: [Text]) -> Text { all.map(line => "{line}\n").join("") }

// The lines of a transaction that sets one key.
pub fn put(key: Str, value: Str) -> List<Text> { ["w: begin", "w: put {key} {value}", "w: commit"] }

// A value or a name that's only there to take room.
pub fn filler(size: Size) -> Text { "x".repeat(size) }

// A rewind has to be refused for that reason, and change nothing.
pub fn expect_no_rewind(operands: Str, reason: Str) {
  before = succeed("status")
  ended = run_command("db rewind {operands}")
  expect ended.exit_code == 1 and ended.stdout == "" and ended.stderr.contains(reason)
  expect succeed("status") == before
}

pub type Route = command_line | piped_script | script_file

// Makes a request that has to succeed, in one of the ways that a user can.
pub fn ask(route: Route, request: Str) {
  _ = match route {
    :command_line => succeed(request)
    :piped_script => succeed("run", "{request}\n")
    :script_file => {
      write_file("script", "{request}\n")
      succeed("run script")
    }
  }
}

// Gives a running script more lines, and waits until they are durable.
pub fn type_lines(writer: HostProcess, typed: [Text]) { expect survives_lines(writer, typed) }

// The same for a script that may end first, as on a full disk. It waits for the reply to a
// `status`, which logs nothing and needs no room.
pub fn survives_lines(writer: HostProcess, typed: [Text]) -> Bool {
  earlier = status_replies(writer)
  writer.type_text(lines(typed + ["status"]))
  expect becomes_true(
    1m,
    () => status_replies(writer) > earlier or writer.wait_for_exit(0s) is not none,
  )
  status_replies(writer) > earlier
}

fn status_replies(writer: HostProcess) -> Int { writer.stdout().count("log_end") }

pub type Crash = kill | cut_power

// Ends a running script in that way and starts another, without waiting for it to recover.
pub fn restart(edit writer: HostProcess, crash: Crash) {
  match crash {
    :kill => writer.signal(:kill)
    :cut_power => power_loss()
  }

  writer = start_command("db run")
}

// The names in db that start with that prefix.
pub fn files_named(prefix: Str) -> List<Text> {
  main_host().run_function(() => io.list_names("db").filter(name => name.starts_with(prefix)))
}

pub fn contents_of(path: Str) -> List<u8> { read_file_bytes(path) else panic("the file exists") }

pub data SavedFile { name: Text, contents: List<u8> }

pub fn copy_database() -> List<SavedFile> {
  files_named("").map(name => SavedFile { name, contents: contents_of("db/{name}") })
}

pub fn restore_database(backup: [SavedFile]) {
  for name in files_named("") { remove_file("db/{name}") }
  for file in backup { write_file("db/{file.name}", file.contents) }
}

pub fn set_room(bytes: Int) { main_host().edit_disk(disk => disk.free_bytes = bytes) }

pub fn add_room(bytes: Int) { main_host().edit_disk(disk => disk.free_bytes += bytes) }

// Other programs take all the room but that much.
pub fn leave_room(bytes: Int) {
  main_host().edit_disk(disk => disk.free_bytes = min(disk.free_bytes, bytes))
}
