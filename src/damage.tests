// The real main on a log that a bad disk has harmed between two commands.
import json
import server/scenarios { read_file_bytes, remove_file, run_command, write_file }
import ./log
import ./main

with scenarios

const segment_bytes = 64

fn with_database(scene: fn()) {
  scenarios.run(main.main, autostart: false, () => {
    _ = succeed("init --segment-bytes {segment_bytes}")
    scene()
  })
}

fn succeed(command: Str, input: Str = "") -> Text {
  ended = run_command("db {command}", input: input)
  expect ended.stderr == "" and ended.exit_code == 0
  ended.stdout
}

fn status(field: Str) -> Int { json.parse(succeed("status")).at(field).int() }

fn put(key: Str, value: Str) -> Text { "w: begin\nw: put {key} {value}\nw: commit\n" }

type Harm = change_byte | cut_short | remove

// Harms the segment that has that byte of the log.
fn damage(harm: Harm, at: Size) {
  name = "db/{log.segment_name(at / segment_bytes)}"
  var saved = read_file_bytes(name) else panic("the segment exists")
  match harm {
    :change_byte => saved[at % segment_bytes] ^= 1
    :cut_short => saved.truncate(at % segment_bytes)
    :remove => return remove_file(name)
  }

  write_file(name, saved)
}

test "a script runs again once a checkpoint has got past the loss of the log's end" {
  with_database(() => {
    _ = succeed("run", "{put("tea", "3.00")}checkpoint\nbo: begin\nbo: put a 1\nbo: rollback\n")
    damage(each(Harm.cut_short, :remove), status("log_end") - 1)
    _ = succeed("checkpoint")
    _ = succeed("run", put("tea", "3.20"))
    expect succeed("table").contains(`"key":"tea","value":"3.20"`)
  })
}
