// A script's writer may be killed at any byte, and only the start of the script arrives.
import json
import server/scenarios { CommandResult, becomes_true, run_command, start_command, write_file }
import ./expected { snapshot }
import ./harness { lines, put, succeed, with_database }
import ./main

with scenarios

// Each of these subscribers has a name that starts another's, and position 1 starts position 12.
// No start of a `watch` below asks for the prefix that they have.
fn create(folder: Str) {
  commits = lines(put("a", "1")).repeat(12)
  expect run_command("{folder} init").exit_code == 0
  expect run_command("{folder} run", input: "subscribe a x\nsubscribe ab x\n{commits}").exit_code
    == 0
}

// Each one's name, position, need of a snapshot, prefixes and revision.
fn subscribers_in(folder: Str) -> List<(Text, Int, Bool, List<Text>, Int)> {
  status = json.parse(run_command("{folder} status").stdout)
  status.at("subscribers").items().map(it => {
    (
      copy it.at("name").text(),
      it.at("position").int(),
      it.at("needs_snapshot").bool(),
      it.at("prefixes").items().map(prefix => "{prefix.text()}"),
      it.at("revision").int(),
    )
  })
}

const whole_script: List<Text> = [
  "watch ab ab c",
  "ack ab 12 1",
  "ack a 12",
  "rewind a 10",
  "w: begin",
  "subscribe new ab",
  "w: put a 23",
  "# ack a 1",
  "w: commit",
  "feed ab",
  " unsubscribe ab ",
  "checkpoint",
  "status",
]

table Style | start: Str | line_break: Str | command: Str {
  piped     | ""         | "\n"            | "db run"
  saved     | ""         | "\n"            | "db run script"
  windows   | "\u{feff}" | "\r\n"          | "db run script"
}

test "wherever a script is cut, only its whole lines add, drop, move or change a subscriber" {
  set_time_limit(300s)
  style = each(Style.all)
  script = concat([style.start, whole_script.join(style.line_break), style.line_break])
  arrived = script[..each(0..=script.size)]
  whole_lines = arrived[..(arrived.find_last('\n') else -1) + 1]
  scenarios.run(main.main, autostart: false, () => {
    for folder in ["db", "whole", "ended"] { create(folder) }
    write_file("script", arrived)
    cut = run_command(style.command, input: arrived)
    expect run_command("whole run", input: whole_lines).exit_code == 0
    expect subscribers_in("db") == subscribers_in("whole")

    // With a line break, the last line would have changed a subscriber, or else it means the same.
    ended = run_command("ended run", input: concat([arrived, "\n"]))
    if subscribers_in("ended") != subscribers_in("whole") {
      number = arrived.count(byte => byte == '\n') + 1
      expect cut.exit_code == 2
      expect cut.stderr.starts_with("changefeed: line {number}: it needs a line break")
    } else {
      expect cut == ended
    }
  })
}

test "a line that arrives in pieces is waited for" {
  scenarios.run(main.main, autostart: false, () => {
    create("db")
    writer = start_command("db run")
    for piece in ["unsubscribe a", "b"] {
      writer.type_text(piece)
      expect writer.wait_for_exit(1s) is none and subscribers_in("db").size == 2
    }

    writer.type_text("\n")
    expect becomes_true(1s, () => subscribers_in("db") == [("a", 0, true, ["x"], 0)])
    writer.close_input()
    expect writer.wait_for_exit(1s) == 0
  })
}

test "a last line that was cut off drops no subscriber, and what was open is rolled back" {
  with_database(() => {
    script =
      "subscribe search\nsubscribe search2\nann: begin\nann: put jam 1.00\nunsubscribe search"
    write_file("script", script)
    expect run_command(each("db run", "db run script"), input: script) == CommandResult {
      exit_code: 2,
      stdout: lines([
        `{"type":"subscribed","name":"search","position":0}`,
        `{"type":"subscribed","name":"search2","position":0}`,
        `{"type":"rolled_back","session":"ann"}`,
      ]),
      stderr: "changefeed: line 5: it needs a line break, since it may have been cut short\n",
    }

    expect succeed("feed search") == snapshot(0, [])
  })
}
