// The one writer: what it commits, what it rolls back, and how the next takes over.
import server/scenarios { start_command, write_file }
import ./expected { snapshot, transaction }
import ./harness { lines, put, succeed, type_lines, with_database }

with scenarios

test "sessions mix their steps, and only what they commit is kept" {
  with_database(() => {
    write_file("script", lines([
      "ann: begin",
      "bo: begin",
      "ann: put b \"two\" words",
      "bo: put a 1",
      "bo: get b",
      "bo: commit",
      "ann: get a",
      "cy: begin",
      "cy: commit",
      "ann: get b",
    ]))
    expect succeed("run script") == lines([
      `{"type":"value","session":"bo","key":"b","value":null}`,
      `{"type":"committed","session":"bo","position":1}`,
      `{"type":"value","session":"ann","key":"a","value":"1"}`,
      `{"type":"committed","session":"cy","position":null}`,
      `{"type":"value","session":"ann","key":"b","value":"\"two\" words"}`,
      `{"type":"rolled_back","session":"ann"}`,
    ])
    expect succeed("table") == snapshot(1, [("a", "1")])
  })
}

test "a kill rolls back what was open, and keeps what was reported" {
  with_database(() => {
    writer = start_command("db run")
    type_lines(writer, ["ann: begin", "ann: put a 1", "bo: begin", "bo: put c 2", "bo: commit"])
    expect succeed("table") == snapshot(1, [("c", "2")])
    writer.signal(:kill)
    _ = succeed("run", lines(["ann: begin", "ann: put b 3", "ann: commit"]))
    expect succeed("table") == snapshot(2, [("b", "3"), ("c", "2")])
  })
}

test "a second writer waits for the first, and carries on from its last commit" {
  with_database(() => {
    first = start_command("db run")
    type_lines(first, ["subscribe search", "slow: begin", "slow: put a 1"])
    write_file("script", lines(put("a", "2")))
    second = start_command("db run script")
    expect second.wait_for_exit(5s) is none and second.stdout() == ""

    type_lines(first, ["slow: commit"])
    first.close_input()
    expect second.wait_for_exit(5s) == 0
    expect succeed("feed search")
      == snapshot(0, [])
        + transaction(1, "slow", [("a", none, "1")])
        + transaction(2, "w", [("a", "1", "2")])
  })
}
