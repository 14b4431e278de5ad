// Log and checkpoints are freed when nobody needs them, and not before.
import file_changes
import server/scenarios { main_host, start_command, write_file }
import ./expected { snapshot, transaction }
import ./harness { files_named, lines, put, status, succeed, type_lines, with_database }

with scenarios

test "the log is freed as it grows, without being asked" {
  with_database(() => {
    for round in 0..10 { _ = succeed("run", lines(put("a", "{round}"))) }
    expect status("log_end") > 5 * 64
    expect files_named("log-").size <= 2 and files_named("table-").size == 1
    expect succeed("table") == snapshot(10, [("a", "9")])
  })
}

test "an open transaction holds its log across checkpoints, and commits whole" {
  with_database(() => {
    writer = start_command("db run")
    type_lines(writer, put("a", "1".repeat(200)))
    began = status("log_end")
    type_lines(
      writer,
      ["slow: begin", "slow: put s 1"] + put("a", "2".repeat(200)) + ["checkpoint"],
    )
    expect status("checkpoint") == 2 and status("open_since") == began
    expect status("log_start") == began
    expect files_named("log-")[0] == "log-{(began / 64).zero_pad(12)}"

    type_lines(writer, ["slow: put t 1", "slow: commit"])
    writer.signal(:kill)
    expect succeed("table") == snapshot(3, [("a", "2".repeat(200)), ("s", "1"), ("t", "1")])
  })
}

test "a killed transaction holds its log only until the next writer" {
  with_database(() => {
    writer = start_command("db run")
    type_lines(writer, ["slow: begin", "slow: put s {"1".repeat(500)}"])
    writer.signal(:kill)
    expect status("log_start") == 0

    _ = succeed("checkpoint")
    expect status("log_start") == status("log_end") and files_named("log-").size <= 1
    expect succeed("table") == snapshot(0, [])
  })
}

test "a subscriber holds its checkpoint and its log until it is dropped" {
  with_database(() => {
    _ = succeed("run", lines(put("a", "0") + ["checkpoint", "subscribe search"]))
    for round in 1..5 {
      _ = succeed("run", lines(put("a", "{round}") + ["checkpoint"]))
    }

    expect files_named("table-") == ["table-000000000001", "table-000000000005"]
    expect succeed("feed search --limit 0") == snapshot(1, [("a", "0")])
    expect succeed("feed search").ends_with(transaction(5, "w", [("a", "3", "4")]))

    _ = succeed("unsubscribe search")
    expect files_named("table-") == ["table-000000000005"] and files_named("log-").size <= 1
  })
}

test "a subscriber who has every commit doesn't hold what is rolled back later" {
  with_database(() => {
    _ = succeed("run", lines(["subscribe search", "ack search 0"]))
    _ = succeed("run", lines(["w: begin", "w: put a {"1".repeat(500)}", "w: rollback"]))
    expect files_named("log-").size <= 1
    _ = succeed("run", lines(put("a", "2")))
    expect succeed("feed search") == transaction(1, "w", [("a", none, "2")])
  })
}

test "acknowledging part of a feed frees that part of the log" {
  with_database(() => {
    _ = succeed("run", lines(["subscribe search"] + put("a", "1".repeat(500))))
    middle = status("log_end")
    _ = succeed(
      "run",
      lines(["slow: begin", "slow: put s 1"] + put("b", "2") + ["slow: commit", "checkpoint"]),
    )
    _ = succeed("ack search {each(1, 2)}")
    expect status("log_start") == middle
    expect files_named("log-")[0] == "log-{(middle / 64).zero_pad(12)}"
  })
}

test "a sweep removes a temporary file that a kill left, and no file of the user's" {
  with_database(() => {
    theirs: [Str] = ["log-0", "log-000000000000.bak", "notes", "table-1"]
    for name in theirs { write_file("db/{name}", "mine") }
    leftover = main_host().run_function(() => file_changes.create_temp("db").0)
    _ = succeed("run", lines(put("a", "1".repeat(500)) + put("a", "2") + ["checkpoint"]))
    left = files_named("")
    expect not left.has(leftover) and not left.has("log-000000000000")
    expect theirs.all(name => left.has(name))
  })
}
