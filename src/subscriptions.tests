// Subscribing and acknowledging. Prefixes and watches are in choices.tests, and rewinds in
// rewinds.tests.
import server/scenarios { CommandResult, power_loss, run_command }
import ./expected { snapshot, transaction }
import ./harness { copy_database, lines, put, restore_database, status, succeed, with_database }

with scenarios

test "an unknown subscriber, or a name that's taken, is refused" {
  with_database(() => {
    expect run_command("db {each("feed", "watch", "unsubscribe")} nobody")
      == CommandResult { exit_code: 1, stderr: "changefeed: there's no such subscriber\n" }
    expect run_command("db run", input: "subscribe a\nsubscribe a\n") == CommandResult {
      exit_code: 1,
      stdout: lines([
        `{"type":"subscribed","name":"a","position":0}`,
        `{"type":"refused","line":2,"reason":"that subscriber already exists"}`,
      ]),
      stderr: "changefeed: refused 1 line\n",
    }
  })
}

test "a feed resumes after its acknowledged position, with a transaction that began before it" {
  with_database(() => {
    _ = succeed("run", lines(put("a", "0".repeat(100)) + ["subscribe search"]))
    began = status("log_end")
    _ = succeed(
      "run",
      lines(["slow: begin", "slow: put s 1"] + put("b", "1") + ["slow: commit", "checkpoint"]),
    )
    expect succeed("ack search 2") == ""
    power_loss()
    expect status("log_start") == began
    expect succeed("feed search") == transaction(3, "slow", [("s", none, "1")])

    _ = succeed("ack search 2")  // It can be repeated.
    expect run_command("db ack search 1").stderr.contains("already past")
    expect run_command("db ack search 4").stderr.contains("no transaction has committed")
    _ = succeed("ack search 3")
    expect succeed("feed search") == "" and status("log_start") == status("log_end")
  })
}

test "a subscriber who starts anew after the database is restored gets just its rows" {
  with_database(() => {
    _ = succeed("run", lines(["subscribe s"] + put("a", "1") + ["ack s 1"]))
    backup = copy_database()
    _ = succeed("run", lines(put("lost", "1") + ["ack s 2"]))
    restore_database(backup)
    _ = succeed("run", lines(put("b", "1") + put("c", "1")))

    // The old position is believed, which is why README.md rules it out.
    if each(false, true) { _ = succeed("ack s 2 0") }
    _ = succeed("run", "unsubscribe s\nsubscribe s\n")
    expect succeed("feed s") == snapshot(3, [("a", "1"), ("b", "1"), ("c", "1")])
  })
}
