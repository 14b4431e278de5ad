// Subscribers who follow only some keys, and change their choice.
import server/scenarios { CommandResult, run_command, start_command }
import ./main { files_named, lines, put, snapshot, status, succeed, transaction, with_database }

with scenarios

test "a snapshot has only the chosen rows, from the checkpoint and from the log" {
  with_database(() => {
    _ = succeed("run", lines(put("a1", "1") + put("b1", "2") + put("c1", "3") + ["checkpoint"]))
    _ = succeed("run", lines(put("a2", "4") + put("b1", "5") + put("A3", "6")))
    _ = succeed("subscribe search c a a1 c")
    expect succeed("feed search") == snapshot(6, [("a1", "1"), ("a2", "4"), ("c1", "3")])
    expect succeed("status").contains(`"prefixes":["a","a1","c"]`)
  })
}

test "a transaction has only the chosen changes, and the limit counts those that are printed" {
  with_database(() => {
    mixed: List<Text> = ["w: begin", "w: put b 2", "w: put ab 3", "w: put c 4", "w: commit"]
    _ = succeed(
      "run",
      lines(["subscribe search a ab"] + put("b", "1") + mixed + put("b", "5") + put("a", "6")),
    )
    first = snapshot(0, []) + transaction(2, "w", [("ab", none, "3")])
    both = first + transaction(4, "w", [("a", none, "6")])
    expect succeed("feed search") == both

    feed = each("feed search", "feed search --follow", "--spill-bytes 5 feed search")
    expect succeed("{feed} --limit 0") == snapshot(0, [])
    expect succeed("{feed} --limit 1") == first
    expect succeed("{feed} --limit 2") == both
  })
}

test "a prefix that isn't one word is a wrong argument" {
  with_database(() => {
    before = succeed("status")

    // The last is how the byte 0xc3 arrives by itself.
    prefix = each("", "a b", " a", "a\t", "a\n", "\u{10fec3}")
    expect run_command("db subscribe search ok '{prefix}'")
      == CommandResult { exit_code: 2, stderr: "changefeed: a prefix is one word, in UTF-8\n" }
    expect succeed("status") == before
  })
}

pub fn progress(position: Int) -> Text { "\{\"type\":\"progress\",\"position\":{position}}\n" }

test "a quiet subscriber is told its progress, and frees log by acknowledging it" {
  with_database(() => {
    _ = succeed(
      "run",
      lines(["subscribe search a"] + put("a", "1") + put("b", "2".repeat(500)) + ["checkpoint"]),
    )
    start = snapshot(0, []) + transaction(1, "w", [("a", none, "1")])
    expect succeed("feed search --limit 1") == start
    expect succeed(each("feed search", "feed search --limit 2")) == start + progress(2)

    _ = succeed("ack search 1")
    expect succeed("feed search --limit 0") == "" and succeed("feed search") == progress(2)
    _ = succeed("ack search 2")
    expect succeed("feed search") == ""
    expect status("log_start") == status("log_end") and files_named("log-").size <= 1
  })
}

test "a follower is told its progress once each time that it catches up" {
  with_database(() => {
    _ = succeed("subscribe search a")
    follower = start_command("db feed search --follow --limit 2")
    var expected = snapshot(0, [])
    for (key, printed) in [
      ("b", progress(1)),
      ("c", progress(2)),
      ("a", transaction(3, "w", [("a", none, "1")])),
      ("d", progress(4)),
    ] {
      _ = succeed("run", lines(put(key, "1")))
      expected += printed
      expect follower.wait_for_exit(1s) is none and follower.stdout() == expected
    }

    _ = succeed("run", lines(["ack search 4", "checkpoint"] + put("a", "2") + put("b", "2")))
    expect follower.wait_for_exit(1s) == 0
    expect follower.stdout() == expected + transaction(5, "w", [("a", "1", "2")])
  })
}
