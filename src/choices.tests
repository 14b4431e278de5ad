// Subscribers who follow only some keys, and change their choice.
import server/scenarios { CommandResult, run_command }
import ./main { lines, put, snapshot, succeed, transaction, with_database }

with scenarios

test "a snapshot has only the chosen rows, from the checkpoint and from the log" {
  with_database(() => {
    _ = succeed("run", lines(put("a1", "1") + put("b1", "2") + put("c1", "3") + ["checkpoint"]))
    _ = succeed("run", lines(put("a2", "4") + put("b1", "5") + put("A3", "6")))
    _ = succeed("subscribe search c a a1 c")
    expect succeed("feed search") == snapshot(6, [("a1", "1"), ("a2", "4"), ("c1", "3")])
    expect succeed("status").contains(`"prefixes":["a","a1","c"]`)
  })
}

test "a transaction has only the chosen changes, and the limit counts those that are printed" {
  with_database(() => {
    mixed: List<Text> = ["w: begin", "w: put b 2", "w: put ab 3", "w: put c 4", "w: commit"]
    _ = succeed(
      "run",
      lines(["subscribe search a ab"] + put("b", "1") + mixed + put("b", "5") + put("a", "6")),
    )
    first = snapshot(0, []) + transaction(2, "w", [("ab", none, "3")])
    both = first + transaction(4, "w", [("a", none, "6")])
    expect succeed("feed search") == both

    feed = each("feed search", "feed search --follow", "--spill-bytes 5 feed search")
    expect succeed("{feed} --limit 0") == snapshot(0, [])
    expect succeed("{feed} --limit 1") == first
    expect succeed("{feed} --limit 2") == both
  })
}

test "a prefix that isn't one word is a wrong argument" {
  with_database(() => {
    before = succeed("status")

    // The last is how the byte 0xc3 arrives by itself.
    prefix = each("", "a b", " a", "a\t", "a\n", "\u{10fec3}")
    expect run_command("db subscribe search ok '{prefix}'")
      == CommandResult { exit_code: 2, stderr: "changefeed: a prefix is one word, in UTF-8\n" }
    expect succeed("status") == before
  })
}
