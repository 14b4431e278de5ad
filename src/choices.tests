// Subscribers who follow only some keys, and change their choice.
import server/scenarios { CommandResult, run_command, start_command }
import ./expected { committed, progress, snapshot, subscribed, transaction, watched, watching }
import ./harness { files_named, lines, put, status, succeed, type_lines, with_database }

with scenarios

test "a snapshot has only the chosen rows, from the checkpoint and from the log" {
  with_database(() => {
    _ = succeed("run", lines(put("a1", "1") + put("b1", "2") + put("c1", "3") + ["checkpoint"]))
    _ = succeed("run", lines(put("a2", "4") + put("b1", "5") + put("A3", "6")))
    _ = succeed("subscribe search c a a1 c")
    expect succeed("feed search") == snapshot(6, [("a1", "1"), ("a2", "4"), ("c1", "3")])
    expect succeed("status").contains(`"prefixes":["a","a1","c"]`)
  })
}

test "a transaction has only the chosen changes, and the limit counts those that are printed" {
  with_database(() => {
    mixed: List<Text> = ["w: begin", "w: put b 2", "w: put ab 3", "w: put c 4", "w: commit"]
    _ = succeed(
      "run",
      lines(["subscribe search a ab"] + put("b", "1") + mixed + put("b", "5") + put("a", "6")),
    )
    first = snapshot(0, []) + transaction(2, "w", [("ab", none, "3")])
    both = first + transaction(4, "w", [("a", none, "6")])
    expect succeed("feed search") == both

    feed = each("feed search", "feed search --follow", "--spill-bytes 5 feed search")
    expect succeed("{feed} --limit 0") == snapshot(0, [])
    expect succeed("{feed} --limit 1") == first
    expect succeed("{feed} --limit 2") == both
  })
}

test "a prefix that isn't one word is a wrong argument" {
  with_database(() => {
    _ = succeed("subscribe search")
    before = succeed("status")

    // The last is how the byte 0xc3 arrives by itself.
    prefix = each("", "a b", " a", "a\t", "a\n", "\u{10fec3}")
    expect run_command("db {each("subscribe audit", "watch search")} ok '{prefix}'")
      == CommandResult { exit_code: 2, stderr: "changefeed: a prefix is one word, in UTF-8\n" }
    expect succeed("status") == before
  })
}

test "a prefix may start with a dash or an accent, and a refused command leaves its snapshot alone" {
  with_database(() => {
    _ = succeed("run", lines(put("-x", `"odd" \ key`) + put("tea", "3.00") + put("éclair", "2.50")))
    expect succeed("subscribe odd -- é -x") == subscribed("odd", 3)
    _ = succeed("run", lines(put("éclair", "2.60")))

    expect run_command("db watch odd 'tea jam'")
      == CommandResult { exit_code: 2, stderr: "changefeed: a prefix is one word, in UTF-8\n" }
    expect run_command("db init").stderr.contains("empty folder")
    expect succeed("feed odd --limit 0")
      == snapshot(3, [("-x", `\"odd\" \\ key`), ("éclair", "2.50")])
  })
}

test "a quiet subscriber is told its progress, and frees log by acknowledging it" {
  with_database(() => {
    _ = succeed(
      "run",
      lines(["subscribe search a"] + put("a", "1") + put("b", "2".repeat(500)) + ["checkpoint"]),
    )
    start = snapshot(0, []) + transaction(1, "w", [("a", none, "1")])
    expect succeed("feed search --limit 1") == start
    expect succeed(each("feed search", "feed search --limit 2")) == start + progress(2)

    _ = succeed("ack search 1")
    expect succeed("feed search --limit 0") == "" and succeed("feed search") == progress(2)
    _ = succeed("ack search 2")
    expect succeed("feed search") == ""
    expect status("log_start") == status("log_end") and files_named("log-").size <= 1
  })
}

test "a follower is told its progress once each time that it catches up" {
  with_database(() => {
    _ = succeed("subscribe search a")
    follower = start_command("db feed search --follow --limit 2")
    var expected = snapshot(0, [])
    for (key, printed) in [
      ("b", progress(1)),
      ("c", progress(2)),
      ("a", transaction(3, "w", [("a", none, "1")])),
      ("d", progress(4)),
    ] {
      _ = succeed("run", lines(put(key, "1")))
      expected += printed
      expect follower.wait_for_exit(1s) is none and follower.stdout() == expected
    }

    _ = succeed("run", lines(["ack search 4", "checkpoint"] + put("a", "2") + put("b", "2")))
    expect follower.wait_for_exit(1s) == 0
    expect follower.stdout() == expected + transaction(5, "w", [("a", "1", "2")])
  })
}

test "a watch holds its checkpoint and its log until its revision is acknowledged" {
  with_database(() => {
    _ = succeed("run", lines(put("a", "1".repeat(500)) + ["checkpoint"] + put("b", "2")))
    _ = succeed("run", lines(["subscribe search a", "ack search 2"]))
    expect succeed("watch search b") == watching("search", 2, 1)

    _ = succeed("run", lines(put("b", "3") + ["checkpoint", "ack search 2"]))
    later = transaction(3, "w", [("b", "2", "3")])
    expect succeed("feed search") == watched(2, 1, ["b"], [("a", none), ("b", "2")]) + later
    expect succeed("feed search --limit 0") == ""
    expect files_named("table-") == ["table-000000000001", "table-000000000003"]
    expect succeed("status").contains(`"prefixes":["b"],"revision":0}`)

    held_from = status("log_start")
    _ = succeed("ack search 2 1")
    expect succeed("feed search") == later
    expect files_named("table-") == ["table-000000000003"] and status("log_start") > held_from
    expect succeed("status").contains(`"prefixes":["b"],"revision":1}`)
  })
}

test "a revision goes with the positions from its own through the next one's" {
  with_database(() => {
    commit = put("a", "1")
    _ = succeed("run", lines(commit + ["subscribe s"] + commit + ["watch s", "watch s"]))
    _ = succeed("run", lines(commit + commit + ["watch s"] + commit))
    places: [(Int, Int)] = [(1, 0), (2, 0), (2, 1), (2, 2), (3, 2), (4, 2), (4, 3), (5, 3)]
    reached = each(0..places.size)
    if reached > 0 { _ = succeed("ack s {places[reached].0} {places[reached].1}") }

    (position, revision) = (each(0..=6), each(0..=4))
    before = succeed("status")
    ended = run_command("db ack s {position} {revision}")
    if places[reached..].has((position, revision)) {
      expect ended == CommandResult { exit_code: 0 }
    } else {
      expect ended.exit_code == 1 and succeed("status") == before
    }
  })
}

test "a follower gets a watch that's made while a script runs, and then the new keys" {
  with_database(() => {
    _ = succeed("subscribe search a")
    follower = start_command("db feed search --follow --limit 1")
    writer = start_command("db run")
    type_lines(writer, ["slow: begin", "slow: put a 1", "slow: put b 2"] + put("b0", "3"))
    var expected = snapshot(0, []) + progress(1)
    expect follower.wait_for_exit(1s) is none and follower.stdout() == expected

    _ = succeed("watch search b")
    expected += watched(1, 1, ["b"], [("b0", "3")])
    expect follower.wait_for_exit(1s) is none and follower.stdout() == expected

    // The limit ends it before the watch that comes next.
    type_lines(writer, ["ack search 1 1", "checkpoint", "slow: commit", "watch search"])
    expect follower.wait_for_exit(1s) == 0
    expect follower.stdout() == expected + transaction(2, "slow", [("b", none, "2")])
  })
}

test "a follower stops if its watch is acknowledged past it, or its name gets another choice" {
  with_database(() => {
    _ = succeed("run", lines(["subscribe search a", "watch search b"]))
    follower = start_command("db feed search --follow")
    expected = snapshot(0, []) + watched(0, 1, ["b"], [])
    expect follower.wait_for_exit(1s) is none and follower.stdout() == expected

    follower.signal(:stop)
    meanwhile = each(
      "watch search c\nack search 0 2\n",
      "unsubscribe search\nsubscribe search b\n",
      "unsubscribe search\nsubscribe search a\nwatch search c\n",
    )
    _ = succeed("run", meanwhile + lines(put("b", "1") + put("c", "2")))
    follower.signal(:cont)
    expect follower.wait_for_exit(1s) == 1 and follower.stdout() == expected
  })
}

const opening = """
  subscribe audit user: order: user:
  watch audit order: cart: order:
  status
  unsubscribe audit
  ann: begin
  ann: put product:tea 3.00
  ann: put brand:acme Acme
  ann: put order:1 tea
  ann: put Product:old 9.00
  ann: commit
  subscribe search product:t product:
  bo: begin
  bo: put order:2 tea
  bo: savepoint s
  bo: put product:jam 4.00
  bo: rollback to s
  bo: commit
  ann: begin
  ann: put product:tea 3.20
  ann: put brand:zest Zest
  ann: put product:scone 2.50
  ann: commit
  bo: begin
  bo: delete order:1
  bo: commit
  feed search

  """

const first_watch = """
  ack search 4
  feed search
  cy: begin
  cy: put brand:acme Acme Ltd
  cy: put product:scone 2.60
  ann: begin
  ann: put brand:zest Zest Co
  ann: commit
  watch search product:t brand:
  cy: commit
  checkpoint
  feed search

  """

test "a search team follows its products, and changes its mind three times" {
  with_database(() => {
    start = snapshot(1, [("product:tea", "3.00")])
      + transaction(3, "ann", [("product:tea", "3.00", "3.20"), ("product:scone", none, "2.50")])
    expect succeed("run", opening)
      == subscribed("audit", 0)
        + watching("audit", 0, 1)
        + `{"type":"status","position":0,"checkpoint":0,"log_start":0,"log_end":0,"open_since":null,`
        + `"subscribers":[{"name":"audit","position":0,"needs_snapshot":true,"needs_log_from":0,`
        + lines([`"prefixes":["cart:","order:"],"revision":0}]}`])
        + committed("ann", 1)
        + subscribed("search", 1)
        + committed("bo", 2)
        + committed("ann", 3)
        + committed("bo", 4)
        + start
        + progress(4)
    expect succeed("feed search --limit 1") == start

    brands = watched(
      5,
      1,
      ["brand:", "product:t"],
      [("brand:acme", "Acme"), ("brand:zest", "Zest Co"), ("product:scone", none)],
    ) + transaction(6, "cy", [("brand:acme", "Acme", "Acme Ltd")])
    expect succeed("run", first_watch)
      == committed("ann", 5) + watching("search", 5, 1) + committed("cy", 6) + brands

    refused = run_command("db ack search 6")
    expect refused.exit_code == 1 and refused.stdout == ""
    expect succeed("watch search") == watching("search", 6, 2)

    everything =
      watched(6, 2, [], [("Product:old", "9.00"), ("order:2", "tea"), ("product:scone", "2.60")])
    dropped: [Str] = ["Product:old", "brand:acme", "brand:zest", "product:scone"]
    orders = watched(6, 3, ["order:", "product:tea"], dropped.map(key => (key, none))) + progress(7)
    expect succeed("run", lines([
      "watch search order: product:tea",
      "bo: begin",
      "bo: delete brand:zest",
      "bo: commit",
      "ack search 5",
      "checkpoint",
      "feed search",
    ])) == watching("search", 6, 3) + committed("bo", 7) + brands + everything + orders

    last =
      lines(["ack search 6 2", "ack search 6 2", "feed search", "ack search 7 3", "feed search"])
    cut = run_command("db run", input: last + "watch search")
    expect cut.exit_code == 2 and cut.stdout == orders and cut.stderr.contains("break")
  })
}
