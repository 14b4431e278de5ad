// What a feed prints, once or as a follower.
import server/scenarios { becomes_true, start_command }
import ./expected { snapshot, subscribed, transaction }
import ./harness { lines, put, succeed, type_lines, usual_segments, with_database }

with scenarios

test "a transaction that is open at the snapshot arrives whole in the feed" {
  with_database(() => {
    writer = start_command("db run")
    type_lines(writer, put("a", "1") + ["slow: begin", "slow: put s 1"] + put("b", "2"))
    expect succeed("subscribe search") == subscribed("search", 2)

    type_lines(
      writer,
      put("a", "3") + [
        "slow: savepoint mark",
        "slow: put a never",
        "slow: rollback to mark",
        "slow: delete b",
        "slow: commit",
        "checkpoint",
      ],
    )
    start = snapshot(2, [("a", "1"), ("b", "2")]) + transaction(3, "w", [("a", "1", "3")])
    expect succeed("feed search --limit 1") == start
    expect succeed("--spill-bytes {each(5, 1000)} feed search")
      == start + transaction(4, "slow", [("s", none, "1"), ("b", "2", none)])
  })
}

test "a follower gets each commit as it comes, even after the log behind it is freed" {
  with_database(() => {
    _ = succeed("subscribe search")
    follower = start_command("db feed search --follow --limit 3")
    writer = start_command("db run")
    type_lines(writer, ["slow: begin", "slow: put s 1"] + put("a", "1"))
    var expected = snapshot(0, []) + transaction(1, "w", [("a", none, "1")])
    expect becomes_true(1s, () => follower.stdout() == expected)

    type_lines(writer, ["ack search 1", "slow: commit"])
    expected += transaction(2, "slow", [("s", none, "1")])
    expect becomes_true(1s, () => follower.stdout() == expected)

    type_lines(writer, ["ack search 2", "w: begin", "w: put b {"1".repeat(500)}", "w: rollback"])
    type_lines(writer, ["checkpoint"] + put("a", "2") + put("a", "3"))
    expect follower.wait_for_exit(1s) == 0
    expect follower.stdout() == expected + transaction(3, "w", [("a", "1", "2")])
  })
}

test "a follower stops, and leaves no gap, if its subscriber is moved past it or dropped" {
  with_database(() => {
    _ = succeed("subscribe search")
    follower = start_command("db feed search --follow")
    expect becomes_true(1s, () => follower.stdout() == snapshot(0, []))
    follower.signal(:stop)  // Or it could print the commit before the acknowledgment comes.
    _ = succeed("run", lines(each(put("a", "1") + ["ack search 1"], ["unsubscribe search"])))
    follower.signal(:cont)
    expect follower.wait_for_exit(1s) == 1 and follower.stdout() == snapshot(0, [])
  })
}

// No stretch of it is like another, so a piece that's lost or repeated shows.
fn long_word(first: Str, size: Size) -> Text {
  var word = "{first}"
  while word.size < size { word.add("-{word.size}") }
  word.truncate(size)
  word
}

test "large keys and values are whole in every feed and snapshot" {
  set_time_limit(300s)
  large = each(65_536, 70_001, 1_100_000)
  (key_size, value_size) = each((large, 1), (1, large), (large, large))
  key = long_word("k", key_size)
  (first, second) = (long_word("a", value_size), long_word("b", value_size))
  with_database(segment_bytes: usual_segments, () => {
    _ = succeed("run", lines(["subscribe early"] + put(key, first) + ["subscribe from_log"]))
    expect succeed("table") == snapshot(1, [(key, first)])
    _ = succeed("run", lines(["checkpoint", "subscribe from_checkpoint"]))
    expect succeed("table") == snapshot(1, [(key, first)])
    _ = succeed("run", lines(put(key, second) + ["w: begin", "w: delete {key}", "w: commit"]))

    later = transaction(2, "w", [(key, first, second)]) + transaction(3, "w", [(key, second, none)])
    whole = snapshot(0, []) + transaction(1, "w", [(key, none, first)]) + later
    expect succeed("feed early") == whole
    expect succeed("--spill-bytes 100000000 feed early --follow --limit 3") == whole
    for name in ["from_log", "from_checkpoint"] {
      expect succeed("feed {name}") == snapshot(1, [(key, first)]) + later
    }
  })
}
