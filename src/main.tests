// These tests run the real main on a simulated machine.
import file_changes
import io
import server/scenarios {
  CommandResult, becomes_true, main_host, power_loss, run_command, start_command, write_file,
}
import ./expected { committed, snapshot, subscribed, transaction }
import ./harness {
  contents_of, files_named, lines, put, set_room, shop_script, status, succeed, type_lines,
  usual_segments, with_database,
}

with scenarios

test "sessions mix their steps, and only what they commit is kept" {
  with_database(() => {
    write_file("script", lines([
      "ann: begin",
      "bo: begin",
      "ann: put b \"two\" words",
      "bo: put a 1",
      "bo: get b",
      "bo: commit",
      "ann: get a",
      "cy: begin",
      "cy: commit",
      "ann: get b",
    ]))
    expect succeed("run script") == lines([
      `{"type":"value","session":"bo","key":"b","value":null}`,
      `{"type":"committed","session":"bo","position":1}`,
      `{"type":"value","session":"ann","key":"a","value":"1"}`,
      `{"type":"committed","session":"cy","position":null}`,
      `{"type":"value","session":"ann","key":"b","value":"\"two\" words"}`,
      `{"type":"rolled_back","session":"ann"}`,
    ])
    expect succeed("table") == snapshot(1, [("a", "1")])
  })
}

test "a kill rolls back what was open, and keeps what was reported" {
  with_database(() => {
    writer = start_command("db run")
    type_lines(writer, ["ann: begin", "ann: put a 1", "bo: begin", "bo: put c 2", "bo: commit"])
    expect succeed("table") == snapshot(1, [("c", "2")])
    writer.signal(:kill)
    _ = succeed("run", lines(["ann: begin", "ann: put b 3", "ann: commit"]))
    expect succeed("table") == snapshot(2, [("b", "3"), ("c", "2")])
  })
}

test "a refused line lets the script go on, and a malformed one stops it" {
  with_database(() => {
    expect run_command("db run", input: "ann: put a 1\nann: begin\nann: put a 2\nann: commit")
      == CommandResult {
        exit_code: 1,
        stdout: lines([
          `{"type":"refused","line":1,"reason":"no transaction is open"}`,
          `{"type":"committed","session":"ann","position":1}`,
        ]),
        stderr: "changefeed: refused 1 line\n",
      }

    stopped = run_command("db run", input: "ann: begin\nann: put a 3\nann: pu b 3\nann: commit\n")
    expect stopped.exit_code == 2 and stopped.stderr.starts_with("changefeed: line 3: expected")
    expect succeed("table") == snapshot(1, [("a", "2")])
  })
}

test "a wrong folder is refused" {
  with_database(() => {
    expect run_command("db init") == CommandResult {
      exit_code: 2,
      stderr: "changefeed: a new database needs an empty folder\n",
    }

    expect run_command("other {each("table", "run")}")
      == CommandResult { exit_code: 2, stderr: "changefeed: there's no database in that folder\n" }
    expect run_command("other init --segment-bytes 0").exit_code == 2
  })
}

test "a script given in place of the folder is a wrong argument, and not a failing disk" {
  with_database(() => {
    write_file("script", "status\n")
    expect run_command("script run")
      == CommandResult { exit_code: 2, stderr: "changefeed: there's no database in that folder\n" }
  })
}

test "every command refuses every kind of path that can't be a database, and leaves it alone" {
  with_database(() => {
    main_host().run_function(() => io.make_folders("shop/catalog"))
    write_file("shop/catalog/tea", "mine")
    path = each("shop", "shop/catalog", "shop/catalog/tea", "shop/catalog/tea/db")
    command = each(
      "init",
      "run",
      "table",
      "status",
      "checkpoint",
      "subscribe a",
      "watch a",
      "feed a",
      "ack a 0",
      "rewind a 0",
      "unsubscribe a",
    )
    ended = run_command("{path} {command}")
    expect ended.exit_code == 2 and ended.stdout == ""
    expect main_host().run_function(() => io.list_names("shop") + io.list_names("shop/catalog"))
      == ["catalog", "tea"]
  })
}

test "a damaged file is reported, and no table is made up" {
  with_database(() => {
    _ = succeed("run", lines(["ann: begin", "ann: put a 1", "ann: commit"]))
    name = each("db/catalog", "db/log-000000000000")
    var saved = contents_of(name)
    saved[each(0, 3, 10, 20)] ^= 1
    write_file(name, saved)
    ended = run_command("db table")
    expect ended.exit_code == 3 and ended.stdout == "" and ended.stderr.contains("is damaged")
  })
}

test "a table isn't rebuilt from a log that belongs to another" {
  with_database(() => {
    expect run_command("other init").exit_code == 0
    expect run_command("other run", input: lines(put("a", "9") + ["checkpoint"])).exit_code == 0
    _ = succeed("run", lines(put("a", "1") + ["checkpoint"] + put("a", "2") + ["subscribe search"]))

    // Every checksum is right, so only the change's "before" can tell.
    name = "table-000000000001"
    write_file("db/{name}", contents_of("other/{name}"))
    expect run_command("db {each("table", "feed search", "run", "checkpoint")}") == CommandResult {
      exit_code: 3,
      stderr: "changefeed: the database is damaged: the log doesn't match the table\n",
    }
  })
}

test "the log is freed as it grows, without being asked" {
  with_database(() => {
    for round in 0..10 { _ = succeed("run", lines(put("a", "{round}"))) }
    expect status("log_end") > 5 * 64
    expect files_named("log-").size <= 2 and files_named("table-").size == 1
    expect succeed("table") == snapshot(10, [("a", "9")])
  })
}

test "an open transaction holds its log across checkpoints, and commits whole" {
  with_database(() => {
    writer = start_command("db run")
    type_lines(writer, put("a", "1".repeat(200)))
    began = status("log_end")
    type_lines(
      writer,
      ["slow: begin", "slow: put s 1"] + put("a", "2".repeat(200)) + ["checkpoint"],
    )
    expect status("checkpoint") == 2 and status("open_since") == began
    expect status("log_start") == began
    expect files_named("log-")[0] == "log-{(began / 64).zero_pad(12)}"

    type_lines(writer, ["slow: put t 1", "slow: commit"])
    writer.signal(:kill)
    expect succeed("table") == snapshot(3, [("a", "2".repeat(200)), ("s", "1"), ("t", "1")])
  })
}

test "a killed transaction holds its log only until the next writer" {
  with_database(() => {
    writer = start_command("db run")
    type_lines(writer, ["slow: begin", "slow: put s {"1".repeat(500)}"])
    writer.signal(:kill)
    expect status("log_start") == 0

    _ = succeed("checkpoint")
    expect status("log_start") == status("log_end") and files_named("log-").size <= 1
    expect succeed("table") == snapshot(0, [])
  })
}

test "a transaction that is open at the snapshot arrives whole in the feed" {
  with_database(() => {
    writer = start_command("db run")
    type_lines(writer, put("a", "1") + ["slow: begin", "slow: put s 1"] + put("b", "2"))
    expect succeed("subscribe search") == subscribed("search", 2)

    type_lines(
      writer,
      put("a", "3") + [
        "slow: savepoint mark",
        "slow: put a never",
        "slow: rollback to mark",
        "slow: delete b",
        "slow: commit",
        "checkpoint",
      ],
    )
    start = snapshot(2, [("a", "1"), ("b", "2")]) + transaction(3, "w", [("a", "1", "3")])
    expect succeed("feed search --limit 1") == start
    expect succeed("--spill-bytes {each(5, 1000)} feed search")
      == start + transaction(4, "slow", [("s", none, "1"), ("b", "2", none)])
  })
}

test "a subscriber holds its checkpoint and its log until it is dropped" {
  with_database(() => {
    _ = succeed("run", lines(put("a", "0") + ["checkpoint", "subscribe search"]))
    for round in 1..5 {
      _ = succeed("run", lines(put("a", "{round}") + ["checkpoint"]))
    }

    expect files_named("table-") == ["table-000000000001", "table-000000000005"]
    expect succeed("feed search --limit 0") == snapshot(1, [("a", "0")])
    expect succeed("feed search").ends_with(transaction(5, "w", [("a", "3", "4")]))

    _ = succeed("unsubscribe search")
    expect files_named("table-") == ["table-000000000005"] and files_named("log-").size <= 1
  })
}

test "an unknown subscriber, or a name that's taken, is refused" {
  with_database(() => {
    expect run_command("db {each("feed", "watch", "unsubscribe")} nobody")
      == CommandResult { exit_code: 1, stderr: "changefeed: there's no such subscriber\n" }
    expect run_command("db run", input: "subscribe a\nsubscribe a\n") == CommandResult {
      exit_code: 1,
      stdout: lines([
        `{"type":"subscribed","name":"a","position":0}`,
        `{"type":"refused","line":2,"reason":"that subscriber already exists"}`,
      ]),
      stderr: "changefeed: refused 1 line\n",
    }
  })
}

test "a feed resumes after its acknowledged position, with a transaction that began before it" {
  with_database(() => {
    _ = succeed("run", lines(put("a", "0".repeat(100)) + ["subscribe search"]))
    began = status("log_end")
    _ = succeed(
      "run",
      lines(["slow: begin", "slow: put s 1"] + put("b", "1") + ["slow: commit", "checkpoint"]),
    )
    expect succeed("ack search 2") == ""
    power_loss()
    expect status("log_start") == began
    expect succeed("feed search") == transaction(3, "slow", [("s", none, "1")])

    _ = succeed("ack search 2")  // It can be repeated.
    expect run_command("db ack search 1").stderr.contains("already past")
    expect run_command("db ack search 4").stderr.contains("no transaction has committed")
    _ = succeed("ack search 3")
    expect succeed("feed search") == "" and status("log_start") == status("log_end")
  })
}

test "a subscriber who has every commit doesn't hold what is rolled back later" {
  with_database(() => {
    _ = succeed("run", lines(["subscribe search", "ack search 0"]))
    _ = succeed("run", lines(["w: begin", "w: put a {"1".repeat(500)}", "w: rollback"]))
    expect files_named("log-").size <= 1
    _ = succeed("run", lines(put("a", "2")))
    expect succeed("feed search") == transaction(1, "w", [("a", none, "2")])
  })
}

test "a follower gets each commit as it comes, even after the log behind it is freed" {
  with_database(() => {
    _ = succeed("subscribe search")
    follower = start_command("db feed search --follow --limit 3")
    writer = start_command("db run")
    type_lines(writer, ["slow: begin", "slow: put s 1"] + put("a", "1"))
    var expected = snapshot(0, []) + transaction(1, "w", [("a", none, "1")])
    expect becomes_true(1s, () => follower.stdout() == expected)

    type_lines(writer, ["ack search 1", "slow: commit"])
    expected += transaction(2, "slow", [("s", none, "1")])
    expect becomes_true(1s, () => follower.stdout() == expected)

    type_lines(writer, ["ack search 2", "w: begin", "w: put b {"1".repeat(500)}", "w: rollback"])
    type_lines(writer, ["checkpoint"] + put("a", "2") + put("a", "3"))
    expect follower.wait_for_exit(1s) == 0
    expect follower.stdout() == expected + transaction(3, "w", [("a", "1", "2")])
  })
}

test "a follower stops, and leaves no gap, if its subscriber is moved past it or dropped" {
  with_database(() => {
    _ = succeed("subscribe search")
    follower = start_command("db feed search --follow")
    expect becomes_true(1s, () => follower.stdout() == snapshot(0, []))
    follower.signal(:stop)  // Or it could print the commit before the acknowledgment comes.
    _ = succeed("run", lines(each(put("a", "1") + ["ack search 1"], ["unsubscribe search"])))
    follower.signal(:cont)
    expect follower.wait_for_exit(1s) == 1 and follower.stdout() == snapshot(0, [])
  })
}

test "a stalled subscriber can let go of the log even when the disk is full" {
  with_database(() => {
    _ = succeed("run", lines(["subscribe search"] + put("a", "1".repeat(500)) + ["checkpoint"]))
    set_room(0)
    stopped = run_command("db run", input: lines(put("a", "2")))
    expect stopped.exit_code == 3 and stopped.stdout == ""

    set_room(0)
    _ = succeed(each("ack search 1", "unsubscribe search"))
    expect files_named("log-").size <= 1
    _ = succeed("run", lines(put("b", "3")))
    expect succeed("table") == snapshot(2, [("a", "1".repeat(500)), ("b", "3")])
    expect files_named("reserve").size == 1
  })
}

test "a checkpoint can free log even when the disk is full" {
  with_database(() => {
    // The table is larger than the second transaction's log, so no checkpoint follows that.
    _ = succeed("run", lines(put("a", "1".repeat(1000))))
    _ = succeed("run", lines(put("b", "2".repeat(300))))
    expect status("checkpoint") == 1 and files_named("log-").size > 4

    set_room(0)
    _ = if each(true, false) { succeed("checkpoint") } else { succeed("run", "checkpoint\n") }
    expect status("checkpoint") == 2 and files_named("log-").size <= 1
    expect succeed("table") == snapshot(2, [("a", "1".repeat(1000)), ("b", "2".repeat(300))])
  })
}

test "a checkpoint frees a killed transaction's log even when the disk is full" {
  with_database(() => {
    writer = start_command("db run")
    type_lines(writer, ["slow: begin", "slow: put s {"1".repeat(500)}"])
    writer.signal(:kill)

    set_room(0)
    _ = succeed("checkpoint")
    expect status("log_start") == status("log_end") and files_named("log-").size <= 1
  })
}

test "a second writer waits for the first, and carries on from its last commit" {
  with_database(() => {
    first = start_command("db run")
    type_lines(first, ["subscribe search", "slow: begin", "slow: put a 1"])
    write_file("script", lines(put("a", "2")))
    second = start_command("db run script")
    expect second.wait_for_exit(5s) is none and second.stdout() == ""

    type_lines(first, ["slow: commit"])
    first.close_input()
    expect second.wait_for_exit(5s) == 0
    expect succeed("feed search")
      == snapshot(0, [])
        + transaction(1, "slow", [("a", none, "1")])
        + transaction(2, "w", [("a", "1", "2")])
  })
}

test "a script's file keeps what it committed before a malformed line" {
  with_database(() => {
    write_file("script", lines(put("a", "1") + ["nonsense"] + put("a", "2")))
    stopped = run_command("db run script")
    expect stopped.exit_code == 2
    expect stopped.stdout == committed("w", 1)
    expect succeed("table") == snapshot(1, [("a", "1")])
  })
}

test "a last line that was cut off drops no subscriber, and what was open is rolled back" {
  with_database(() => {
    script =
      "subscribe search\nsubscribe search2\nann: begin\nann: put jam 1.00\nunsubscribe search"
    write_file("script", script)
    expect run_command(each("db run", "db run script"), input: script) == CommandResult {
      exit_code: 2,
      stdout: lines([
        `{"type":"subscribed","name":"search","position":0}`,
        `{"type":"subscribed","name":"search2","position":0}`,
        `{"type":"rolled_back","session":"ann"}`,
      ]),
      stderr: "changefeed: line 5: it needs a line break, since it may have been cut short\n",
    }

    expect succeed("feed search") == snapshot(0, [])
  })
}

test "a comment after `subscribe` or `watch` ends the script, and changes no prefixes" {
  with_database(() => {
    _ = succeed("subscribe tags #")
    before = succeed("status")
    expect before.contains(`"prefixes":["#"]`)
    line = each("subscribe s # all keys", "watch tags tea #and jam")
    expect run_command("db run", input: lines(["# a comment", line, "table"])) == CommandResult {
      exit_code: 2,
      stderr: "changefeed: line 2: a prefix can't start with #, and a comment needs a line of its own\n",
    }

    expect succeed("status") == before
  })
}

test "acknowledging part of a feed frees that part of the log" {
  with_database(() => {
    _ = succeed("run", lines(["subscribe search"] + put("a", "1".repeat(500))))
    middle = status("log_end")
    _ = succeed(
      "run",
      lines(["slow: begin", "slow: put s 1"] + put("b", "2") + ["slow: commit", "checkpoint"]),
    )
    _ = succeed("ack search {each(1, 2)}")
    expect status("log_start") == middle
    expect files_named("log-")[0] == "log-{(middle / 64).zero_pad(12)}"
  })
}

test "a feed needs room to spill only the transactions that are open together" {
  with_database(() => {
    _ = succeed("run", lines(["subscribe search"] + put("a", "1")))
    is_killed = each(true, false)
    for _ in 0..3 {
      writer = start_command("db run")
      type_lines(writer, ["big: begin", "big: put never {"1".repeat(1000)}"])
      if not is_killed { type_lines(writer, ["big: rollback"]) }
      writer.signal(:kill)
    }

    _ = succeed("run", lines(put("a", "2")))
    expected = snapshot(0, [])
      + transaction(1, "w", [("a", none, "1")])
      + transaction(2, "w", [("a", "1", "2")])
    set_room(0)
    expect succeed("--spill-bytes 2000 feed search") == expected
    expect run_command("db --spill-bytes 100 feed search").stderr.contains("the disk is full")

    set_room(1500)
    expect succeed("--spill-bytes 100 feed search") == expected
  })
}

test "a sweep removes a temporary file that a kill left, and no file of the user's" {
  with_database(() => {
    theirs: [Str] = ["log-0", "log-000000000000.bak", "notes", "table-1"]
    for name in theirs { write_file("db/{name}", "mine") }
    leftover = main_host().run_function(() => file_changes.create_temp("db").0)
    _ = succeed("run", lines(put("a", "1".repeat(500)) + put("a", "2") + ["checkpoint"]))
    left = files_named("")
    expect not left.has(leftover) and not left.has("log-000000000000")
    expect theirs.all(name => left.has(name))
  })
}

test "the README's example, and a script that is its own subscriber" {
  with_database(() => {
    write_file("script", shop_script)
    _ = succeed("run script")
    last = transaction(3, "bo", [("scone", none, "2.50")])
    expect succeed("feed search")
      == snapshot(1, [("tea", "3.00")]) + transaction(2, "ann", [("tea", "3.00", "3.20")]) + last

    printed = succeed("run", lines(["ack search 2", "feed search", "status"]))
    expect printed == last + succeed("status")
  })
}

test "a shop gets past damage and two cut-off scripts, and then feeds a large value" {
  with_database(segment_bytes: usual_segments, () => {
    _ = succeed(
      "run",
      lines(put("tea", "3.00") + ["checkpoint", "bo: begin", "bo: put scone 2.50", "bo: rollback"]),
    )
    write_file("db/log-000000000000", "x".repeat(200))
    refused = run_command("db run", input: lines(put("tea", "9.99")))
    expect refused.exit_code == 3 and refused.stdout == "" and refused.stderr.contains("damaged")

    expect succeed("checkpoint") == ""
    start = snapshot(2, [("tea", "3.20")])
    expect succeed("run", lines(put("tea", "3.20")) + "table") == committed("w", 2) + start

    expect run_command("db run", input: "subscribe search\nunsubscribe search").exit_code == 2
    write_file("cut.script", lines(put("jam", "4.00")) + "ack search 3")
    cut = run_command("db run cut.script")
    expect cut.exit_code == 2 and cut.stderr.contains("break")
    expect cut.stdout == committed("w", 3)

    menu = "m".repeat(70_001)
    expect succeed("run", lines(put("menu", menu) + ["feed search"]))
      == committed("w", 4)
        + start
        + transaction(3, "w", [("jam", none, "4.00")])
        + transaction(4, "w", [("menu", none, menu)])
  })
}

// No stretch of it is like another, so a piece that's lost or repeated shows.
fn long_word(first: Str, size: Size) -> Text {
  var word = "{first}"
  while word.size < size { word.add("-{word.size}") }
  word.truncate(size)
  word
}

test "large keys and values are whole in every feed and snapshot" {
  set_time_limit(300s)
  large = each(65_536, 70_001, 1_100_000)
  (key_size, value_size) = each((large, 1), (1, large), (large, large))
  key = long_word("k", key_size)
  (first, second) = (long_word("a", value_size), long_word("b", value_size))
  with_database(segment_bytes: usual_segments, () => {
    _ = succeed("run", lines(["subscribe early"] + put(key, first) + ["subscribe from_log"]))
    expect succeed("table") == snapshot(1, [(key, first)])
    _ = succeed("run", lines(["checkpoint", "subscribe from_checkpoint"]))
    expect succeed("table") == snapshot(1, [(key, first)])
    _ = succeed("run", lines(put(key, second) + ["w: begin", "w: delete {key}", "w: commit"]))

    later = transaction(2, "w", [(key, first, second)]) + transaction(3, "w", [(key, second, none)])
    whole = snapshot(0, []) + transaction(1, "w", [(key, none, first)]) + later
    expect succeed("feed early") == whole
    expect succeed("--spill-bytes 100000000 feed early --follow --limit 3") == whole
    for name in ["from_log", "from_checkpoint"] {
      expect succeed("feed {name}") == snapshot(1, [(key, first)]) + later
    }
  })
}
