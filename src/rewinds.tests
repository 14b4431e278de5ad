// Subscribers who go back a few commits.
import server/scenarios { CommandResult, HostProcess, power_loss, run_command, start_command }
import ./expected { committed, progress, rewound, snapshot, subscribed, transaction, watched }
import ./harness {
  expect_no_rewind, lines, put, status, succeed, type_lines, usual_segments, with_database,
}

with scenarios

const opening = """
  subscribe search product:
  subscribe audit
  ann: begin
  ann: put product:tea 3.00
  ann: commit
  bo: begin
  bo: put product:jam 4.00
  bo: commit
  ann: begin
  ann: put product:tea 3.20
  ann: put order:1 tea
  ann: commit
  bo: begin
  bo: put order:2 jam
  bo: commit
  ack search 4
  ack audit 2
  checkpoint

  """

const going_on = """
  unsubscribe audit
  checkpoint
  feed search
  ack search 4
  cy: begin
  cy: put product:jam 4.50
  cy: commit
  ack search 5
  rewind search 5
  feed search
  rewind search 4
  feed search
  subscribe late

  """

test "a search team goes back over log that another held, and a late one to before it came" {
  with_database(segment_bytes: usual_segments, () => {
    expect succeed("run", opening)
      == subscribed("search", 0)
        + subscribed("audit", 0)
        + committed("ann", 1)
        + committed("bo", 2)
        + committed("ann", 3)
        + committed("bo", 4)

    expect_no_rewind("search 1", "subscribe anew")  // Its file is still there.
    expect succeed("rewind search 2") == rewound("search", 2)
    expect_no_rewind("search 3", "later than the one acknowledged")

    jam = transaction(5, "cy", [("product:jam", "4.00", "4.50")])
    expect succeed("run", going_on)
      == transaction(3, "ann", [("product:tea", "3.00", "3.20")])
        + progress(4)
        + committed("cy", 5)
        + rewound("search", 5)
        + rewound("search", 4)
        + jam
        + subscribed("late", 5)

    expect_no_rewind("late 4", "hasn't acknowledged its snapshot")
    expect succeed("run", "ack late 5\nrewind late 4\nfeed late\nack late 5\nfeed late\n")
      == rewound("late", 4) + jam
  })
}

test "a wrong rewind changes nothing, and a script goes on after a refused one" {
  with_database(() => {
    _ = succeed("run", lines(["subscribe search"] + put("a", "1")))
    expect_no_rewind("nobody 0", "no such subscriber")
    expect_no_rewind("search 0", "hasn't acknowledged its snapshot")
    _ = succeed("ack search 1")
    before = succeed("status")
    for position in ["-1", "0.5", "x", "''"] {
      expect run_command("db rewind search {position}").exit_code == 2
    }

    expect run_command("db run", input: "rewind search 2\nrewind search 1\n") == CommandResult {
      exit_code: 1,
      stdout: lines([
        `{"type":"refused","line":1,"reason":"that position is later than the one acknowledged"}`,
      ]) + rewound("search", 1),
      stderr: "changefeed: refused 1 line\n",
    }

    expect succeed("status") == before
  })
}

test "a rewind uses the log that recovery holds, survives a power cut, and then holds that log" {
  with_database(() => {
    _ = succeed("run", lines(put("big", "1".repeat(1000))))
    _ = succeed("run", lines(put("a", "1") + ["subscribe search", "ack search 2"]))
    _ = succeed("run", lines(put("a", "2")))
    before = succeed("status")
    _ = succeed("ack search 3")
    expect succeed("rewind search 2") == rewound("search", 2) and succeed("status") == before

    expect_no_rewind("search 0", "subscribe anew")
    _ = succeed("rewind search 1")
    power_loss()
    _ = succeed("checkpoint")
    expect succeed("feed search")
      == transaction(2, "w", [("a", none, "1")]) + transaction(3, "w", [("a", "1", "2")])
    expect run_command("db ack search 0").stderr.contains("already past")

    _ = succeed("ack search 3")
    expect status("log_start") == status("log_end")
  })
}

// Leaves a script running, and the log kept from `held`'s begin on. `slow` began before that, and
// ends after commit 3.
fn with_straddler(slow_ends: Str, scene: fn(HostProcess)) {
  with_database(() => {
    writer = start_command("db run")
    type_lines(writer, ["slow: begin", "slow: put s {"1".repeat(200)}"] + put("a", "1"))
    type_lines(writer, ["held: begin", "held: put h 1"] + put("a", "2") + put("a", "3"))
    type_lines(writer, ["slow: put t 1", "slow: {slow_ends}", "checkpoint", "subscribe search"])
    expect status("log_start") == status("open_since") and status("log_start") > 200
    scene(writer)
  })
}

test "a rewind is refused if the start of a transaction that committed later is gone" {
  with_straddler("commit", _ => {
    _ = succeed("ack search 4")
    expect_no_rewind("search {each(0..=3)}", "subscribe anew")
  })
}

test "a rewind needs nothing of a transaction that was rolled back later, and nor does an ack" {
  with_straddler("rollback", writer => {
    _ = succeed("ack search 3")
    expect_no_rewind("search 0", "subscribe anew")
    _ = succeed("rewind search 1")
    last = transaction(3, "w", [("a", "2", "3")])
    expect succeed("feed search") == transaction(2, "w", [("a", "1", "2")]) + last

    type_lines(writer, [each("ack search 2", "ack search 3\nrewind search 2")])
    type_lines(writer, ["held: commit", "checkpoint"])
    expect succeed("feed search") == last + transaction(4, "held", [("h", none, "1")])
  })
}

test "a rewind keeps a waiting watch in its place, and can't pass one that was acknowledged" {
  with_database(() => {
    _ = succeed("run", lines(["subscribe audit", "subscribe search a"] + put("a", "1")))
    _ = succeed("run", lines(["ack search 1", "watch search b"] + put("b", "2") + put("b", "3")))
    _ = succeed("rewind search 0")
    later = transaction(2, "w", [("b", none, "2")]) + transaction(3, "w", [("b", "2", "3")])
    expect succeed("feed search")
      == transaction(1, "w", [("a", none, "1")]) + watched(1, 1, ["b"], [("a", none)]) + later

    _ = succeed("run", "ack search 2 1\nack search 3 1\n")
    expect_no_rewind("search 0", "subscribe anew")
    _ = succeed("rewind search 1")
    expect succeed("feed search") == later

    // A backup from just before the watch finds out here.
    expect run_command("db ack search 1 0").stderr.contains("already past that revision")
    expect succeed("feed audit").starts_with(snapshot(0, []))
  })
}

test "a running feed goes on from where it is" {
  with_database(() => {
    _ = succeed("run", lines(["subscribe audit", "subscribe search", "ack search 0"]))
    follower = start_command("db feed search --follow --limit 2")
    _ = succeed("run", lines(put("a", "1")))
    first = transaction(1, "w", [("a", none, "1")])
    expect follower.wait_for_exit(1s) is none and follower.stdout() == first

    _ = succeed("run", "ack search 1\nrewind search 0\n")
    expect follower.wait_for_exit(1s) is none and follower.stdout() == first
    _ = succeed("run", lines(put("a", "2")))
    expect follower.wait_for_exit(1s) == 0
    expect follower.stdout() == first + transaction(2, "w", [("a", "1", "2")])
  })
}

test "a running feed goes on even if the log at which it began was freed before the rewind" {
  with_database(() => {
    writer = start_command("db run")
    type_lines(writer, ["slow: begin", "slow: put s {"1".repeat(200)}"] + put("a", "1"))
    type_lines(writer, ["held: begin", "held: put h 1"] + put("a", "2"))
    type_lines(writer, ["subscribe search", "ack search 2"])
    follower = start_command("db feed search --follow --limit 1")
    expect follower.wait_for_exit(1s) is none

    follower.signal(:stop)
    type_lines(writer, ["slow: rollback", "checkpoint", "rewind search 1"])
    expect status("log_start") > 200 and writer.stdout().contains(rewound("search", 1))
    if each(true, false) { type_lines(writer, ["held: commit"]) }
    follower.signal(:cont)
    _ = follower.wait_for_exit(1s)
    type_lines(writer, ["held: commit"])
    expect follower.wait_for_exit(1s) == 0
    expect follower.stdout() == transaction(3, "held", [("h", none, "1")])
  })
}
