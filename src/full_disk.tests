// However the disk came to be full, the commands that free log have to get through.
import server/scenarios { power_loss, run_command, start_command }
import ./expected { snapshot, transaction }
import ./harness {
  Route, ask, files_named, filler, leave_room, lines, put, restart, set_room, status, succeed,
  survives_lines, type_lines, with_database,
}

with scenarios

const segment_bytes = 8000

// Starts with a subscriber who holds all of the log.
fn with_subscriber(scene: fn()) {
  with_database(segment_bytes, () => {
    _ = succeed("subscribe search")
    _ = succeed("run", lines(put("a", "x")))
    scene()
  })
}

fn is_log_freed() -> Bool {
  status("log_start") == status("log_end") and files_named("log-").size <= 1
}

test "a stalled subscriber can let go of the log even when the disk is full" {
  with_database(() => {
    _ = succeed("run", lines(["subscribe search"] + put("a", "1".repeat(500)) + ["checkpoint"]))
    set_room(0)
    stopped = run_command("db run", input: lines(put("a", "2")))
    expect stopped.exit_code == 3 and stopped.stdout == ""

    set_room(0)
    _ = succeed(each("ack search 1", "unsubscribe search"))
    expect files_named("log-").size <= 1
    _ = succeed("run", lines(put("b", "3")))
    expect succeed("table") == snapshot(2, [("a", "1".repeat(500)), ("b", "3")])
    expect files_named("reserve").size == 1
  })
}

test "a checkpoint can free log even when the disk is full" {
  with_database(() => {
    // The table is larger than the second transaction's log, so no checkpoint follows that.
    _ = succeed("run", lines(put("a", "1".repeat(1000))))
    _ = succeed("run", lines(put("b", "2".repeat(300))))
    expect status("checkpoint") == 1 and files_named("log-").size > 4

    set_room(0)
    _ = if each(true, false) { succeed("checkpoint") } else { succeed("run", "checkpoint\n") }
    expect status("checkpoint") == 2 and files_named("log-").size <= 1
    expect succeed("table") == snapshot(2, [("a", "1".repeat(1000)), ("b", "2".repeat(300))])
  })
}

test "a checkpoint frees a killed transaction's log even when the disk is full" {
  with_database(() => {
    writer = start_command("db run")
    type_lines(writer, ["slow: begin", "slow: put s {"1".repeat(500)}"])
    writer.signal(:kill)

    set_room(0)
    _ = succeed("checkpoint")
    expect status("log_start") == status("log_end") and files_named("log-").size <= 1
  })
}

test "a script frees log on a full disk after a writer was killed" {
  with_subscriber(() => {
    writer = start_command("db run")
    type_lines(writer, ["slow: begin", "slow: put s 1"])
    writer.signal(:kill)
    leave_room(0)
    _ = succeed("run", "ack search 1\ncheckpoint\n")
    expect is_log_freed()
  })
}

test "a script frees log when there's no room for a checkpoint that is due" {
  with_subscriber(() => {
    leave_room(15_000)
    expect run_command("db run", input: lines(put("a", filler(10_000)))).exit_code == 3
    _ = succeed("run", "ack search 2\ncheckpoint\n")
    expect is_log_freed()
  })
}

test "a disk that fills twice under one writer can be emptied both times" {
  with_subscriber(() => {
    writer = start_command("db run")
    type_lines(writer, put("a", "xx"))
    leave_room(0)
    _ = succeed("ack search 1")
    expect not survives_lines(writer, put("b", filler(100_000)))
    expect writer.wait_for_exit(1s) == 3
    _ = succeed("ack search 2")
  })
}

table Amount | bytes: Size {
  nothing    | 0
  little     | 700
  much       | 10_000
}

type Strain = commit(Amount) | write_open(Amount) | flood | squeeze(room: Amount) | ack | kill
type Strains = List<Strain> where it.size <= 8

// Another program fills the disk. If it took all of a spent reserve's room, nothing could be saved.
fn squeeze(room: Size) {
  leave_room(if files_named("reserve").size == 1 { room } else { 30_000 })
}

test "whatever filled the disk, its table can be read and its log freed" (
  strains: Strains,
  route: Route,
) {
  set_time_limit(300s)
  with_subscriber(() => {
    leave_room(200_000)
    var writer = start_command("db run")
    for strain in strains {
      match strain {
        :commit(size) => _ = survives_lines(writer, put("a", filler(size.bytes + 1)))
        :write_open(size) =>
          _ = survives_lines(writer, ["slow: begin", "slow: put s {filler(15 * size.bytes + 1)}"])
        :flood => _ = survives_lines(writer, put("b", filler(300_000)))
        :squeeze(room) => squeeze(room.bytes)
        :ack => {
          squeeze(0)
          _ = succeed("ack search 1")
        }
        :kill => {
          restart(edit writer, :kill)
          _ = survives_lines(writer, [])
        }
      }
    }

    writer.signal(:kill)
    for request in ["ack search 1", "unsubscribe search", "table", "checkpoint"] {
      squeeze(0)
      ask(route, request)
    }

    expect is_log_freed()
  })
}

test "a checkpoint frees a killed transaction that there's no room to spill" {
  with_subscriber(() => {
    writer = start_command("db run")
    type_lines(writer, ["slow: begin", "slow: put s {filler(150_000)}"] + put("a", "xx"))
    type_lines(writer, put("a", "xxx"))
    writer.signal(:kill)
    leave_room(0)
    _ = succeed("ack search 3")
    _ = succeed("checkpoint")
    expect is_log_freed()
  })
}

// The table is larger than the reserve, a checkpoint is behind it, and the subscriber holds enough
// log to make room for another.
fn with_large_table(scene: fn()) {
  with_subscriber(() => {
    _ = succeed("run", lines(put("a", filler(10_000)) + put("a", filler(80_000))))
    _ = succeed("run", lines(put("b", "x")))
    scene()
  })
}

test "log that a power cut brings back doesn't keep the disk full" {
  set_time_limit(300s)
  with_large_table(() => {
    _ = succeed("unsubscribe search")
    power_loss()
    leave_room(0)
    _ = succeed("checkpoint")
    expect is_log_freed()
  })
}

test "whatever fails as a subscriber lets go, a checkpoint gets the room that it held" {
  set_time_limit(300s)
  request = each("db ack search 4", "db unsubscribe search")
  with_large_table(() => {
    held = files_named("log-").size
    if simulate(() => run_command(request)).exit_code != 0 { _ = run_command(request) }

    // Other programs take all the room but what the old log has given back.
    leave_room(segment_bytes * (held - files_named("log-").size))
    _ = succeed("checkpoint")

    // The power may fail again here, and bring back files that this checkpoint has swept.
    expect status("checkpoint") == 4 and status("log_start") == status("log_end")
  })
}

// A long name takes as much of the catalog as thousands of subscribers do.
fn expect_ack_on_full_disk(name_sizes: [Size]) {
  with_subscriber(() => {
    for number, size in name_sizes {
      _ = succeed("run", lines(["subscribe {number}{filler(size)}"] + put("a", "x")))
    }

    leave_room(0)
    _ = succeed("ack search 1")
  })
}

test "an acknowledgment is saved on a full disk when the catalog is over 64 KiB" {
  expect_ack_on_full_disk([70_000])
}

test "a small table is saved on a full disk, even if the catalog needs half of the reserve" {
  with_subscriber(() => {
    name = filler(each(32_000, 32_600, 70_000))
    _ = succeed("run", lines(["subscribe {name}"] + put("a", "x")))
    leave_room(0)
    _ = succeed("checkpoint")
    leave_room(0)
    _ = succeed("ack search 2")
  })
}

type Amounts = List<Amount> where 1 <= it.size <= 5

test "however the catalog grows, the reserve has room for it" (amounts: Amounts) {
  set_time_limit(120s)
  expect_ack_on_full_disk(amounts.map(amount => 5 * amount.bytes))
}

test "prefixes can't outgrow the reserve, even if no script runs after them" {
  with_subscriber(() => {
    request = each("subscribe audit", "watch search")
    (room, exit_code) = each((100_000, 3), (1_000_000, 0))
    leave_room(room)
    expect run_command("db {request} {filler(90_000)}").exit_code == exit_code
    expect succeed("status").contains("xxx") == (exit_code == 0)
    leave_room(0)
    _ = succeed("ack search 1")
  })
}

test "a rewind on a full disk changes nothing, and leaves the reserve for freeing log" {
  with_subscriber(() => {
    _ = succeed("ack search 1")
    before = succeed("status")
    leave_room(0)
    expect run_command("db rewind search 0").exit_code == 3
    expect succeed("status") == before and files_named("reserve").size == 1
  })
}

test "a feed needs room to spill only the transactions that are open together" {
  with_database(() => {
    _ = succeed("run", lines(["subscribe search"] + put("a", "1")))
    is_killed = each(true, false)
    for _ in 0..3 {
      writer = start_command("db run")
      type_lines(writer, ["big: begin", "big: put never {"1".repeat(1000)}"])
      if not is_killed { type_lines(writer, ["big: rollback"]) }
      writer.signal(:kill)
    }

    _ = succeed("run", lines(put("a", "2")))
    expected = snapshot(0, [])
      + transaction(1, "w", [("a", none, "1")])
      + transaction(2, "w", [("a", "1", "2")])
    set_room(0)
    expect succeed("--spill-bytes 2000 feed search") == expected
    expect run_command("db --spill-bytes 100 feed search").stderr.contains("the disk is full")

    set_room(1500)
    expect succeed("--spill-bytes 100 feed search") == expected
  })
}
