// A checkpoint that's short of room, or is killed, mustn't stand in the way of what comes after it.
import tasks
import server/scenarios { remove_file, run_command, write_file }
import ./harness {
  Route, add_room, ask, copy_database, files_named, filler, leave_room, lines, put,
  restore_database, set_room, status, succeed, usual_segments, with_database,
}

with scenarios

// The table is a little larger than the reserve.
const value_bytes = 70_000

type Crowd = Int where 1 <= it <= 12

// Starts at position 2, with a checkpoint at 1. Any subscribers are at 0, so the catalog grows as
// they acknowledge, and only the last of them frees any log.
fn with_subscribers(count: Size, scene: fn()) {
  with_database(segment_bytes: 30_000, () => {
    joins = List.filled_by(count, number => "subscribe s{number}\nack s{number} 0\n").join("")
    _ = succeed("run", joins + lines(put("k", filler(value_bytes))))
    _ = succeed("run", lines(put("a", "x")))
    expect status("checkpoint") == 1
    scene()
  })
}

table Way         | command: Str | input: Str {
  command_line    | "checkpoint" | ""
  script          | "run"        | "checkpoint\n"
  mid_transaction | "run"        | "slow: begin\ncheckpoint\n"
}

// Returns whether the checkpoint was taken.
fn try_checkpoint(way: Way) -> Bool {
  _ = run_command("db {way.command}", input: way.input)
  status("checkpoint") == 2
}

// Whether a checkpoint can be taken with that much room. It leaves the files as they were.
fn is_enough(room: Int, way: Way) -> Bool {
  backup = copy_database()
  set_room(room)
  is_taken = try_checkpoint(way)
  set_room(1 << 30)
  restore_database(backup)
  is_taken
}

// The room with which a checkpoint only just succeeds.
fn room_needed(way: Way) -> Int {
  var too_little = -1, enough = 2 * value_bytes
  while enough - too_little > 1 {
    room = (too_little + enough) / 2
    if is_enough(room, way) { enough = room } else { too_little = room }
  }

  enough
}

fn expect_subscribers_let_go(count: Crowd, route: Route) {
  for number in 0..count { ask(route, "ack s{number} 2") }
  for number in 0..count { ask(route, "unsubscribe s{number}") }
  expect not files_named("log-").has("log-000000000000")
}

// A script's file would take room itself.
const routes: List<Route> = [:command_line, :piped_script]

test "however little room a checkpoint has or leaves, every subscriber can let go" (
  count: Crowd,
  way: Way,
  margin: i8,
  is_reserve_spent: Bool,
  is_scripted: Bool,
) {
  set_time_limit(300s)
  with_subscribers(count, () => {
    if is_reserve_spent { remove_file("db/reserve") }
    set_room(room_needed(way) + Int(margin))
    _ = try_checkpoint(way)

    // Other programs take what's left, unless an `ack` had already put the reserve in their reach.
    if not is_reserve_spent { leave_room(0) }
    expect_subscribers_let_go(count, if is_scripted { :piped_script } else { :command_line })
  })
}

// With the reserve, these are too little for the table, enough for just the table, and enough. The
// last two are the same without it.
const rooms: List<Int> = [0, 4550, 5500, 70_060, 71_000]

test "wherever a checkpoint is killed or fails, every subscriber can let go" {
  set_time_limit(300s)
  (room, route, is_reserve_spent) = (each(rooms), each(routes), each(false, true))
  with_subscribers(2, () => {
    if is_reserve_spent { remove_file("db/reserve") }
    set_room(max(room, if is_reserve_spent { 1000 } else { 0 }))
    _ = simulate(except: [:disk_full], () => run_command("db checkpoint"))
    expect_subscribers_let_go(2, route)
  })
}

test "a checkpoint whose table can't fit never lets other programs take all of the reserve" {
  set_time_limit(300s)
  with_subscribers(2, () => {
    leave_room(0)
    _ = simulate(except: [:disk_full], () => run_command("db checkpoint"))
    leave_room(0)
    expect_subscribers_let_go(2, :command_line)
  })
}

test "a checkpoint and an ack that compete for the reserve leave every subscriber a way out" {
  set_time_limit(300s)
  room = each(0, 4550, 5500)
  with_subscribers(2, () => {
    table = succeed("table")
    set_room(room)
    _ = simulate(
      only: [],
      () => tasks.all(() => run_command("db checkpoint"), () => run_command("db ack s0 1")),
    )
    expect_subscribers_let_go(2, :command_line)
    expect succeed("table") == table
  })
}

test "a new subscriber can't outgrow what a checkpoint left of the reserve" {
  set_time_limit(120s)
  run_as_written()  // Each damaged input would repeat the whole search.
  with_subscribers(1, () => {
    set_room(room_needed(:command_line) + each(2500, 10_000))
    _ = succeed("checkpoint")
    _ = run_command("db subscribe {filler(2000)}")
    leave_room(0)
    _ = succeed("ack s0 2")
  })
}

test "more room never makes a checkpoint fail" {
  set_time_limit(300s)
  (way, is_reserve_spent) = (each(Way.all), each(false, true))
  with_subscribers(2, () => {
    if is_reserve_spent { remove_file("db/reserve") }
    needed = room_needed(way)
    for edge in [needed, value_bytes] {
      for room in edge - 100..edge + 500 by 30 { expect is_enough(room, way) == (room >= needed) }
    }
  })
}

test "a checkpoint that fails leaves the next as much of the reserve as it had" (shortfall: u8) {
  set_time_limit(300s)
  with_subscribers(2, () => {
    needed = room_needed(:command_line)
    set_room(needed - 1 - Int(shortfall))
    expect not try_checkpoint(:command_line)
    expect is_enough(needed, :command_line)
  })
}

test "with room for the table a checkpoint succeeds, whatever happened to the one before" {
  set_time_limit(300s)
  (room, route) = (each(rooms), each(routes))
  with_subscribers(0, () => {
    set_room(room)
    _ = simulate(except: [:disk_full], () => run_command("db checkpoint"))
    add_room(max(5500 - room, 0))
    ask(route, "checkpoint")
    expect status("checkpoint") == 2
  })
}

test "a checkpoint that's due has room for the table, whatever happened to the one before" {
  set_time_limit(300s)
  with_subscribers(0, () => {
    set_room(value_bytes + 1000)
    _ = simulate(except: [:disk_full], () => run_command("db checkpoint"))

    // These commits leave the table as large as it was, and their log comes to more than that.
    commits = lines(put("b", filler(40_000)) + ["w: begin", "w: delete b", "w: commit"])
    add_room(81_000 + commits.size)
    write_file("script", commits)
    _ = succeed("run script")
    expect status("checkpoint") == 4
  })
}

// No checkpoint comes by itself, since the log is less than a segment.
fn with_one_value(size: Size, scene: fn()) {
  with_database(segment_bytes: usual_segments, () => {
    _ = succeed("run", lines(["subscribe s"] + put("k", filler(size))))
    scene()
  })
}

test "a subscriber can let go after a checkpoint whose table only just fit" {
  with_one_value(each(65_500, 70_000), () => {
    leave_room(0)
    expect run_command("db checkpoint").exit_code == 3
    _ = succeed("ack s 1")
    _ = succeed("unsubscribe s")
  })
}

test "a disk that an older build's checkpoint left stuck can be emptied" {
  with_one_value(65_500, () => {
    remove_file("db/reserve")
    write_file("db/table-000000000001", filler(65_530))
    leave_room(0)
    ask(each(Route.command_line, :piped_script), each("ack s 1", "unsubscribe s"))
    expect files_named("table-").size == 0 and succeed("table").contains(filler(65_500))
  })
}

test "a checkpoint succeeds with a little more room than its table takes" {
  with_one_value(1_000_000, () => {
    leave_room(each(999_000, 1_000_030))
    _ = succeed("checkpoint")
  })
}
