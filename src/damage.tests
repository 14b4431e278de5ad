// Files that a bad disk has harmed between two commands, and the ways past that.
import server/scenarios {
  CommandResult, main_host, power_loss, read_file_bytes, remove_file, run_command, start_command,
  write_file,
}
import ./catalog { Catalog }
import ./database { Database }
import ./expected { committed, snapshot, subscribed, transaction }
import ./harness {
  contents_of, lines, put, restart, small_segment_bytes, status, succeed, type_lines,
  usual_segments, with_database,
}
import ./log

with scenarios

fn rolled_back_put(key: Str, value: Str) -> List<Text> {
  ["bo: begin", "bo: put {key} {value}", "bo: rollback"]
}

type Harm = change_byte | cut_short | remove

// The file that has that byte of the log.
fn segment_of(at: Size) -> Text { "db/{log.segment_name(at / small_segment_bytes)}" }

fn damage(harm: Harm, at: Size) {
  name = segment_of(at)
  var saved = contents_of(name)
  match harm {
    :change_byte => saved[at % small_segment_bytes] ^= 1
    :cut_short => saved.truncate(at % small_segment_bytes)
    :remove => return remove_file(name)
  }

  write_file(name, saved)
}

test "a damaged file is reported, and no table is made up" {
  with_database(() => {
    _ = succeed("run", lines(["ann: begin", "ann: put a 1", "ann: commit"]))
    name = each("db/catalog", "db/log-000000000000")
    var saved = contents_of(name)
    saved[each(0, 3, 10, 20)] ^= 1
    write_file(name, saved)
    ended = run_command("db table")
    expect ended.exit_code == 3 and ended.stdout == "" and ended.stderr.contains("is damaged")
  })
}

test "a table isn't rebuilt from a log that belongs to another" {
  with_database(() => {
    expect run_command("other init").exit_code == 0
    expect run_command("other run", input: lines(put("a", "9") + ["checkpoint"])).exit_code == 0
    _ = succeed("run", lines(put("a", "1") + ["checkpoint"] + put("a", "2") + ["subscribe search"]))

    // Every checksum is right, so only the change's "before" can tell.
    name = "table-000000000001"
    write_file("db/{name}", contents_of("other/{name}"))
    expect run_command("db {each("table", "feed search", "run", "checkpoint")}") == CommandResult {
      exit_code: 3,
      stderr: "changefeed: the database is damaged: the log doesn't match the table\n",
    }
  })
}

test "a script runs again once a checkpoint has got past the loss of the log's end" {
  with_database(() => {
    _ = succeed("run", lines(put("tea", "3.00") + ["checkpoint"] + rolled_back_put("a", "1")))
    damage(each(Harm.cut_short, :remove), status("log_end") - 1)
    _ = succeed("checkpoint")
    _ = succeed("run", lines(put("tea", "3.20")))
    expect succeed("table").contains(`"key":"tea","value":"3.20"`)
  })
}

type Event = commit | roll_back | write_slowly | commit_slowly | checkpoint | kill
type Events = List<Event> where it.size <= 8

// Plays those events, and kills the writer. The subscriber holds all of the log, and the table is
// so large that few checkpoints come by themselves.
fn with_story(events: [Event], scene: fn()) {
  with_database(() => {
    _ = succeed("run", lines(["subscribe search"] + put("large", "1".repeat(300))))
    var writer = start_command("db run"), is_slow_open = false
    for number, event in events {
      if event is :kill { restart(edit writer, :kill) }
      begin_slow: List<Text> = if is_slow_open { [] } else { ["slow: begin"] }
      type_lines(writer, match event {
        :commit => put("a", "{number}")
        :roll_back => rolled_back_put("never", "1".repeat(40))
        :write_slowly => begin_slow + ["slow: put s {number}"]
        :commit_slowly => begin_slow + ["slow: commit"]
        :checkpoint => ["checkpoint"]
        :kill => []
      })

      if event is :write_slowly | :commit_slowly | :kill { is_slow_open = event is :write_slowly }
    }

    writer.signal(:kill)
    scene()
  })
}

// A script commits, and after a power cut the table is as it was but for that change.
fn expect_script_works(table_before: Str) {
  position = status("position") + 1
  expect succeed("run", lines(put("z", "new"))) == committed("w", position)
  power_loss()
  expect rows_in(succeed("table"))
    == rows_in(table_before) + [`{"type":"row","key":"z","value":"new"}`]
}

fn rows_in(snapshot: Str) -> List<Text> {
  snapshot.lines().filter(line => line.contains(`"row"`)).map(line => "{line}")
}

fn expect_only_feed_is_harmed(harm: Harm, from_end: u8) {
  _ = succeed("checkpoint")
  table = succeed("table")
  whole_feed = succeed("feed search")
  at = status("log_end") - 1 - Int(from_end)
  sound = contents_of(segment_of(at))
  damage(harm, at)
  expect_script_works(table)

  // The new commit lies behind the damage, unless all that the log's end lost was zeros.
  fed = run_command("db feed search")
  if read_file_bytes(segment_of(at)) is some(now) and now.starts_with(sound) {
    expect fed.exit_code == 0 and fed.stdout.starts_with(whole_feed)
  } else {
    expect fed.exit_code == 3 and whole_feed.starts_with(fed.stdout)
  }

  // README.md tells that subscriber to start again.
  _ = succeed("unsubscribe search")
  _ = succeed("subscribe search")
  expect succeed("feed search") == succeed("table")
}

test "log that only a subscriber needs stops no script, and its feed skips nothing" (
  events: Events,
  harm: Harm,
  from_end: u8,
) {
  set_time_limit(300s)
  with_story(events, () => expect_only_feed_is_harmed(harm, from_end))
}

test "a feed is whole if the log's end lost only a zero" {
  with_database(() => {
    // The last record ends with its transaction's id, which is 0.
    _ = succeed("run", lines(["subscribe search", "bo: begin"] + put("a", "1") + ["bo: rollback"]))
    expect_only_feed_is_harmed(:cut_short, 0)
  })
}

fn expect_script_is_refused() {
  before = succeed("status")
  script = lines(["subscribe audit"] + put("z", "new") + ["checkpoint"])
  ended = run_command("db run", input: script)
  expect ended.exit_code == 3 and ended.stdout == "" and ended.stderr.contains("log")
  expect succeed("status") == before
}

test "no commit is reported on top of a damaged transaction that was rolled back" {
  with_database(() => {
    _ = succeed("run", lines(put("tea", "3.00") + ["checkpoint"]))
    _ = succeed("run", lines(rolled_back_put("scone", "2.50")))
    table = succeed("table")
    damage(:change_byte, status("log_end") - 14)
    expect_script_is_refused()
    expect succeed("table") == table

    _ = succeed("checkpoint")
    expect_script_works(table)
  })
}

fn saved_catalog() -> Catalog {
  main_host().run_function(() => Database { folder: "db", spill_bytes: 1 }.catalog())
}

fn expect_refusal_just_if_needed(harm: Harm, at: Size) {
  saved = saved_catalog()
  end = saved.head.offset
  last_harmed = if harm is :change_byte {
    at
  } else {
    min((at + 1).round_up(small_segment_bytes), end) - 1
  }

  table = succeed("table")
  damage(harm, at)
  if last_harmed < saved.checkpoint.restart { return expect_script_works(table) }

  shown = run_command("db table")
  expect_script_is_refused()
  expect run_command("db table") == shown

  // A checkpoint needs the table, and has to log the end of any transaction that was killed.
  has_lost_end =
    harm is not :change_byte and last_harmed == end - 1 and end % small_segment_bytes != 0
  if shown.exit_code == 0 and not (has_lost_end and saved.head.restart < end) {
    _ = succeed("checkpoint")
    expect_script_works(table)
  } else {
    expect run_command("db checkpoint").exit_code == 3
    expect_script_is_refused()
  }
}

test "a script is refused just when the table needs the damaged log" (
  events: Events,
  harm: Harm,
  from_end: u8,
) {
  set_time_limit(300s)
  with_story(events, () => {
    expect_refusal_just_if_needed(harm, status("log_end") - 1 - Int(from_end))
  })
}

test "each byte counts from the start of a transaction that was open at the checkpoint" {
  set_time_limit(300s)
  with_story([:write_slowly, :commit, :checkpoint, :kill, :roll_back], () => {
    began = saved_catalog().checkpoint.restart
    expect status("checkpoint") == status("position") and began < saved_catalog().checkpoint.offset
    expect_refusal_just_if_needed(:change_byte, each(began - 2..status("log_end")))
  })
}

test "a script is refused if the log's end is another database's, with every checksum right" {
  with_database(() => {
    expect run_command("other init").exit_code == 0
    expect run_command("other run", input: lines(put("a", "1"))).exit_code == 0
    _ = succeed("run", "w: begin\nw: put a 111\nw: rollback\n")
    theirs = contents_of("other/{log.segment_name(0)}")
    expect theirs.size == status("log_end")
    write_file(segment_of(0), theirs)
    expect_script_is_refused()
  })
}

test "a rewind over damaged log changes nothing, and one that stays after it works" {
  with_database(() => {
    _ = succeed("run", lines(["subscribe stalled"] + put("a", "1".repeat(200)) + put("a", "2")))
    _ = succeed("run", lines(["subscribe audit"] + put("a", "3") + ["checkpoint"]))
    _ = succeed("run", "subscribe search\nack search 3\n")
    damage(each(Harm.all), 100)
    before = succeed("status")
    expect run_command("db rewind search 0").exit_code == 3 and succeed("status") == before

    _ = succeed("rewind search 2")
    expect succeed("feed search").contains(`"before":"2","after":"3"`)
  })
}

test "a rewind fails for damage before its position, in log that it reads on the way" {
  with_database(() => {
    _ = succeed("run", lines(["subscribe stalled"] + put("a", "1".repeat(200)) + put("a", "2")))
    _ = succeed("run", lines(put("a", "3") + ["checkpoint", "subscribe search", "ack search 3"]))
    damage(:change_byte, 100)
    before = succeed("status")
    expect run_command("db rewind search 2").exit_code == 3 and succeed("status") == before
  })
}

fn cut_last_byte() {
  saved = contents_of(segment_of(0))
  write_file(segment_of(0), saved[..saved.size - 1])
}

test "a cut in a rolled-back transaction leaves the table readable" {
  with_database(segment_bytes: usual_segments, () => {
    _ = succeed("run", lines(put("tea", "3.00") + rolled_back_put("scone", "2.50")))
    cut_last_byte()
    table = succeed("table")
    expect rows_in(table) == [`{"type":"row","key":"tea","value":"3.00"}`]
    expect_script_is_refused()
    _ = succeed("checkpoint")
    expect_script_works(table)
  })
}

test "a cut in the last of 1,000 commits leaves 999 in the feed" {
  with_database(segment_bytes: usual_segments, () => {
    commits = List.filled_by(1000, number => lines(put("k{number}", "1"))).join("")
    write_file("script", "subscribe search\n{commits}checkpoint\n")
    _ = succeed("run script")
    (first, intact) = (succeed("feed search --limit 1"), succeed("feed search --limit 999"))
    cut_last_byte()
    expect succeed("feed search --limit 1") == first
    fed = run_command("db feed search")
    expect fed.exit_code == 3 and fed.stdout == intact and fed.stderr.contains("cut short")
    _ = succeed("ack search 999")
  })
}

// Where each commit's record ends, in a log that's sound and all there.
fn commit_ends() -> List<Size> {
  end = saved_catalog().head.offset
  main_host().run_function(() => {
    var reader = log.Reader(log.Segments { folder: "db", size: small_segment_bytes }, 0, end)
    var ends = List<Size>()
    while reader.next() is some(entry) {
      if entry.record is :commit(_, _, _) { ends.push(entry.end) }
    }

    ends
  })
}

// What a cut takes besides the rest of its own segment.
type Reach = nothing_more | later_bytes | later_files

fn cut_log(at: Size, reach: Reach) {
  end = status("log_end")
  damage(
    if reach is :later_files and at % small_segment_bytes == 0 { :remove } else { :cut_short },
    at,
  )
  if reach is :nothing_more { return }
  for later in (at + 1).round_up(small_segment_bytes)..end by small_segment_bytes {
    damage(if reach is :later_files { :remove } else { :cut_short }, later)
  }
}

fn expect_cut_costs_only_what_it_took(at: Size, reach: Reach) {
  _ = succeed("subscribe late a")
  _ = succeed("watch late s")
  saved = saved_catalog()
  whole = commit_ends().count(end => end <= at)
  has_every_commit = whole == saved.head.position
  intact_feed = succeed("feed search --limit {whole}")
  (table, late_feed) = (succeed("table"), succeed("feed late"))
  cut_log(at, reach)

  fed = run_command("db feed search")
  expect fed.stdout == intact_feed and fed.exit_code == if has_every_commit { 0 } else { 3 }
  expect succeed("feed search --follow --limit {whole}") == intact_feed
  _ = succeed("ack search {whole}")
  if not has_every_commit and saved.checkpoint.position < saved.head.position { return }

  expect succeed("table") == table and succeed("feed late") == late_feed
  if saved.head.restart < saved.head.offset { return }  // A killed transaction has to be ended.

  _ = succeed("checkpoint")
  expect_script_works(table)
}

test "nothing fails for a cut that lies after all the log it needs" (
  events: Events,
  reach: Reach,
  from_end: u8,
) {
  set_time_limit(300s)
  with_story(events, () => {
    expect_cut_costs_only_what_it_took(status("log_end") - 1 - Int(from_end), reach)
  })
}

test "a cut at any byte of two mixed commits and a rollback costs only what it took" {
  set_time_limit(300s)
  with_story([:write_slowly, :commit, :commit_slowly, :roll_back], () => {
    at = each(commit_ends()[0] - 1..status("log_end"))
    expect_cut_costs_only_what_it_took(at, :later_files)
  })
}

test "a shop gets past damage and two cut-off scripts, and then feeds a large value" {
  with_database(segment_bytes: usual_segments, () => {
    _ = succeed(
      "run",
      lines(put("tea", "3.00") + ["checkpoint", "bo: begin", "bo: put scone 2.50", "bo: rollback"]),
    )
    write_file("db/log-000000000000", "x".repeat(200))
    refused = run_command("db run", input: lines(put("tea", "9.99")))
    expect refused.exit_code == 3 and refused.stdout == "" and refused.stderr.contains("damaged")

    expect succeed("checkpoint") == ""
    start = snapshot(2, [("tea", "3.20")])
    expect succeed("run", lines(put("tea", "3.20")) + "table") == committed("w", 2) + start

    expect run_command("db run", input: "subscribe search\nunsubscribe search").exit_code == 2
    write_file("cut.script", lines(put("jam", "4.00")) + "ack search 3")
    cut = run_command("db run cut.script")
    expect cut.exit_code == 2 and cut.stderr.contains("break")
    expect cut.stdout == committed("w", 3)

    menu = "m".repeat(70_001)
    expect succeed("run", lines(put("menu", menu) + ["feed search"]))
      == committed("w", 4)
        + start
        + transaction(3, "w", [("jam", none, "4.00")])
        + transaction(4, "w", [("menu", none, menu)])
  })
}

test "a shop gets past a cut log, and two comments that aren't on lines of their own" {
  with_database(segment_bytes: 200, () => {
    scone = "2.50 with jam and cream, or 2.00 plain, until the end of the month"
    _ = succeed(
      "run",
      lines(
        ["subscribe search", "ack search 0"]
          + ["ann: begin", "ann: put tea 3.00", "ann: commit"]
          + ["ann: begin", "ann: put jam 4.00", "ann: commit", "checkpoint"]
          + ["ann: begin", "ann: put tea 3.20", "ann: commit"]
          + ["bo: begin", "bo: put scone {scone}", "bo: rollback"]
      ),
    )
    write_file("db/log-000000000001", "")
    expect succeed("table") == snapshot(3, [("jam", "4.00"), ("tea", "3.20")])
    expect succeed("checkpoint") == ""

    special: List<Text> = [
      "cy: begin",
      "cy: put #special soup # today only",
      "cy: commit",
      "checkpoint",
    ]
    late = run_command("db run", input: lines(special + ["subscribe late # all keys", "table"]))
    expect late.exit_code == 2 and late.stderr.contains("line 5")
    expect late.stdout == committed("cy", 4)

    write_file("db/log-000000000001", "")
    fed = run_command("db feed search")
    expect fed.exit_code == 3 and fed.stderr.contains("damaged")
    expect fed.stdout
      == transaction(1, "ann", [("tea", none, "3.00")])
        + transaction(2, "ann", [("jam", none, "4.00")])
        + transaction(3, "ann", [("tea", "3.00", "3.20")])

    expect succeed("subscribe tags #") == subscribed("tags", 4)
    tags = run_command(
      "db run",
      input: "subscribe late\nfeed tags\nwatch tags tea #and jam\nfeed tags\n",
    )
    expect tags.exit_code == 2 and tags.stderr.contains("line 3")
    expect tags.stdout == subscribed("late", 4) + snapshot(4, [("#special", "soup # today only")])
  })
}
