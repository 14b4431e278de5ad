// The parser, and then what a whole script does with a refused or a malformed line.
import server/scenarios { CommandResult, run_command, write_file }
import ./expected { committed, rewound, snapshot, subscribed, transaction, watching }
import ./harness { lines, put, succeed, with_database }

with scenarios

test parse {
  ""                       => :blank
  "  # ann: begin"         => :blank
  "ann: begin"             => :step("ann", :begin)
  "ann: get k"             => :step("ann", :get("k"))
  " ann:\tput  k  a  # é " => :step("ann", :put("k", "a  # é"))
  "ann: put put put"       => :step("ann", :put("put", "put"))
  "ann: delete k"          => :step("ann", :delete("k"))
  "ann: savepoint to"      => :step("ann", :savepoint("to"))
  "ann: rollback to s"     => :step("ann", :rollback_to("s"))
  "ann: release s"         => :step("ann", :release("s"))
  "ann: commit"            => :step("ann", :commit)
  "ann: rollback"          => :step("ann", :rollback)
  "checkpoint"             => :checkpoint
  "table"                  => :request(:table)
  "subscribe s"            => :request(:subscribe("s", []))
  "subscribe s b: a b:"    => :request(:subscribe("s", ["a", "b:"]))
  "ack search 12"          => :request(:ack("search", 12, 0))
  "ack search 12 3"        => :request(:ack("search", 12, 3))
  "rewind search 12"       => :request(:rewind("search", 12))
  "watch s"                => :request(:watch("s", []))
  "watch s b a"            => :request(:watch("s", ["a", "b"]))
  "watch #s a#"            => :request(:watch("#s", ["a#"]))
  "#ann: put k v"          => :blank
  "ann: put #k #v"         => :step("ann", :put("#k", "#v"))
  "table: begin"           => :step("table", :begin)
}

test "a malformed line is refused" {
  expect parse([0xff]) fails :not_utf8
  expect parse("ack search {each("-1", "x", "99999999999999999999")}") fails :bad_position
  expect parse("ack search 1 {each("-1", "x")}") fails :bad_revision
  expect parse("rewind search {each("-1", "1.5", "x")}") fails :bad_position
  expect parse(
    each("watch", "ack search 1 2 3", "rewind search", "rewind search 1 0")
  ) fails :unknown_line
  expect parse(each("begin", ": begin", "ann:begin")) fails :unknown_line
  expect parse(
    each("ann:", "ann: put k", "ann: rollback to", "ann: commit now", "ann: get a b")
  ) fails :unknown_step
}

test "any space that separates words also ends a key" (byte: u8) {
  parsed = parse(concat(["ann: put k", [byte], "v w"])) catch _ { return }
  expect parsed is :step(_, :put(key, value))
    and (key, value) == if byte.is_space() { ("k", "v w") } else { ("k{Char(byte)}v", "w") }
}

test "no command takes a comment for its operands" {
  command = each(
    "checkpoint",
    "table",
    "status",
    "subscribe",
    "watch",
    "unsubscribe",
    "feed",
    "ack",
    "rewind",
  )
  line = "{command}{each("", " s", " s 1", " s 1 2", " #s a#")}"
  _ = parse(line) catch _ { return }
  commented = "{line}{each(" ", "\t")}{each("#", "#note", "# all keys")}"
  expect parse(commented) fails _
}

test "a refused line lets the script go on, and a malformed one stops it" {
  with_database(() => {
    expect run_command("db run", input: "ann: put a 1\nann: begin\nann: put a 2\nann: commit")
      == CommandResult {
        exit_code: 1,
        stdout: lines([
          `{"type":"refused","line":1,"reason":"no transaction is open"}`,
          `{"type":"committed","session":"ann","position":1}`,
        ]),
        stderr: "changefeed: refused 1 line\n",
      }

    stopped = run_command("db run", input: "ann: begin\nann: put a 3\nann: pu b 3\nann: commit\n")
    expect stopped.exit_code == 2 and stopped.stderr.starts_with("changefeed: line 3: expected")
    expect succeed("table") == snapshot(1, [("a", "2")])
  })
}

test "a script's file keeps what it committed before a malformed line" {
  with_database(() => {
    write_file("script", lines(put("a", "1") + ["nonsense"] + put("a", "2")))
    stopped = run_command("db run script")
    expect stopped.exit_code == 2
    expect stopped.stdout == committed("w", 1)
    expect succeed("table") == snapshot(1, [("a", "1")])
  })
}

test "a comment after `subscribe` or `watch` ends the script, and changes no prefixes" {
  with_database(() => {
    _ = succeed("subscribe tags #")
    before = succeed("status")
    expect before.contains(`"prefixes":["#"]`)
    line = each("subscribe s # all keys", "watch tags tea #and jam")
    expect run_command("db run", input: lines(["# a comment", line, "table"])) == CommandResult {
      exit_code: 2,
      stderr: "changefeed: line 2: a prefix can't start with #, and a comment needs a line of its own\n",
    }

    expect succeed("status") == before
  })
}

// Every kind of step and most ways to refuse one, with keys and a value that JSON has to escape.
const mixed_steps: List<Text> = [
  "subscribe search",
  "ann: begin",
  "bo: begin",
  "ann: put tea 3.00",
  "bo: get tea",
  "bo: savepoint s",
  "bo: put tea 2.00",
  "bo: get tea",
  "bo: rollback to s",
  `bo: put -x "odd" \ key`,
  "bo: savepoint s",
  "bo: put jam 9.00",
  "bo: rollback to s",
  "bo: put jam 4.00",
  "bo: release s",
  "bo: put jam 4.00",
  "bo: commit",
  "ann: get jam",
  "ann: put éclair 2.50",
  "ann: commit",
  "cy: begin",
  "cy: delete scone",
  "cy: commit",
  "cy: begin",
  "cy: delete tea",
  "cy: release s",
  "cy: commit",
  "cy: get tea",
  "cy: begin",
  "cy: delete jam",
  "cy: commit",
  "checkpoint",
  "bo: begin",
  "ann: begin",
  "ann: put tea 9.99",
]

test "each refused step gets its reason, and the feed has every write that survived" {
  with_database(() => {
    expect run_command("db run", input: lines(mixed_steps)) == CommandResult {
      exit_code: 1,
      stdout: lines([
        `{"type":"subscribed","name":"search","position":0}`,
        `{"type":"value","session":"bo","key":"tea","value":null}`,
        `{"type":"refused","line":7,"reason":"another open transaction has written that key"}`,
        `{"type":"refused","line":8,"reason":"an earlier step was refused, so only a rollback can follow"}`,
        `{"type":"committed","session":"bo","position":1}`,
        `{"type":"value","session":"ann","key":"jam","value":"4.00"}`,
        `{"type":"committed","session":"ann","position":2}`,
        `{"type":"committed","session":"cy","position":null}`,
        `{"type":"refused","line":26,"reason":"there's no such savepoint"}`,
        `{"type":"refused","line":27,"reason":"an earlier step was refused, so the transaction was rolled back"}`,
        `{"type":"refused","line":28,"reason":"no transaction is open"}`,
        `{"type":"committed","session":"cy","position":3}`,
        `{"type":"rolled_back","session":"bo"}`,
        `{"type":"rolled_back","session":"ann"}`,
      ]),
      stderr: "changefeed: refused 5 lines\n",
    }

    odd = `\"odd\" \\ key`
    expect succeed("--spill-bytes 5 feed search --follow --limit 2")
      == snapshot(0, [])
        + transaction(1, "bo", [("-x", none, odd), ("jam", none, "4.00"), ("jam", "4.00", "4.00")])
        + transaction(2, "ann", [("tea", none, "3.00"), ("éclair", none, "2.50")])
  })
}

test "each refused command gets its reason, in a script whose lines end in CR LF" {
  with_database(() => {
    _ = run_command("db run", input: lines(mixed_steps))
    _ = succeed("subscribe odd -- é -x")
    script: List<Text> = [
      "# The lines of this script end in CR LF.",
      "",
      "subscribe keeper",
      "ack search 3",
      "watch search tea",
      "ann: begin",
      "ann: put tea 3.20",
      "ann: put éclair 2.60",
      "ann: commit",
      "ack search 4",
      "ack search 4 1",
      "rewind search 2",
      "rewind search 3",
      "ack search 3 0",
      "feed search",
      "subscribe odd",
      "feed nobody",
    ]
    expect run_command("db run", input: script.join("\r\n") + "\r\n") == CommandResult {
      exit_code: 1,
      stdout: subscribed("keeper", 3)
        + watching("search", 3, 1)
        + committed("ann", 4)
        + lines([
          `{"type":"refused","line":10,"reason":"a watch with a later revision comes before that position"}`,
          `{"type":"refused","line":12,"reason":"a watch that the feed may need is gone, so unsubscribe and subscribe anew"}`,
        ])
        + rewound("search", 3)
        + lines([
          `{"type":"refused","line":14,"reason":"the subscriber is already past that revision"}`,
        ])
        + transaction(4, "ann", [("tea", "3.00", "3.20")])
        + lines([
          `{"type":"refused","line":16,"reason":"that subscriber already exists"}`,
          `{"type":"refused","line":17,"reason":"there's no such subscriber"}`,
        ]),
      stderr: "changefeed: refused 5 lines\n",
    }
  })
}
