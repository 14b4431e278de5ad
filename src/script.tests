test parse {
  ""                       => :blank
  "  # ann: begin"         => :blank
  "ann: begin"             => :step("ann", :begin)
  "ann: get k"             => :step("ann", :get("k"))
  " ann:\tput  k  a  # é " => :step("ann", :put("k", "a  # é"))
  "ann: put put put"       => :step("ann", :put("put", "put"))
  "ann: delete k"          => :step("ann", :delete("k"))
  "ann: savepoint to"      => :step("ann", :savepoint("to"))
  "ann: rollback to s"     => :step("ann", :rollback_to("s"))
  "ann: release s"         => :step("ann", :release("s"))
  "ann: commit"            => :step("ann", :commit)
  "ann: rollback"          => :step("ann", :rollback)
  "checkpoint"             => :checkpoint
  "table"                  => :request(:table)
  "subscribe s"            => :request(:subscribe("s", []))
  "subscribe s b: a b:"    => :request(:subscribe("s", ["a", "b:"]))
  "ack search 12"          => :request(:ack("search", 12, 0))
  "ack search 12 3"        => :request(:ack("search", 12, 3))
  "rewind search 12"       => :request(:rewind("search", 12))
  "watch s"                => :request(:watch("s", []))
  "watch s b a"            => :request(:watch("s", ["a", "b"]))
  "watch #s a#"            => :request(:watch("#s", ["a#"]))
  "#ann: put k v"          => :blank
  "ann: put #k #v"         => :step("ann", :put("#k", "#v"))
  "table: begin"           => :step("table", :begin)
}

test "a malformed line is refused" {
  expect parse([0xff]) fails :not_utf8
  expect parse("ack search {each("-1", "x", "99999999999999999999")}") fails :bad_position
  expect parse("ack search 1 {each("-1", "x")}") fails :bad_revision
  expect parse("rewind search {each("-1", "1.5", "x")}") fails :bad_position
  expect parse(
    each("watch", "ack search 1 2 3", "rewind search", "rewind search 1 0")
  ) fails :unknown_line
  expect parse(each("begin", ": begin", "ann:begin")) fails :unknown_line
  expect parse(
    each("ann:", "ann: put k", "ann: rollback to", "ann: commit now", "ann: get a b")
  ) fails :unknown_step
}

test "any space that separates words also ends a key" (byte: u8) {
  parsed = parse(concat(["ann: put k", [byte], "v w"])) catch _ { return }
  expect parsed is :step(_, :put(key, value))
    and (key, value) == if byte.is_space() { ("k", "v w") } else { ("k{Char(byte)}v", "w") }
}

test "no command takes a comment for its operands" {
  command = each(
    "checkpoint",
    "table",
    "status",
    "subscribe",
    "watch",
    "unsubscribe",
    "feed",
    "ack",
    "rewind",
  )
  line = "{command}{each("", " s", " s 1", " s 1 2", " #s a#")}"
  _ = parse(line) catch _ { return }
  commented = "{line}{each(" ", "\t")}{each("#", "#note", "# all keys")}"
  expect parse(commented) fails _
}
