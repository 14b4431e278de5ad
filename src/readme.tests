// The examples in README.md.
import server/scenarios { run_command, write_file }
import ./expected { progress, rewound, snapshot, transaction, watched }
import ./harness { lines, put, succeed, usual_segments, with_database }

with scenarios

const shop_script: [u8] = embed "../examples/shop.script"

test "the README's example, and a script that is its own subscriber" {
  with_database(() => {
    write_file("script", shop_script)
    _ = succeed("run script")
    last = transaction(3, "bo", [("scone", none, "2.50")])
    expect succeed("feed search")
      == snapshot(1, [("tea", "3.00")]) + transaction(2, "ann", [("tea", "3.00", "3.20")]) + last

    printed = succeed("run", lines(["ack search 2", "feed search", "status"]))
    expect printed == last + succeed("status")
  })
}

test "the README's example of a watch" {
  with_database(() => {
    write_file("script", shop_script)
    _ = succeed("run script")
    _ = succeed(
      "run",
      lines(["subscribe menu tea", "ack menu 3", "watch menu scone"] + put("tea", "3.40")),
    )
    expect succeed("feed menu")
      == watched(3, 1, ["scone"], [("scone", "2.50"), ("tea", none)]) + progress(4)

    expect run_command("db ack menu 4").exit_code == 1
    _ = succeed("ack menu 4 1")
    expect succeed("feed menu") == ""
    expect succeed("watch menu -- -x") != "" and succeed("status").contains(`"prefixes":["-x"]`)
  })
}

test "the README's example of a rewind" {
  with_database(segment_bytes: usual_segments, () => {
    write_file("script", shop_script)
    for command in ["run script", "ack search 3"] { _ = succeed(command) }
    expect succeed("rewind search 2") == rewound("search", 2) and succeed("ack search 2 0") == ""
    expect succeed("feed search") == transaction(3, "bo", [("scone", none, "2.50")])
  })
}
