// Stories that were given with tickets, and a database from before prefixes and watches.
import codec
import server/scenarios { run_command, write_file }
import ./expected { committed, progress, snapshot, subscribed, transaction, watched, watching }
import ./harness { copy_database, lines, put, restore_database, succeed, with_database }

with scenarios

const opening = """
  subscribe audit user: order: user:
  watch audit order: cart: order:
  status
  unsubscribe audit
  ann: begin
  ann: put product:tea 3.00
  ann: put brand:acme Acme
  ann: put order:1 tea
  ann: put Product:old 9.00
  ann: commit
  subscribe search product:t product:
  bo: begin
  bo: put order:2 tea
  bo: savepoint s
  bo: put product:jam 4.00
  bo: rollback to s
  bo: commit
  ann: begin
  ann: put product:tea 3.20
  ann: put brand:zest Zest
  ann: put product:scone 2.50
  ann: commit
  bo: begin
  bo: delete order:1
  bo: commit
  feed search

  """

const first_watch = """
  ack search 4
  feed search
  cy: begin
  cy: put brand:acme Acme Ltd
  cy: put product:scone 2.60
  ann: begin
  ann: put brand:zest Zest Co
  ann: commit
  watch search product:t brand:
  cy: commit
  checkpoint
  feed search

  """

test "a search team follows its products, and changes its mind three times" {
  with_database(() => {
    start = snapshot(1, [("product:tea", "3.00")])
      + transaction(3, "ann", [("product:tea", "3.00", "3.20"), ("product:scone", none, "2.50")])
    expect succeed("run", opening)
      == subscribed("audit", 0)
        + watching("audit", 0, 1)
        + `{"type":"status","position":0,"checkpoint":0,"log_start":0,"log_end":0,"open_since":null,`
        + `"subscribers":[{"name":"audit","position":0,"needs_snapshot":true,"needs_log_from":0,`
        + lines([`"prefixes":["cart:","order:"],"revision":0}]}`])
        + committed("ann", 1)
        + subscribed("search", 1)
        + committed("bo", 2)
        + committed("ann", 3)
        + committed("bo", 4)
        + start
        + progress(4)
    expect succeed("feed search --limit 1") == start

    brands = watched(
      5,
      1,
      ["brand:", "product:t"],
      [("brand:acme", "Acme"), ("brand:zest", "Zest Co"), ("product:scone", none)],
    ) + transaction(6, "cy", [("brand:acme", "Acme", "Acme Ltd")])
    expect succeed("run", first_watch)
      == committed("ann", 5) + watching("search", 5, 1) + committed("cy", 6) + brands

    refused = run_command("db ack search 6")
    expect refused.exit_code == 1 and refused.stdout == ""
    expect succeed("watch search") == watching("search", 6, 2)

    everything =
      watched(6, 2, [], [("Product:old", "9.00"), ("order:2", "tea"), ("product:scone", "2.60")])
    dropped: [Str] = ["Product:old", "brand:acme", "brand:zest", "product:scone"]
    orders = watched(6, 3, ["order:", "product:tea"], dropped.map(key => (key, none))) + progress(7)
    expect succeed("run", lines([
      "watch search order: product:tea",
      "bo: begin",
      "bo: delete brand:zest",
      "bo: commit",
      "ack search 5",
      "checkpoint",
      "feed search",
    ])) == watching("search", 6, 3) + committed("bo", 7) + brands + everything + orders

    last =
      lines(["ack search 6 2", "ack search 6 2", "feed search", "ack search 7 3", "feed search"])
    cut = run_command("db run", input: last + "watch search")
    expect cut.exit_code == 2 and cut.stdout == orders and cut.stderr.contains("break")
  })
}

test "a shop gets past a cut log, and two comments that aren't on lines of their own" {
  with_database(segment_bytes: 200, () => {
    scone = "2.50 with jam and cream, or 2.00 plain, until the end of the month"
    _ = succeed(
      "run",
      lines(
        ["subscribe search", "ack search 0"]
          + ["ann: begin", "ann: put tea 3.00", "ann: commit"]
          + ["ann: begin", "ann: put jam 4.00", "ann: commit", "checkpoint"]
          + ["ann: begin", "ann: put tea 3.20", "ann: commit"]
          + ["bo: begin", "bo: put scone {scone}", "bo: rollback"]
      ),
    )
    write_file("db/log-000000000001", "")
    expect succeed("table") == snapshot(3, [("jam", "4.00"), ("tea", "3.20")])
    expect succeed("checkpoint") == ""

    special: List<Text> = [
      "cy: begin",
      "cy: put #special soup # today only",
      "cy: commit",
      "checkpoint",
    ]
    late = run_command("db run", input: lines(special + ["subscribe late # all keys", "table"]))
    expect late.exit_code == 2 and late.stderr.contains("line 5")
    expect late.stdout == committed("cy", 4)

    write_file("db/log-000000000001", "")
    fed = run_command("db feed search")
    expect fed.exit_code == 3 and fed.stderr.contains("damaged")
    expect fed.stdout
      == transaction(1, "ann", [("tea", none, "3.00")])
        + transaction(2, "ann", [("jam", none, "4.00")])
        + transaction(3, "ann", [("tea", "3.00", "3.20")])

    expect succeed("subscribe tags #") == subscribed("tags", 4)
    tags = run_command(
      "db run",
      input: "subscribe late\nfeed tags\nwatch tags tea #and jam\nfeed tags\n",
    )
    expect tags.exit_code == 2 and tags.stderr.contains("line 3")
    expect tags.stdout == subscribed("late", 4) + snapshot(4, [("#special", "soup # today only")])
  })
}

test "a subscriber who starts anew after the database is restored gets just its rows" {
  with_database(() => {
    _ = succeed("run", lines(["subscribe s"] + put("a", "1") + ["ack s 1"]))
    backup = copy_database()
    _ = succeed("run", lines(put("lost", "1") + ["ack s 2"]))
    restore_database(backup)
    _ = succeed("run", lines(put("b", "1") + put("c", "1")))

    // The old position is believed, which is why README.md rules it out.
    if each(false, true) { _ = succeed("ack s 2 0") }
    _ = succeed("run", "unsubscribe s\nsubscribe s\n")
    expect succeed("feed s") == snapshot(3, [("a", "1"), ("b", "1"), ("c", "1")])
  })
}

// As the last release wrote them. Both subscribers are at position 1, and `fresh` needs its
// snapshot.
const old_files: List<(Text, Text)> = [
  (
    "catalog",
    "660bc68fbb859b52ed63aa79f7a075ae8302c745dd70ef182a01182a182a8302c745dd70ef185602"
      + "18566445667265736882694139d18302c745dd70ef182a01182a8302c745dd70ef182a01182a4673"
      + "656172636882694139d1e08302c745dd70ef182a01182a1a000040",
  ),
  (
    "log-000000000000",
    "052c5ab294c14ae2417710c4318670c220730083a76679a07bc741314161e006294624eec3b7e300"
      + "01e005b9a54570c14ae2417711ded991d7c22073182a83a76679a07bc741324162e0079cc58596c3"
      + "b7e3182a02e0",
  ),
  ("table-000000000001", "0755425384c275594161413104fd29cb11c1241f01"),
]

test "a database from before prefixes opens, and its subscribers follow every key at revision 0" {
  with_database(() => {
    for (name, digits) in old_files {
      write_file("db/{name}", codec.from_hex(digits) else panic("those are hex digits"))
    }

    expect succeed("status").count(`"needs_log_from":42,"prefixes":[],"revision":0}`) == 2
    rest = transaction(2, "w", [("b", none, "2")])
    expect succeed("feed fresh") == snapshot(1, [("a", "1")]) + rest
    expect succeed("watch search b") == watching("search", 2, 1)
    expect succeed("feed search") == rest + watched(2, 1, ["b"], [("a", none)])
  })
}
