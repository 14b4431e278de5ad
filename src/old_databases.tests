// Databases that earlier builds wrote still open.
import codec
import server/scenarios { write_file }
import ./expected { snapshot, transaction, watched, watching }
import ./harness { expect_no_rewind, lines, put, succeed, with_database }

with scenarios

// Each file is its name, and its bytes in hex.
fn with_old_database(files: [(Text, Text)], scene: fn()) {
  with_database(() => {
    for (name, digits) in files {
      write_file("db/{name}", codec.from_hex(digits) else panic("those are hex digits"))
    }

    scene()
  })
}

// From a build that had no prefixes or watches. Both subscribers are at position 1, and `fresh`
// needs its snapshot.
const before_prefixes: List<(Text, Text)> = [
  (
    "catalog",
    "660bc68fbb859b52ed63aa79f7a075ae8302c745dd70ef182a01182a182a8302c745dd70ef185602"
      + "18566445667265736882694139d18302c745dd70ef182a01182a8302c745dd70ef182a01182a4673"
      + "656172636882694139d1e08302c745dd70ef182a01182a1a000040",
  ),
  (
    "log-000000000000",
    "052c5ab294c14ae2417710c4318670c220730083a76679a07bc741314161e006294624eec3b7e300"
      + "01e005b9a54570c14ae2417711ded991d7c22073182a83a76679a07bc741324162e0079cc58596c3"
      + "b7e3182a02e0",
  ),
  ("table-000000000001", "0755425384c275594161413104fd29cb11c1241f01"),
]

test "a database from before prefixes opens, and its subscribers follow every key at revision 0" {
  with_old_database(before_prefixes, () => {
    expect succeed("status").count(`"needs_log_from":42,"prefixes":[],"revision":0}`) == 2
    rest = transaction(2, "w", [("b", none, "2")])
    expect succeed("feed fresh") == snapshot(1, [("a", "1")]) + rest
    expect succeed("watch search b") == watching("search", 2, 1)
    expect succeed("feed search") == rest + watched(2, 1, ["b"], [("a", none)])
  })
}

// From a build that had watches but no rewinds. `all` holds the whole log. `plain` and `search` are
// at position 2, and `search` has acknowledged a watch of b at position 1.
const before_rewinds: List<(Text, Text)> = [
  (
    "catalog",
    "8901df03347c859b52ed63aa79f7a075ae8302c745dd70ef1856021856008302c745dd70ef185602"
      + "18566643616c6c856941e6440e798eb939d1e06060008302c745dd70ef0000004673656172636885"
      + "6941e6440e798eb939d1e060614162018302c745dd70ef185602185645706c61696e856941e6440e"
      + "798eb939d1e06060008302c745dd70ef18560218561840",
  ),
  (
    "log-000000000000",
    "052c5ab294c14ae2417710c4318670c220730083a76679a07bc741314161e006294624eec3b7e300"
      + "01e005b9a54570c14ae2417711ded991d7c22073182a83a7",
  ),
  ("log-000000000001", "6679a07bc741324162e0079cc58596c3b7e3182a02e0"),
  ("table-000000000002", "0755425384c2755941614131073c80b9d4c275594162413204da5275dec1241f02"),
]

test "in a database from before rewinds, a watch counts as made at the acknowledged position" {
  with_old_database(before_rewinds, () => {
    _ = succeed("rewind plain 0")
    expect succeed("feed plain")
      == transaction(1, "w", [("a", none, "1")]) + transaction(2, "w", [("b", none, "2")])

    expect_no_rewind("search 0", "subscribe anew")
    _ = succeed("run", lines(put("b", "3") + ["ack search 3 1"]))
    expect_no_rewind("search 1", "subscribe anew")
    _ = succeed("rewind search 2")
    expect succeed("feed search") == transaction(3, "w", [("b", "2", "3")])
  })
}
