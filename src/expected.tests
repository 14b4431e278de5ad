// Builds the lines that tests expect the commands to print. It shares no code with output.stet, or
// a slip there would change both.
import json

pub fn committed(session: Str, position: Int) -> Text {
  "\{\"type\":\"committed\",\"session\":\"{session}\",\"position\":{position}}\n"
}

pub fn subscribed(name: Str, position: Int) -> Text {
  "\{\"type\":\"subscribed\",\"name\":\"{name}\",\"position\":{position}}\n"
}

pub fn watching(name: Str, position: Int, revision: Int) -> Text {
  "\{\"type\":\"watching\",\"name\":\"{name}\",\"position\":{position},\"revision\":{revision}}\n"
}

pub fn rewound(name: Str, position: Int) -> Text {
  "\{\"type\":\"rewound\",\"name\":\"{name}\",\"position\":{position}}\n"
}

pub fn snapshot(position: Int, table: [(Str, Str)]) -> Text {
  var text = "\{\"type\":\"snapshot_begin\",\"position\":{position}}\n"
  for (key, value) in table {
    text.add("\{\"type\":\"row\",\"key\":\"{key}\",\"value\":\"{value}\"}\n")
  }

  text + "\{\"type\":\"snapshot_end\",\"position\":{position}}\n"
}

// What a feed prints for a transaction. Each change is a key, its old value and its new one.
pub fn transaction(position: Int, session: Str, changes: [(Str, Str?, Str?)]) -> Text {
  var text = "\{\"type\":\"begin\",\"position\":{position},\"session\":\"{session}\"}\n"
  for (key, before, after) in changes {
    values = "\"before\":{quoted(before)},\"after\":{quoted(after)}"
    text.add("\{\"type\":\"change\",\"key\":\"{key}\",{values}}\n")
  }

  text + "\{\"type\":\"commit\",\"position\":{position}}\n"
}

fn quoted(value: Str?) -> Text {
  if value is some(text) { "\"{text}\"" } else { "null" }
}

// What a feed prints for a watch. A key that has no value is dropped.
pub fn watched(position: Int, revision: Int, prefixes: [Text], keys: [(Str, Str?)]) -> Text {
  place = "\"position\":{position},\"revision\":{revision}"
  listed = prefixes.map(prefix => json.quote(prefix)).join(",")
  var text = "\{\"type\":\"watch_begin\",{place},\"prefixes\":[{listed}]}\n"
  for (key, value) in keys {
    text.add(
      if value is some(held) {
        "\{\"type\":\"row\",\"key\":\"{key}\",\"value\":\"{held}\"}\n"
      } else {
        "\{\"type\":\"drop\",\"key\":\"{key}\"}\n"
      }
    )
  }

  text + "\{\"type\":\"watch_end\",{place}}\n"
}

pub fn progress(position: Int) -> Text { "\{\"type\":\"progress\",\"position\":{position}}\n" }
