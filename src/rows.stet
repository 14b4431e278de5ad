// The table.
import ./frames { Damaged }
import ./records { Change }

pub type Rows = Map<Text, Text>

// Gives a key a value, or removes it.
pub fn set(edit rows: Rows, key: Str, take value: Text?) {
  claim rows.get(key) == old value
  claim every other: Text { other == key or rows.get(other) == (old rows).get(other) }

  if take value is some(text) { rows[key] = text } else { _ = rows.swap_remove(key) }
}

// Replays a change, as a subscriber does.
pub fn apply(edit rows: Rows, change: Change) {
  claim succeeds == ((old rows).get(change.key) == change.before)
  claim if succeeds { rows.get(change.key) == change.after }
  claim every other: Text {
    other == change.key or rows.get(other) == (old rows).get(other)
  }

  if rows.get(change.key) != change.before {
    fail Damaged { problem: "the log doesn't match the table" }
  }

  set(edit rows, change.key, change.after)
}
