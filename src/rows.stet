// The table.

pub type Rows = Map<Text, Text>

// Gives a key a value, or removes it.
pub fn set(edit rows: Rows, key: Str, take value: Text?) {
  claim rows.get(key) == old value
  claim every other: Text { other == key or rows.get(other) == (old rows).get(other) }

  if take value is some(text) { rows[key] = text } else { _ = rows.swap_remove(key) }
}
