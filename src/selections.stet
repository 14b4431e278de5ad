// Which keys a subscriber follows.

// In order, and without repeats. None at all means every key.
pub type Prefixes = List<Text>

pub fn tidy(words: [Text]) -> Prefixes {
  claim every word: Text { result.has(word) == words.has(word) }
  claim every i in 1..result.size { result[i - 1] < result[i] }

  var prefixes = words.sorted()
  prefixes.dedup()
  prefixes
}

// The rule, for claims alone.
pub spec fn follows(prefixes: [Text], key: Str) -> Bool {
  prefixes.is_empty() or any prefix in prefixes { prefix.bytes.is_prefix_of(key.bytes) }
}

// The keys that a reader wants.
pub type Selection { pub readonly prefixes: Prefixes }

pub fn Selection.all() -> Selection { Selection.under([]) }

pub fn Selection.under(prefixes: Prefixes) -> Selection { Selection { prefixes } }

pub fn Selection.has(self, key: Str) -> Bool {
  claim result == follows(@prefixes, key)

  @prefixes.is_empty() or @prefixes.any(prefix => key.starts_with(prefix))
}
