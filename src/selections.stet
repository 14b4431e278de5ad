// Which keys a subscriber follows.

// In order, and without repeats. None at all means every key.
pub type Prefixes = List<Text>

pub fn tidy(words: [Text]) -> Prefixes {
  claim every word: Text { result.has(word) == words.has(word) }
  claim every i in 1..result.size { result[i - 1] < result[i] }

  var prefixes = words.sorted()
  prefixes.dedup()
  prefixes
}

// The rule, for claims alone.
pub spec fn follows(prefixes: [Text], key: Str) -> Bool {
  prefixes.is_empty() or any prefix in prefixes { prefix.bytes.is_prefix_of(key.bytes) }
}

// The keys that a reader wants: those under `prefixes`, or with `earlier`, those that are under
// just one of the two.
pub type Selection { pub readonly prefixes: Prefixes, pub readonly earlier: Prefixes? = none }

pub fn Selection.all() -> Selection { Selection.under([]) }

pub fn Selection.under(prefixes: Prefixes) -> Selection { Selection { prefixes } }

// The keys that a watch starts or stops following.
pub fn Selection.switched(earlier: Prefixes, prefixes: Prefixes) -> Selection {
  Selection { prefixes, earlier }
}

pub fn Selection.has(self, key: Str) -> Bool {
  claim result == (follows(@prefixes, key) != (@earlier is some(earlier) and follows(earlier, key)))

  covers(@prefixes, key) != (@earlier is some(earlier) and covers(earlier, key))
}

fn covers(prefixes: Prefixes, key: Str) -> Bool {
  prefixes.is_empty() or prefixes.any(prefix => key.starts_with(prefix))
}
