// Which keys a subscriber follows.

// In order, and without repeats. None at all means every key.
pub type Prefixes = List<Text>

pub fn tidy(words: [Text]) -> Prefixes {
  claim every word: Text { result.has(word) == words.has(word) }
  claim every i in 1..result.size { result[i - 1] < result[i] }

  var prefixes = words.sorted()
  prefixes.dedup()
  prefixes
}

// Whether a subscriber with those prefixes gets that key. This is for claims alone.
pub spec fn covers(prefixes: [Text], key: Str) -> Bool {
  prefixes.is_empty() or any prefix in prefixes { prefix.bytes.is_prefix_of(key.bytes) }
}

// Looks a key up once for each size of prefix, so that thousands of prefixes cost as little as a
// few.
type Index { prefixes: ProofOnly<Prefixes>, starts: Set<List<u8>>, sizes: List<Size> }
  claim every prefix in @prefixes { @starts.has(prefix.bytes) and @sizes.has(prefix.size) }
  claim every start in @starts {
    any prefix in @prefixes { start == prefix.bytes }
  }
  claim @sizes.is_empty() == @prefixes.is_empty()

fn Index.new(prefixes: Prefixes) -> Index {
  claim result.prefixes == prefixes

  var sizes: List<Size> = prefixes.map(prefix => prefix.size)
  sizes.sort()
  sizes.dedup()
  Index {
    prefixes: proof_only(prefixes),
    starts: Set.of(prefixes.map(prefix => copy prefix.bytes)),
    sizes,
  }
}

fn Index.has(self, key: Str) -> Bool {
  claim result == covers(@prefixes, key)

  @sizes.is_empty() or @sizes.any(size => size <= key.size and @starts.has(key.bytes[..size]))
}

// The keys that a reader wants: those under some prefixes, or for a watch, those that are under
// just one of its own and the earlier ones.
pub type Selection { index: Index, earlier: Index? = none }

pub fn Selection.all() -> Selection { Selection.under([]) }

pub fn Selection.under(prefixes: Prefixes) -> Selection {
  claim result.is_under(prefixes)

  Selection { index: Index(prefixes) }
}

// The keys that a watch starts or stops following.
pub fn Selection.switched(earlier: Prefixes, prefixes: Prefixes) -> Selection {
  claim result.is_switch(earlier, prefixes)

  Selection { index: Index(prefixes), earlier: Index(earlier) }
}

pub fn Selection.has(self, key: Str) -> Bool {
  @index.has(key) != (@earlier is some(earlier) and earlier.has(key))
}

pub spec fn Selection.is_under(self, prefixes: [Text]) -> Bool {
  every key: Text { @has(key) == covers(prefixes, key) }
}

pub spec fn Selection.is_switch(self, earlier: [Text], prefixes: [Text]) -> Bool {
  every key: Text { @has(key) == (covers(earlier, key) != covers(prefixes, key)) }
}
