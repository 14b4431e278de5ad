expect tidy(["b", "é", "ab", "B", "a", "b"]) == ["B", "a", "ab", "b", "é"]

test "a key is followed if it begins with a prefix, byte for byte" {
  wanted = Selection.under(["brand:", "product:", "product:t", "é"])
  expect wanted.has(each("brand:", "product:jam", "product:tea", "éclair"))
  expect not wanted.has(each("brand", "Brand:", "my-brand:", "eclair", "è"))
  expect Selection.all().has("tea")
}

type Letter = a | b | accent
type Word = List<Letter> where it.size <= 3

fn spelled(word: Word) -> Text {
  word.map(letter => if letter is :accent { "é" } else { "{letter.name}" }).join("")
}

test "the index finds what a search of every prefix does" (words: List<Word>, word: Word) {
  (prefixes, key) = (tidy(words.map(it => spelled(it)).filter(it => it != "")), spelled(word))
  expect Selection.under(prefixes).has(key)
    == (prefixes.is_empty() or prefixes.any(prefix => key.starts_with(prefix)))
}
