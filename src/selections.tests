expect tidy(["b", "é", "ab", "B", "a", "b"]) == ["B", "a", "ab", "b", "é"]

test "a key is followed if it begins with a prefix, byte for byte" {
  wanted = Selection.under(["brand:", "product:", "product:t", "é"])
  expect wanted.has(each("brand:", "product:jam", "product:tea", "éclair"))
  expect not wanted.has(each("brand", "Brand:", "my-brand:", "eclair", "è"))
  expect Selection.all().has("tea")
}
