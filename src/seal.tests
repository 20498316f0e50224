test "only a world's own seal opens what it wrote" (contents: List<u8>) {
  (own, other) = (Seal("one"), Seal("two"))
  framed = own.wrap(contents)
  expect own.open(framed[frame.header_size..]) == contents[..]
  expect other.open(framed[frame.header_size..]) is none
}

test "either end of a write gives its world away, and a torn one isn't taken for another's" {
  (own, other) = (Seal("one"), Seal("two"))
  (framed, earlier) = (own.wrap("a state"), own.wrap("an earlier, longer state"))
  cut = each(0..=framed.size)
  expect other.finds_another(framed[..cut]) == (cut >= frame.header_size + size)
  expect other.finds_another(framed[cut..]) == (framed.size - cut >= size)
  expect not own.finds_another(concat([framed[..cut], earlier[cut..]]))
}
