fn fitted(text: Str, width: Int) -> Text {
  poem = Poem.read(text)
  poem.write(fit(poem, width))
}

test "a poem that fits keeps its spacing" {
  text = "   rain     on\n\n         the   glass\n"
  expect fitted(text, each(20, 21, Int.max_value())) == text
  expect fitted("", 1) == ""
}

test "gaps shrink in proportion" {
  expect fitted("a      b            c\n", 12) == "a   b      c\n"
}

test "a small gap stays a pause while a large one can shrink" {
  expect fitted("a  b                    c\n", 8) == "a  b   c\n"
}

test "a word in the middle of the page stays in the middle" {
  expect fitted("a                   c\n\n          b\n", 11) == "a         c\n\n     b\n"
}

test "one full line doesn't flatten the others" {
  expect fitted("aaaaa  bbbbb\nc      d\n", 11) == "aaaaa bbbbb\nc     d\n"
}

test "a poem that can't fit is refused" {
  expect fitted("a   b\n", 2) fails TooWide { narrowest: 3 }
}
