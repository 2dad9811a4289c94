fn picked(written: Str) -> List<Size> { lines(Poem.read("\na b\nc\n \u{200b}\nd\n\n"), written) }

test picked {
  "3"      => [2]
  "5, 3,5" => [4, 2, 4]
}

test "a card can only begin at a line of words, and not at the first" {
  expect picked("1") fails :blank(1)
  expect picked("2") fails :at_the_top(2)
  expect picked("3,4") fails :blank(4)
  expect picked("6") fails :blank(6)
  expect picked("7") fails :no_such_line(7)
  expect picked("0") fails :no_such_line(0)
  expect picked("-3") fails :no_such_line(-3)
}

test "what isn't a list of lines is refused" {
  expect picked(each("", "3,", "3-5", "three", "3.0")) fails :malformed
}
