fn picked(written: Str) -> Text {
  poem = Poem.read("so warM air\n      Old\n\n  the Night\nno\n")
  words(poem, written).map(word => poem.words[word].text).join(" ")
}

test picked {
  "1-4:7"   => "warM Old Night"
  "4,1,1:7" => "warM Night"
  "1,5:1"   => "so no"
}

test "a place with no word is refused" {
  expect picked("1-5:7") fails :no_word(5)
  expect picked("1-2:8") fails :no_word(1)
  expect picked("1-2:6") fails :no_word(2)
  expect picked("1-6:7") fails :no_such_line(6)
  expect picked("2-3:7") fails :too_few_words
}

test "what isn't LINES:COLUMN is refused" {
  expect picked(each("", "1-2", ":7", "2-1:7", "0-2:7", "1-2:0", "1-:7", "a:b")) fails :malformed
}

test "both columns of a wide character are part of its word, and an accent takes none" {
  poem = Poem.read("雨 a\ne\u{301}e b\n")
  expect words(poem, each("1-2:1", "1-2:2")) == [0, 2]
  expect words(poem, "1-2:3") fails :no_word(1)
  expect words(poem, "1-2:4") == [1, 3]
}
