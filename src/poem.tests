fn rewritten(text: Str) -> Text {
  poem = Poem.read(text)
  poem.write(poem.columns())
}

fn columns_of(text: Str) -> List<Int> { Poem.read(text).columns() }

test columns_of {
  "  rain   on glass"           => [2, 9, 12]
  "a\tb\n\t\tc"                 => [0, 8, 16]
  "雨 rain"                     => [0, 3]
  "cafe\u{301} noir"            => [0, 5]
  "\u{a0}\u{a0}a\u{3000}b"      => [2, 5]
  "\u{2800}a\u{3164}b\u{ffa0}c" => [1, 4, 6]
  "\u{3164}\ta"                 => [8]
}

test rewritten {
  ""                   => ""
  "\n\n"               => "\n\n"
  "\n a\n\n\nb  c\n\n" => "\n a\n\n\nb  c\n\n"
  "\u{feff}a \r\n b"   => "a\n b\n"
  "ab\tc\n   \n"       => "ab      c\n\n"
  "\u{200b} a\u{200f}" => " a\u{200f}\n"
  "\u{301} \u{200b}a"  => "\u{301} \u{200b}a\n"
}

test "other Braille patterns and Hangul fillers are still letters" {
  text = "\u{2801} \u{115f} \u{115f}\u{1160} a\u{1160}b \u{3165} \u{ffa1}\n"
  expect rewritten(text) == text
}

test "words are written at the columns that they're given" {
  expect Poem.read("a     b\n\n    雨 c\n").write([0, 2, 1, 5]) == "a b\n\n 雨  c\n"
}

test "the width is that of the longest line" {
  expect Poem.read("a\n   雨  \nb").width() == 5
  expect Poem.read("\n").width() == 0
}

test "text whose words can't be placed is refused" {
  expect Poem.read([0xff]) fails :not_utf8
  expect Poem.read("a\nb\u{1b}[1m") fails :control_character(1, 0x1b)
  expect Poem.read("a\rb") fails :control_character(0, 0x0d)
  expect Poem.read("a\u{2028}b") fails :control_character(0, 0x2028)
}

test "some lines can be written without the rest" {
  poem = Poem.read("a  b\n\n  c\nd\n\n")
  columns = [0, 2, 1, 0]
  expect poem.write_lines(columns, 0, 1) == "a b\n"
  expect poem.write_lines(columns, 1, 3) == "\n c\n"
  expect poem.write_lines(columns, 2, 5) == " c\nd\n\n"
  expect poem.write_lines(columns, 2, 2) == ""
}
