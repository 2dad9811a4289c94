// The words of each relationship of one kind, as in "a b, c d".
fn found(kind: relationship.Kind, lines: [Str]) -> Text {
  poem = Poem.read(lines.join("\n"))
  Reading.of(poem).relationships
    .filter(relationship => relationship.kind == kind)
    .map(relationship => relationship.words.map(word => poem.words[word].text).join(" "))
    .join(", ")
}

test "lines that begin in the same column share a margin, however far apart" {
  expect found(:margin, ["a", "  b", "", "", "", "", "c", " d", "  e"]) == "a c, b e"
}

test "words after a gap are aligned if they're near each other, or the same" {
  expect found(:align, ["a    b", "unbroken", "c    d"]) == "b d"
  expect found(:align, ["a    b", "", "", "", "", "c    d"]) == ""
  expect found(:align, ["a    Hush", "", "", "", "", "c    hush"]) == "Hush hush"
}

test "a word inside a phrase is aligned with a phrase that hangs under it" {
  expect found(:align, ["I remember rain", "           wind", "           snow"])
    == "rain wind snow"
}

test "a repeated word is aligned, unless its phrases already are" {
  expect found(:align, ["under the bed", "   in the dark"]) == "the the"
  expect found(:align, ["I am here", "I am gone"]) == ""
}

test "words that line up by chance inside phrases aren't aligned" {
  expect found(:align, ["the rain fell", "and then rose"]) == ""
  expect found(:align, ["ab  c", "", "the rain", "", "de  f"]) == "c f"
  expect found(:align, ["ab  c", "the rain", "", "de  f"]) == "c f"
}

test "phrases with a margin and a gutter are a voice, and aren't listed again as aligned" {
  lines = ["a a    x", "b", "", "       y", "c c c  z"]
  expect found(:voices, lines) == "x y z" and found(:align, lines) == ""
}

test "two voices may take turns, but a staircase isn't a voice" {
  expect found(:voices, ["a", "    x", "b", "    y", "c", "    z"]) == "x y z"
  expect found(:voices, ["a", "   b", "      x", "a", "   b", "      y", "a", "   b", "      z"])
    == ""
}

test "a line across the gutter ends a voice" {
  lines = ["a   x", "b   y", "across", "c   z"]
  expect found(:voices, lines) == "" and found(:align, lines) == "x y z"
}

test "three gaps that run into each other are a channel, even if it winds" {
  expect found(:channel, ["a     x", "bbb     y", "cc   z"]) == "x y z"
  expect found(:channel, ["a   x", "bbb   y", "ccccc   z"]) == "x y z"
  expect found(:channel, ["a     x", "bbb     y"]) == ""
}

test "a channel passes a short line, but not a line across it" {
  expect found(:channel, ["a     x", "b", "", "ccc     y", "dd   z"]) == "x y z"
  expect found(:channel, ["a     x", "bb bb bb", "ccc     y", "dd   z"]) == ""
}

test "a voice's gutter isn't listed again as a channel" {
  expect found(:channel, ["a    x", "b    y", "c    z"]) == ""
}

test "three lines that move one way are steps" {
  expect found(:steps, ["aaaa", "  bbbb", "", "   cccc", " dddd", "eeee"])
    == "aaaa bbbb cccc, cccc dddd eeee"
  expect found(:steps, ["aaaa", "  bbbb", "cccc", "  dddd"]) == ""
  expect found(:steps, ["aaaa", "  bbbb", "", "", "    cccc"]) == ""
}

test "a line that drops from the end of another is a step, unless it's a voice's turn" {
  expect found(:steps, ["a a", "    b", "c"]) == "a b"
  expect found(:steps, ["a", "    x", "b", "    y", "c", "    z"]) == ""
}

test "a line on an even stair doesn't hang from the word that happens to be above it" {
  expect found(:align, ["the rain", "    falling", "        on"]) == ""
  expect found(:align, ["the rain", "    falling", "          on"]) == "rain falling"
}

test "a channel under two voices is a relationship of its own" {
  expect found(:channel, ["a    x", "b    y", "c    z", "", "d     u", "e      v", "f   w"])
    == "u v w"
}

test "three phrases that are flush right have aligned ends" {
  expect found(:ends, ["a      xx", "b   y yyy", "        z"]) == "xx yyy z"
  expect found(:ends, ["a      xx", "b   y yyy"]) == ""
  expect found(:ends, ["one", "two", "six"]) == ""
}

test "three lines with the same middle are centered" {
  expect found(:center, ["aaaaa aa", "  bbb", "   cc", "d"]) == "aaaaa bbb cc"
  expect found(:center, ["aaaaa aa", "  b  b", "   cc"]) == ""
  expect found(:center, ["one", "two", "four"]) == ""
}

test "centered runs that share a line are one center, and those that only meet are two" {
  expect found(:center, ["   aa", " bbbbb", "   c", " dddd", "  eee"]) == "aa bbbbb c dddd eee"
  expect found(:center, ["aaaaa", " bbb", "  c", "    d", "   eee", "  fffff"])
    == "aaaaa bbb c, d eee fffff"
}

test "an alignment is only broken between stanzas that both have it as a margin" {
  expect found(:align, ["a a b", "    c", "", "d d e", "    f"]) == "b c, e f"
  expect found(:align, ["a a b", "    c", "", "d   e"]) == "b c e"
  expect found(:align, ["    a", "across", "", "b   c", "", "across", "    d"]) == "a c"
}

test "a word above or below a voice is aligned with just its nearest word" {
  lines = ["a aa u", "b    x", "c    y", "d    z", "across", "e    v"]
  expect found(:voices, lines) == "x y z" and found(:align, lines) == "u x, z v"
}
