// The random poems that several suites draw on.
import random
import ../poem { Poem }
import ../reading { Reading }
import ./measuring { invisible, spots, unusual_words, width_of }

// Words often begin on a multiple of four, so that every kind of relationship is common.
pub fn random_poem(edit rng: random.Rng) -> Text {
  var text = ""
  for _ in 0..rng.below(9) {
    var line = ""
    for _ in 0..rng.below(4) {
      if not line.is_empty() { line.add(" ") }
      if rng.below(3) > 0 { line.add(" ".repeat(rng.below(7))) }
      if rng.below(2) > 0 { line = line.pad_end(line.size.round_up(4)) }
      line.add(["a", "b", "ab", "abc", "long"][rng.below(5)])
    }

    text.add("{line}\n")
  }

  text
}

test "the random poems have every kind of relationship that can be found" {
  var rng = random.new(1), kinds = Set<Text>()
  for _ in 0..2_000 {
    for found in Reading.of(Poem.read(random_poem(edit rng))).relationships {
      _ = kinds.add(found.kind.name)
    }
  }

  expect kinds.keys().sorted()
    == ["align", "center", "channel", "ends", "margin", "steps", "voices"]
}

const spaces: List<Text> = [" ", " ", "  ", "   ", "\t", "\u{a0}", "\u{2003}", "\u{3000}"]

pub fn random_unusual_poem(edit rng: random.Rng) -> Text {
  words = unusual_words.keys() + ["a", "long", invisible[rng.below(invisible.size)]]
  var text = ""
  for _ in 0..rng.below(7) {
    for count in 0..rng.below(4) {
      for _ in 0..rng.below(2) + min(count, 1) { text.add(spaces[rng.below(spaces.size)]) }
      text.add(words[rng.below(words.size)])
    }

    text.add(["\n", "\r\n", "\t\n"][rng.below(3)])
  }

  text
}

// Rewrites some of a poem's spaces as blank characters that take the same columns.
pub fn with_blanks(text: Str, edit rng: random.Rng) -> Text {
  var rewritten = ""
  for character in text.chars {
    if character != ' ' {
      rewritten.push_char(character)
    } else if rewritten.ends_with(" ") and rng.below(2) == 0 {
      _ = rewritten.pop()
      rewritten.add("\u{3164}")
    } else {
      rewritten.add([" ", " ", "\u{2800}", "\u{ffa0}"][rng.below(4)])
    }
  }

  rewritten
}

// Each line has two words, and the gap between them drifts from side to side.
pub fn random_channel(edit rng: random.Rng) -> Text {
  var text = ""
  for _ in 0..3 + rng.below(4) {
    if rng.below(4) == 0 { text.add("{" ".repeat(rng.below(12))}a\n") }
    (left, right) = ("a".repeat(1 + rng.below(7)), "b".repeat(1 + rng.below(7)))
    text.add("{left}{" ".repeat(2 + rng.below(5))}{right}\n")
  }

  text
}

// Two voices that speak together or in turn. The first sometimes runs up to the second, or past it.
pub fn random_voices(edit rng: random.Rng) -> Text {
  column = 10
  var text = ""
  for _ in 0..4 + rng.below(5) {
    left = "a".repeat([0, 0, 0, 1, 2, 3, 5, 8, 9, 10, 11][rng.below(11)])
    has_right = left.size < column and rng.below(3) > 0
    text.add(if has_right { left.pad_end(column) + "b".repeat(1 + rng.below(7)) } else { left })
    text.add("\n")
  }

  text
}

// Flights of steps to either side, which are mostly even, and whose indents fall among each
// other's.
pub fn random_stairs(edit rng: random.Rng) -> Text {
  var text = ""
  for _ in 0..2 + rng.below(2) {
    var lines = List<Text>(), indent = rng.below(4), step = 1 + rng.below(6)
    for _ in 0..3 + rng.below(3) {
      lines.push(" ".repeat(indent) + "a".repeat(1 + rng.below(12)))
      if rng.below(5) == 0 { step = 1 + rng.below(6) }
      indent += step
    }

    if rng.below(3) == 0 { lines.reverse() }
    text.add(lines.join(["\n", "\n\n"][rng.below(2)]) + "\n\n\n")
  }

  text
}

// A word hangs under the middle of a phrase, so it may hold that half to the right. Below them is a
// long line, which has to begin right of the phrase, and so pushes the other half to the left.
pub fn random_hanging_words(edit rng: random.Rng) -> Text {
  words = unusual_words.keys() + ["a", "long"]
  var text = ""
  for _ in 0..1 + rng.below(2) {
    indent = " ".repeat(6 + rng.below(6))
    head = List.filled_by(1 + rng.below(2), _ => words[rng.below(words.size)]).join(" ")
    column = width_of(indent + head) + 1
    text.add("{indent}{head} long{" ".repeat(1 + rng.below(3))}a\n")
    text.add("{"a".repeat(column - 2 - rng.below(3)).pad_end(column)}b\n")
    text.add("{indent} {"c".repeat(12 + rng.below(12))}\n\n\n")
  }

  text
}

// Up to eleven lines of words, which is as many as the model can quickly try every way of cutting.
pub fn random_stanzas(edit rng: random.Rng) -> Text {
  var source = ""
  for _ in 0..3 {
    source.add(match rng.below(4) {
      0 => random_voices(edit rng)
      1 => random_unusual_poem(edit rng)
      else => random_poem(edit rng)
    })
  }

  lines = source.lines().filter(line => not spots(line).is_empty())
  lines.first_items(11)
    .map(line => ["", "", "", "", "\n", "\n\n"][rng.below(6)] + "{line}\n")
    .join("")
}

// This has short lines, so that its numbers may be wider than it is.
pub fn random_narrow_poem(edit rng: random.Rng) -> Text {
  List.filled_by(rng.below(12), _ => ["a\n", " b\n", "a b\n", "\na\n"][rng.below(4)]).join("")
}
