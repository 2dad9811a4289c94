// Measures a printed page by a table of its own, so that a slip in the program's reading of columns
// can't hide one in a fit.

// Words that aren't ASCII, each with the columns that it takes.
pub const unusual_words = Map.of_pairs([
  (Text("雨"), 2),
  ("夜の雨", 6),
  ("e\u{301}", 1),
  ("cafe\u{301}", 4),
  ("\u{301}a", 1),
  ("\u{1f469}\u{200d}\u{2695}\u{fe0f}", 2),  // a nurse, as one emoji
  ("\u{301}", 0),
])

// These can't be seen, so they aren't words.
pub const invisible: List<Text> = [
  "\u{200b}",
  "\u{200c}\u{200d}",
  "\u{200e}",
  "\u{2060}",
  "\u{fe0f}",
  "\u{200b}\u{feff}",
]

// A word on a page. It takes the columns `start..end`, and `is_first` if it begins its line.
pub data Spot { word: Text, line: Int, start: Int, end: Int, is_first: Bool }

pub fn spots(text: Str) -> List<Spot> {
  var found = List<Spot>()
  for line, content in text.lines() {
    var start = 0, word = "", is_first = true
    for character in "{content} ".chars {
      if character is not ' ' | '\t' | '\u{a0}' | '\u{2003}' | '\u{3000}' {
        word.push_char(character)
        continue
      }

      if invisible.has(word) { word.clear() }

      if not word.is_empty() {
        end = start + (unusual_words.get(word) else word.size)
        found.push(Spot { word, line, start, end, is_first })
        (start, word, is_first) = (end, "", false)
      }

      start = match character {
        '\t' => (start + 1).round_up(8)
        '\u{3000}' => start + 2
        else => start + 1
      }
    }
  }

  found
}

pub fn width_of(text: Str) -> Int { spots(text).map(spot => spot.end).max() else 0 }

pub fn words_by_line(text: Str) -> List<List<Text>> {
  var lines = text.lines().map(_ => List<Text>())
  for spot in spots(text) { lines[spot.line].push(spot.word) }
  lines
}

// The same poem, written with plain spaces, none at the end of a line, and LF.
pub fn in_plain_spaces(text: Str) -> Text {
  var lines = text.lines().map(_ => Text("")), end = 0
  for spot in spots(text) {
    lines[spot.line].add(" ".repeat(spot.start - if spot.is_first { 0 } else { end }) + spot.word)
    end = spot.end
  }

  lines.map(line => "{line}\n").join("")
}
