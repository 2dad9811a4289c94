// Tries the reading on random poems, for what a chance word or gap mustn't change. The other random
// tests start from the relationships that were listed, so they can't tell that one is missing.
import random
import ./poem { Poem }
import ./reading { Reading }
import ./relationship { Kind }
import ./toolbox/measuring { Spot, spots }

// The words of each relationship of one kind.
fn listed(kind: Kind, text: Str) -> List<List<Size>> {
  Reading.of(Poem.read(text)).relationships
    .filter(found => found.kind == kind)
    .map(found => found.words)
}

// The lines of each center, counting from `top`.
fn centers(lines: [Text], top: Int) -> List<List<Int>> {
  text = lines.join("\n")
  page = spots(text)
  listed(:center, text).map(words => words.map(word => top + page[word].line))
}

// Most lines are within a column of the middle of the page.
fn random_centered_lines(edit rng: random.Rng) -> List<Text> {
  List.filled_by(3 + rng.below(7), _ => {
    phrase = ["", "a", "ab", "abc", "long", "a long", "ab long", "a  b"][rng.below(8)]
    " ".repeat((20 + rng.below(4) - phrase.size) / 2 + rng.below(8) / 7) + phrase
  })
}

test "lines that are centered by themselves are in one center, whatever is around" (seed: u32) {
  var rng = random.new(seed)
  for _ in 0..10 {
    lines = random_centered_lines(edit rng)
    trace(lines.join("\n"))
    found = centers(lines, 0)
    var centered = Set<Int>()
    for end in 3..=lines.size {
      for top in 0..=end - 3 {
        for alone in centers(lines[top..end], top) {
          expect found.count(center => alone.all(line => center.has(line))) == 1
          if are_centered(alone.map(line => lines[line])) { centered.extend(alone) }
        }
      }
    }

    // No line is listed twice, or without some others that it's centered on.
    expect found.join([]) == centered.keys().sorted()
  }
}

// Whether each line's middle is within half a column of the first's.
fn are_centered(lines: [Text]) -> Bool {
  twice_middles = lines.map(line => 2 * line.size - line.trim().size)
  twice_middles.all(middle => (middle - twice_middles[0]).abs() <= 1)
}

// Column 6 begins a line, or follows a gap, or is inside a phrase, or is crossed by a word.
fn random_column(edit rng: random.Rng) -> Text {
  lines = ["", "", "      x", "      y", "a     x", "ab    y", "a bcd x", "  bcd z", "all across"]
  List.filled_by(2 + rng.below(14), _ => lines[rng.below(lines.size)]).join("\n")
}

fn are_in_one_stanza(page: [Spot], above: Size, below: Size) -> Bool {
  lines = Set.of(page[above..below + 1].map(spot => spot.line))
  lines.size == page[below].line - page[above].line + 1
}

fn begins_phrase(page: [Spot], word: Size) -> Bool {
  page[word].is_first or page[word].start - page[word - 1].end > 1
}

// Each two phrases that begin in one column, at most four lines apart, with no other between them.
fn stacked_phrases(page: [Spot]) -> List<(Size, Size)> {
  phrases = List.filled_by(page.size, word => Size(word)).filter(word => begins_phrase(page, word))
  phrases.filter_map(above => {
    below = try phrases.first_where(word => word > above and page[word].start == page[above].start)
    if page[below].line - page[above].line <= 4 { (above, below) } else { none }
  })
}

// The words that these relationships hold in line with `word`, even by way of each other.
fn tied_to(word: Size, ties: [List<Size>]) -> Set<Size> {
  var tied = Set.of([word])
  for _ in ties {
    for tie in ties {
      if tie.any(other => tied.has(other)) { tied.extend(tie) }
    }
  }

  tied
}

test "no alignment ties stanzas that a margin does, and no phrase is let go" (seed: u32) {
  var rng = random.new(seed)
  for _ in 0..10 {
    text = random_column(edit rng)
    trace(text)
    (page, alignments) = (spots(text), listed(:align, text))
    for words in alignments {
      firsts = words.filter(word => page[word].is_first)
      expect words.size >= 2 and firsts.size < words.size
      expect firsts.all(word => are_in_one_stanza(page, firsts[0], word))
    }

    ties = alignments + listed(:margin, text) + listed(:voices, text)
    for (above, below) in stacked_phrases(page) {
      expect tied_to(above, ties).has(below)
      if are_in_one_stanza(page, above, below) {
        expect ties.any(tie => tie.has(above) and tie.has(below))
      }
    }
  }
}

// Each line has a few gaps, of very different widths.
fn random_gaps(edit rng: random.Rng) -> Text {
  var text = ""
  for _ in 0..3 + rng.below(5) {
    text.add(" ".repeat(rng.below(3) * rng.below(6)))
    for _ in 0..rng.below(5) {
      text.add("a".repeat(1 + rng.below(6)) + " ".repeat(1 + rng.below([3, 14][rng.below(2)])))
    }

    text.add("\n")
  }

  text
}

// Whether two gaps share some columns, which no word between them stands in. A gap is known by the
// word after it.
fn runs_into(page: [Spot], above: Size, below: Size) -> Bool {
  (top, bottom) = (page[above].line, page[below].line)
  start = max(page[above - 1].end, page[below - 1].end)
  end = min(page[above].start, page[below].start)
  top < bottom <= top + 4
    and start < end
    and not page.any(spot => top < spot.line < bottom and spot.start < end and spot.end > start)
}

test "three gaps that run into each other are a channel, unless one is spoken for" (seed: u32) {
  var rng = random.new(seed)
  for _ in 0..20 {
    text = random_gaps(edit rng)
    trace(text)
    (page, channels) = (spots(text), listed(:channel, text))
    for gaps in channels {
      expect gaps.size >= 3
      for at in 1..gaps.size { expect runs_into(page, gaps[at - 1], gaps[at]) }
    }

    taken = (channels + listed(:voices, text)).join([])
    expect Set.of(taken).size == taken.size

    free = List
      .filled_by(page.size, word => Size(word))
      .filter(word => begins_phrase(page, word) and not page[word].is_first and not taken.has(word))
    for gap in free {
      expect not free.any(above => runs_into(page, above, gap))
        or not free.any(below => runs_into(page, gap, below))
    }
  }
}

test "no alignment has two words of a voice, and a word outside is tied to the nearest" (
  seed: u32,
) {
  var rng = random.new(seed)
  for _ in 0..10 {
    text = random_column(edit rng)
    trace(text)
    (page, alignments) = (spots(text), listed(:align, text))
    for voice in listed(:voices, text) {
      expect alignments.all(words => words.count(word => voice.has(word)) <= 1)

      // This goes by the margin or by an alignment, so it holds if the voice is released.
      ties = alignments + listed(:margin, text)
      for (above, below) in stacked_phrases(page) {
        if voice.has(above) != voice.has(below) { expect tied_to(above, ties).has(below) }
      }
    }
  }
}
