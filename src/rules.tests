// Tries the rules in NOTES.md on random poems, at every width. What's printed is measured here by
// counting bytes, so that a slip in the program's own reading of columns can't hide one in a fit.
import random
import ./blame { Blame }
import ./fitting { Request, Stance }
import ./poem { Poem }
import ./reading { Reading }
import ./relationship { Relationship }

const poems_per_run = 3

// Words often begin on a multiple of four, so that every kind of relationship is common.
fn random_poem(edit rng: random.Rng) -> Text {
  var text = ""
  for _ in 0..rng.below(9) {
    var line = ""
    for _ in 0..rng.below(4) {
      if not line.is_empty() { line.add(" ") }
      if rng.below(3) > 0 { line.add(" ".repeat(rng.below(7))) }
      if rng.below(2) > 0 { line = line.pad_end(line.size.round_up(4)) }
      line.add(["a", "b", "ab", "abc", "long"][rng.below(5)])
    }

    text.add("{line}\n")
  }

  text
}

// Each line has two words, and the gap between them drifts from side to side.
fn random_channel(edit rng: random.Rng) -> Text {
  var text = ""
  for _ in 0..3 + rng.below(4) {
    if rng.below(4) == 0 { text.add("{" ".repeat(rng.below(12))}a\n") }
    (left, right) = ("a".repeat(1 + rng.below(7)), "b".repeat(1 + rng.below(7)))
    text.add("{left}{" ".repeat(2 + rng.below(5))}{right}\n")
  }

  text
}

fn random_request(text: Str, edit rng: random.Rng) -> Request {
  poem = Poem.read(text)
  reading = Reading.of(poem)
  var stances = List<Stance>()
  for _ in reading.names { stances.push(Stance.all[rng.below(3)]) }
  Request { poem, reading, stances }
}

data Spot { line: Int, start: Int, end: Int, is_first: Bool }

fn spots(text: Str) -> List<Spot> {
  var found = List<Spot>()
  for line, content in text.lines() {
    var start = 0
    for piece in content.split(' ') {
      is_first = content[..min(start, content.size)].is_blank()
      if not piece.is_empty() {
        found.push(Spot { line, start, end: start + piece.size, is_first })
      }

      start += piece.size + 1
    }
  }

  found
}

fn words_by_line(text: Str) -> List<Text> {
  text.lines().map(line => line.words().list().join(" "))
}

fn width_of(text: Str) -> Int { text.lines().map(line => line.size).max() else 0 }

// Whether a relationship can still be seen in `now`, going by README.md's words for it.
fn is_seen(relationship: Relationship, was: [Spot], now: [Spot]) -> Bool {
  words = relationship.words
  pairs = List.filled_by(words.size - 1, at => (words[at], words[at + 1]))
  if relationship.kind == :steps and not still_drops(pairs, was, now) { return false }
  if relationship.kind == :channel and not is_still_straight(words, was, now) { return false }

  pairs.all(((a, b)) => match relationship.kind {
    :own | :margin | :align | :center => now[b].start - now[a].start == was[b].start - was[a].start
    :ends => now[a].end == now[b].end
    :voices => now[a].start == now[b].start and has_gutter(now, now[a], now[b])
    :steps => (now[b].start - now[a].start).abs() >= min((was[b].start - was[a].start).abs(), 2)
    :channel => max(now[a - 1].end, now[b - 1].end) < min(now[a].start, now[b].start)
  })
}

// The blank columns from the end of one line to the start of the other, given their first words.
fn drop_size(page: [Spot], a: Size, b: Size) -> Int {
  (left, right) = if page[a].start < page[b].start { (a, b) } else { (b, a) }
  line = page.filter(spot => spot.line == page[left].line)
  page[right].start - line[line.size - 1].end
}

fn still_drops(pairs: [(Size, Size)], was: [Spot], now: [Spot]) -> Bool {
  is_even = Set.of(pairs.map(((a, b)) => was[b].start - was[a].start)).size == 1
  if is_even and pairs.any(((a, b)) => drop_size(was, a, b) < 0) { return true }

  pairs.all(((a, b)) => match drop_size(was, a, b) {
    0 | 1 => drop_size(now, a, b) == drop_size(was, a, b)
    else => drop_size(was, a, b) < 0 or drop_size(now, a, b) > 0
  })
}

// How many columns are white all the way down these gaps, and the lines between them.
fn white_columns(page: [Spot], gaps: [Size]) -> Int {
  (top, bottom) = (page[gaps[0]], page[gaps[gaps.size - 1]])
  beside = page.filter(spot => top.line <= spot.line <= bottom.line)
  List.filled_by(top.start, column => column).count(column => {
    gaps.all(gap => page[gap - 1].end <= column < page[gap].start)
      and not beside.any(spot => spot.start <= column < spot.end)
  })
}

fn is_still_straight(gaps: [Size], was: [Spot], now: [Spot]) -> Bool {
  for end in 2..=gaps.size {
    for start in 0..end - 1 {
      stretch = gaps[start..end]
      if white_columns(was, stretch) > 0 and white_columns(now, stretch) == 0 { return false }
    }
  }

  white_columns(now, gaps) >= min(white_columns(was, gaps), 2)
}

fn has_gutter(now: [Spot], top: Spot, bottom: Spot) -> Bool {
  now
    .filter(spot => top.line <= spot.line <= bottom.line)
    .all(spot => spot.end <= top.start - 2 or spot.start >= top.start)
}

fn check_fitted(text: Str, request: Request, width: Int, columns: [Int], gave_way: [Size]) {
  printed = request.poem.write(columns)
  expect words_by_line(printed) == words_by_line(text)
  expect width_of(printed) <= width
  if width >= width_of(text) { expect printed == text and gave_way.is_empty() }
  if width >= fitting.width_for_everything(request) { expect gave_way.is_empty() }

  (was, now) = (spots(text), spots(printed))
  for a in 0..was.size {
    for b in 0..was.size {
      if was[a].is_first and was[b].is_first and was[a].start < was[b].start {
        expect now[a].start < now[b].start
      }
    }
  }

  for index, relationship in request.reading.relationships {
    if gave_way.has(index) {
      expect request.stances[index] == :held
    } else if request.stances[index] != :released {
      expect is_seen(relationship, was, now)
    }
  }
}

fn works(request: Request, width: Int) -> Bool { fitting.fit(request, width) is :fitted(_, _) }

fn check_refused(request: Request, width: Int, narrowest: Int) {
  expect works(request, narrowest) and not works(request, narrowest - 1)

  blame = Blame.of(request, width)
  expect not blame.long_lines.is_empty() or not blame.pins.is_empty()
  var relieved = copy request
  for pin in blame.to_release {
    expect request.stances[pin] == :pinned and blame.pins.has(pin)
    relieved.stances[pin] = :released
  }

  expect works(relieved, blame.relieved_width)
}

fn check_every_width(text: Str, request: Request) {
  trace(text)
  for width in 1..=width_of(text) + 1 {
    match fitting.fit(request, width) {
      :fitted(columns, gave_way) => check_fitted(text, request, width, columns, gave_way)
      :too_wide(narrowest) => check_refused(request, width, narrowest)
    }
  }
}

test "the rules hold at every width, whatever is pinned or released" (seed: u32) {
  var rng = random.new(seed)
  for _ in 0..poems_per_run {
    text = random_poem(edit rng)
    check_every_width(text, random_request(text, edit rng))
  }
}

test "the rules hold for channels that wind" (seed: u32) {
  var rng = random.new(seed)
  for _ in 0..poems_per_run {
    text = random_channel(edit rng)
    check_every_width(text, random_request(text, edit rng))
  }
}

test "with no pins, a line needs its words, and a column for each margin to its left" (seed: u32) {
  var rng = random.new(seed)
  text = random_poem(edit rng)
  starts = spots(text).filter(spot => spot.is_first)
  needs = starts.map(spot => {
    margins = Set.of(starts.map(other => other.start).filter(start => start < spot.start))
    margins.size + words_by_line(text)[spot.line].size
  })

  var request = random_request(text, edit rng)
  request.stances = request.stances.map(_ => Stance.held)
  if needs.max() is some(need) { expect fitting.fit(request, 0) == :too_wide(need) }
}

test "the random poems have every kind of relationship that can be found" {
  var rng = random.new(1), kinds = Set<Text>()
  for _ in 0..2_000 {
    for found in Reading.of(Poem.read(random_poem(edit rng))).relationships {
      _ = kinds.add(found.kind.name)
    }
  }

  expect kinds.keys().sorted()
    == ["align", "center", "channel", "ends", "margin", "steps", "voices"]
}
