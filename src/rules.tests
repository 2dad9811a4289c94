// Tries NOTES.md's rules of fitting on random poems, at every width.
import random
import ./arranging
import ./fitting { Request }
import ./links { Link, locked }
import ./own_alignment
import ./poem { Poem }
import ./promises { Pins }
import ./reading { Reading }
import ./relationship { Relationship }
import ./toolbox/measuring { Spot, in_plain_spaces, spots, width_of, words_by_line }
import ./toolbox/random_poems { random_channel, random_poem, random_unusual_poem, random_voices }
import ./toolbox/requests { blame_for, random_align, random_request, request_for }

const poems_per_run = 3

// Whether a relationship can still be seen in `now`, going by README.md's words for it.
fn is_seen(relationship: Relationship, was: [Spot], now: [Spot]) -> Bool {
  words = relationship.words
  pairs = List.filled_by(words.size - 1, at => (words[at], words[at + 1]))
  if relationship.kind == :steps and not still_steps(pairs, was, now) { return false }
  if relationship.kind == :channel and not is_still_a_channel(words, was, now) { return false }

  pairs.all(((a, b)) => match relationship.kind {
    :own | :margin | :align | :center => now[b].start - now[a].start == was[b].start - was[a].start
    :ends => now[a].end == now[b].end
    :voices => now[a].start == now[b].start and has_gutter(now, now[a], now[b])
    :steps => (now[b].start - now[a].start).sign() == (was[b].start - was[a].start).sign()
    :channel => max(now[a - 1].end, now[b - 1].end) < min(now[a].start, now[b].start)
  })
}

// The blank columns from the end of one line to the start of the other, given their first words.
fn drop_size(page: [Spot], a: Size, b: Size) -> Int {
  (left, right) = if page[a].start < page[b].start { (a, b) } else { (b, a) }
  line = page.filter(spot => spot.line == page[left].line)
  page[right].start - line[line.size - 1].end
}

fn still_steps(pairs: [(Size, Size)], was: [Spot], now: [Spot]) -> Bool {
  is_even = Set.of(pairs.map(((a, b)) => was[b].start - was[a].start)).size == 1
  none_drop = is_even and pairs.any(((a, b)) => drop_size(was, a, b) < 0)
  pairs.all(((a, b)) => {
    if none_drop or drop_size(was, a, b) < 0 {
      (now[b].start - now[a].start).abs() >= min((was[b].start - was[a].start).abs(), 2)
    } else if drop_size(was, a, b) <= 1 {
      drop_size(now, a, b) == drop_size(was, a, b)
    } else {
      drop_size(now, a, b) > 0
    }
  })
}

// How many columns were in all of these gaps.
fn shared_columns(was: [Spot], gaps: [Size]) -> Int {
  start = gaps.map(gap => was[gap - 1].end).max() else panic("there are no gaps")
  end = gaps.map(gap => was[gap].start).min() else panic("there are no gaps")
  max(end - start, 0)
}

// Whether `size` columns part the two sides of a straight stretch, on its lines and those between.
fn is_parted(gaps: [Size], size: Int, was: [Spot], now: [Spot]) -> Bool {
  (top, bottom) = (was[gaps[0]].line, was[gaps[gaps.size - 1]].line)
  beside = List.filled_by(was.size, word => word).filter(word => top <= was[word].line <= bottom)
  left = beside.filter(word => gaps.any(gap => was[word].end <= was[gap - 1].end))
  beside.all(word => left.has(word) or left.all(other => now[other].end + size <= now[word].start))
}

fn is_still_a_channel(gaps: [Size], was: [Spot], now: [Spot]) -> Bool {
  if gaps.any(gap => now[gap].start - now[gap - 1].end < 2) { return false }

  for end in 2..=gaps.size {
    for start in 0..end - 1 {
      shared = shared_columns(was, gaps[start..end])
      could_be_longer = (start > 0 and shared_columns(was, gaps[start - 1..end]) > 0)
        or (end < gaps.size and shared_columns(was, gaps[start..end + 1]) > 0)
      size = if could_be_longer { 1 } else { min(shared, 2) }
      if shared > 0 and not is_parted(gaps[start..end], size, was, now) { return false }
    }
  }

  true
}

fn has_gutter(now: [Spot], top: Spot, bottom: Spot) -> Bool {
  now
    .filter(spot => top.line <= spot.line <= bottom.line)
    .all(spot => spot.end <= top.start - 2 or spot.start >= top.start)
}

// Two words of an alignment that gave way are only out of line if the page has no room to put them
// back, beside all that it does hold.
fn check_remains(request: Request, width: Int, columns: [Int], relationship: Relationship) {
  wanted = request.links_of(request.with_stance(:pinned) + request.with_stance(:held))
  var held = (wanted + arranging.phrase_links(request.poem)).filter(
    link => columns[link.from] + link.distance <= columns[link.to]
  )
  for other in request.reading.relationships {
    held.append(pair_links(request, columns, other.words, are_in_line: true).join([]))
  }

  for pair in pair_links(request, columns, relationship.words, are_in_line: false) {
    pins = Pins { links: held + pair, mark_count: columns.size }
    expect promises.narrowest(request.poem, pins).width > width
  }
}

// For each two words that stand as far apart as they did, or that don't, the links that say they
// do.
fn pair_links(
  request: Request,
  columns: [Int],
  words: [Size],
  are_in_line: Bool,
) -> List<List<Link>> {
  was = request.poem.columns()
  var found = List<List<Link>>()
  for at, b in words {
    for a in words[..at] {
      if (columns[b] - columns[a] == was[b] - was[a]) == are_in_line {
        found.push(locked(a, b, was[b] - was[a]))
      }
    }
  }

  found
}

fn check_fitted(text: Str, request: Request, width: Int, columns: [Int], gave_way: [Size]) {
  printed = request.poem.write(columns)
  expect words_by_line(printed) == words_by_line(text)
  expect printed == in_plain_spaces(printed)
  expect width_of(printed) <= width
  if width >= width_of(text) {
    expect printed == in_plain_spaces(text) and gave_way.is_empty()
  }

  if width >= fitting.width_for_everything(request) { expect gave_way.is_empty() }

  (was, now) = (spots(text), spots(printed))
  for a in 0..was.size {
    for b in 0..was.size {
      if was[a].is_first and was[b].is_first and was[a].start < was[b].start {
        expect now[a].start < now[b].start
      }
    }
  }

  for index, relationship in request.reading.relationships {
    if gave_way.has(index) {
      expect request.stances[index] == :held
      if relationship.kind is not :steps | :channel {
        check_remains(request, width, columns, relationship)
      }
    } else if request.stances[index] != :released {
      expect is_seen(relationship, was, now)
    }
  }
}

fn works(request: Request, width: Int) -> Bool { fitting.fit(request, width) is :fitted(_, _) }

fn check_refused(request: Request, width: Int, narrowest: Int) {
  expect works(request, narrowest) and not works(request, narrowest - 1)

  blame = blame_for(request, width)
  expect not blame.long_lines.is_empty() or not blame.pins.is_empty()
  var relieved = copy request
  for pin in blame.to_release {
    expect request.stances[pin] == :pinned and blame.pins.has(pin)
    relieved.stances[pin] = :released
  }

  expect works(relieved, blame.relieved_width)
}

fn check_every_width(text: Str, request: Request) {
  trace(text)
  for width in 1..=width_of(text) + 1 {
    match fitting.fit(request, width) {
      :fitted(columns, gave_way) => check_fitted(text, request, width, columns, gave_way)
      :too_wide(narrowest) => check_refused(request, width, narrowest)
    }
  }
}

test "the rules hold at every width, whatever is pinned or released" (seed: u32) {
  var rng = random.new(seed)
  for _ in 0..poems_per_run {
    text = random_poem(edit rng)
    check_every_width(text, random_request(text, edit rng))
  }
}

test "the rules hold for channels that wind" (seed: u32) {
  var rng = random.new(seed)
  for _ in 0..poems_per_run {
    text = random_channel(edit rng)
    check_every_width(text, random_request(text, edit rng))
  }
}

// Moves each word a little, and keeps it clear of the one before it.
fn jostled(page: [Spot], edit rng: random.Rng) -> List<Int> {
  var columns = List<Int>(), end = 0
  for spot in page {
    column = max(spot.start + rng.below(3) - 1, if spot.is_first { 0 } else { end + 1 })
    columns.push(column)
    end = column + spot.end - spot.start
  }

  columns
}

test "a channel's links allow just the pages on which it can be seen" (seed: u32) {
  var rng = random.new(seed)
  text = if rng.below(4) == 0 { random_poem(edit rng) } else { random_channel(edit rng) }
  trace(text)
  (poem, was) = (Poem.read(text), spots(text))
  reading = Reading.of(poem)
  for channel in reading.relationships.filter(found => found.kind == :channel) {
    for _ in 0..20 {
      var columns = jostled(was, edit rng)
      now = spots(poem.write(columns))

      // Each guide goes as far left as the words let it.
      columns.grow_to(reading.mark_count(), 0)
      for link in channel.links.filter(link => link.to >= was.size) {
        columns[link.to] = max(columns[link.to], columns[link.from] + link.distance)
      }

      expect channel.links.all(link => columns[link.from] + link.distance <= columns[link.to])
        == is_still_a_channel(channel.words, was, now)
    }
  }
}

test "the rules hold for two voices" (seed: u32) {
  var rng = random.new(seed)
  for _ in 0..poems_per_run {
    text = random_voices(edit rng)
    check_every_width(text, random_request(text, edit rng))
  }
}

// Each line that began past the end of the one above still does. This goes by the page, and not by
// the relationships that were listed. On an even stair, a line may only be clear by chance.
fn check_drops(was: [Spot], now: [Spot]) {
  firsts = List.filled_by(was.size, word => Size(word)).filter(word => was[word].is_first)
  pairs = List.filled_by(max(firsts.size - 1, 0), at => (firsts[at], firsts[at + 1]))
  steps = pairs.map(((a, b)) => was[b].start - was[a].start)
  for at, (a, b) in pairs {
    is_even = steps.get(at - 1) == steps[at] or steps.get(at + 1) == steps[at]
    if steps[at] > 0
        and was[b].line - was[a].line <= 2
        and drop_size(was, a, b) >= 0
        and not is_even {
      (before, after) = (drop_size(was, a, b), drop_size(now, a, b))
      expect if before <= 1 { after == before } else { after >= 1 }
    }
  }
}

test "if nothing is said to give way, each dropped line still drops" (seed: u32) {
  var rng = random.new(seed)
  for _ in 0..poems_per_run {
    text = if rng.below(3) == 0 { random_poem(edit rng) } else { random_voices(edit rng) }
    trace(text)
    request = request_for(text)
    for width in 1..width_of(text) {
      if fitting.fit(request, width) is :fitted(columns, gave_way) and gave_way.is_empty() {
        check_drops(spots(text), spots(request.poem.write(columns)))
      }
    }
  }
}

test "the rules hold with tabs, wide characters and accents" (seed: u32) {
  var rng = random.new(seed)
  for _ in 0..poems_per_run {
    text = random_unusual_poem(edit rng)
    check_every_width(text, random_request(text, edit rng))
  }
}

test "the poet's own alignments stay exact, whatever else is pinned or released" (seed: u32) {
  var rng = random.new(seed)
  text = if rng.below(2) == 0 { random_poem(edit rng) } else { random_unusual_poem(edit rng) }
  poem = Poem.read(text)
  var own = List<List<Size>>()
  for _ in 0..4 {
    (written, words) = random_align(spots(text), edit rng) else continue
    expect own_alignment.words(poem, written) == words
    own.push(words)
  }

  // The names that `read` gave still mean the same, and each means one thing.
  (listed, reading) = (Reading.of(poem), Reading.of(poem, own))
  expect reading.names[own.size..] == listed.names
  expect reading.relationships[own.size..] == listed.relationships
  expect Set.of(reading.names).size == reading.relationships.size

  (pin, release) = each(("all", "steps"), ("steps", "all"), ("voices", "margin"))
  request = request_for(text, pin, release, own)
  for words in own {
    expect reading.relationships.find_where(found => found.words == words) is some(index)
      and reading.relationships[index].kind == :own
      and request.stances[index] == :pinned
  }

  check_every_width(text, request)
}

test "with no pins, a line needs its words, and a column for each margin to its left" (seed: u32) {
  var rng = random.new(seed)
  text = random_poem(edit rng)
  starts = spots(text).filter(spot => spot.is_first)
  needs = starts.map(spot => {
    margins = Set.of(starts.map(other => other.start).filter(start => start < spot.start))
    margins.size + words_by_line(text)[spot.line].join(" ").size
  })

  if needs.max() is some(need) { expect fitting.fit(request_for(text), 0) == :too_wide(need) }
}
