// Finds white channels: gaps between words that run on into each other, down the page. Here a gap
// is known by the index of the word after it.
part proofs/channels

import ./alignments { reach }
import ./bands { Band, rows_within, visible_width }
import ./links { Link, all_hold }
import ./meaning {
  are_apart, are_faithful, are_open, has_words_as_written, end, keeps_side, stays_straight,
  keeps_channel, line, runs_through, start, stays_parted, was_white, written,
}
import ./poem { Poem, Row }
import ./relationship { Relationship }

const least_gaps = 3

// Each straight stretch of a channel takes a new mark as its guide, whose column is added to
// `as_written`. The gaps before a voice are its gutter, and no part of a channel.
pub fn find(poem: Poem, voices: [Relationship], edit as_written: List<Int>) -> List<Relationship> {
  proved require has_words_as_written(poem, as_written)

  claim has_words_as_written(poem, as_written) and are_faithful(poem, result, as_written)

  rows = poem.rows()
  gutters = voices.flat_map(voice => voice.words)
  plain = plain_channels(poem, rows, gutters)
  var found = List<Relationship>()
  for gaps in plain + hidden_channels(poem, rows, gutters + plain.join([])) {
    links = channel_links(poem, rows, gaps, edit as_written)
    found.push(Relationship { kind: :channel, words: gaps, links })
  }

  found
}

// Follows each gap down the page, the way that the eye would go.
fn plain_channels(poem: Poem, rows: [Row], taken: [Size]) -> List<List<Size>> {
  proved require poem.has_just_rows(rows)

  claim every gaps in result { is_channel(poem, gaps) }

  var is_taken = flags_for(poem, taken), channels = List<List<Size>>()
  for source in 0..poem.words.size {
    if not is_gap(poem, source) or is_taken[source] { continue }

    gaps = followed_down(poem, rows, [source], edit is_taken)
    if gaps.size >= least_gaps { channels.push(gaps) }
  }

  channels
}

// A chance gap can lead the eye to a dead end, so this tries every way down from those left over.
fn hidden_channels(poem: Poem, rows: [Row], taken: [Size]) -> List<List<Size>> {
  proved require poem.has_just_rows(rows)

  claim every gaps in result { is_channel(poem, gaps) }

  var is_taken = flags_for(poem, taken), channels = List<List<Size>>()
  for source in 0..poem.words.size {
    if not is_gap(poem, source) or is_taken[source] { continue }

    for second in ways_down(poem, rows, source, is_taken) {
      [third, ..] = ways_down(poem, rows, second, is_taken) else continue
      channels.push(followed_down(poem, rows, [source, second, third], edit is_taken))
      break
    }
  }

  channels
}

// For each of the poem's words, whether it's one of these.
fn flags_for(poem: Poem, words: [Size]) -> List<Bool> {
  var flags = List.filled(poem.words.size, false)
  for word in words { flags[word] = true }

  flags
}

// Carries some gaps on as far down as they go, and takes them all.
fn followed_down(poem: Poem, rows: [Row], top: [Size], edit is_taken: [Bool]) -> List<Size> {
  proved require poem.has_just_rows(rows) and is_channel(poem, top)

  claim is_channel(poem, result)

  var gaps = copy top
  while next_gap(poem, rows, gaps[gaps.size - 1], is_taken) is some(gap) { gaps.push(gap) }
  for gap in gaps { is_taken[gap] = true }

  gaps
}

fn is_gap(poem: Poem, word: Size) -> Bool {
  poem.starts_phrase(word) and not poem.starts_line(word)
}

fn band_of(poem: Poem, gap: Size) -> Band {
  Band { start: poem.words[gap - 1].end(), end: poem.words[gap].column }
}

// The gap below that's nearest, and then overlaps most. There's none if a word stands in the way.
fn next_gap(poem: Poem, rows: [Row], gap: Size, is_taken: [Bool]) -> Size? {
  proved require poem.has_just_rows(rows)

  claim if result is some(next) { follows_a_gap(poem, next) and runs_into(poem, gap, next) }

  (band, top) = (band_of(poem, gap), poem.words[gap].line)
  for row in rows_within(rows, top + 1, top + reach) {
    next = overlapping_gaps(poem, row, band)
        .filter(other => not is_taken[other])
        .max_by(other => band.overlap(band_of(poem, other)).size())
      else continue
    return if is_white_between(poem, rows, gap, next) { next } else { none }
  }

  none
}

// Every gap that this one runs into, in reading order.
fn ways_down(poem: Poem, rows: [Row], gap: Size, is_taken: [Bool]) -> List<Size> {
  proved require poem.has_just_rows(rows)

  claim every next in result { follows_a_gap(poem, next) and runs_into(poem, gap, next) }

  (band, top) = (band_of(poem, gap), poem.words[gap].line)
  var ways = List<Size>()
  for row in rows_within(rows, top + 1, top + reach) {
    for next in overlapping_gaps(poem, row, band) {
      if not is_taken[next] and is_white_between(poem, rows, gap, next) { ways.push(next) }
    }
  }

  ways
}

// Whether the lines between two gaps leave all of their overlap white.
fn is_white_between(poem: Poem, rows: [Row], above: Size, below: Size) -> Bool {
  proved require poem.has_just_rows(rows)

  claim if result and stands_over(poem, above, below) { runs_into(poem, above, below) }

  overlap = band_of(poem, above).overlap(band_of(poem, below))
  between = rows_within(rows, poem.words[above].line + 1, poem.words[below].line - 1)
  between.all(row => overlap.is_white(poem, row))
}

fn overlapping_gaps(poem: Poem, row: Row, band: Band) -> List<Size> {
  proved require poem.has_row(row)

  claim every gap in result {
    follows_a_gap(poem, gap)
      and line(poem, gap) == row.line
      and max(band.start, end(poem, written(poem), gap - 1))
        < min(band.end, start(written(poem), gap))
  }

  (_, some(first)) = band.banks(poem, row) else return []
  var gaps = List<Size>()
  for word in first..=row.last {
    if is_gap(poem, word) and band.overlap(band_of(poem, word)).size() > 0 { gaps.push(word) }
    if poem.words[word].column >= band.end { break }
  }

  gaps
}

// A channel may wind. Each stretch that's straight stays so, even where it overlaps another.
fn channel_links(poem: Poem, rows: [Row], gaps: [Size], edit as_written: List<Int>) -> List<Link> {
  proved require poem.has_just_rows(rows) and is_channel(poem, gaps)
  proved require has_words_as_written(poem, as_written)

  claim (old as_written).is_prefix_of(as_written) and has_words_as_written(poem, as_written)
  claim all_hold(result, as_written)
  claim every columns: List<Int> {
    if are_apart(poem, columns) and all_hold(result, columns) { keeps_channel(poem, gaps, columns) }
  }

  var links = List<Link>(), next = 1
  while next < gaps.size {
    invariant (old as_written).is_prefix_of(as_written) and has_words_as_written(poem, as_written)
    invariant all_hold(links, as_written) and 1 <= next
    invariant every columns: List<Int> {
      if are_apart(poem, columns) and all_hold(links, columns) {
        every last in 0..next {
          every first in 0..last { stays_straight(poem, gaps, first, last, columns) }
        }
      }
    }

    stretch = stretch_through(poem, gaps, next)
    guide = as_written.size
    as_written.push(stretch.band.end)
    links.append(stretch_links(poem, rows, gaps, stretch, guide))
    next = stretch.last + 1
  }

  links + gap_links(poem, gaps)
}

// Without these, a gap could close to a single space wherever the channel is one column wide.
fn gap_links(poem: Poem, gaps: [Size]) -> List<Link> {
  proved require every gap in gaps { follows_a_gap(poem, gap) }

  claim every columns: List<Int> {
    if has_words_as_written(poem, columns) { all_hold(result, columns) }
  }

  claim every columns: List<Int> {
    if all_hold(result, columns) { are_open(poem, gaps, columns) }
  }

  gaps.map(gap => Link {
    from: gap - 1,
    to: gap,
    distance: poem.words[gap - 1].width + visible_width,
  })
}

fn stretch_links(
  poem: Poem,
  rows: [Row],
  gaps: [Size],
  stretch: Stretch,
  guide: Size,
) -> List<Link> {
  proved require poem.has_just_rows(rows) and is_channel(poem, gaps)
  proved require is_straight(poem, gaps, stretch) and stretch.first < stretch.last

  claim every columns: List<Int> {
    if has_words_as_written(poem, columns) and columns.get(guide) == stretch.band.end {
      all_hold(result, columns)
    }
  }

  claim every columns: List<Int> {
    if are_apart(poem, columns) and all_hold(result, columns) {
      is_held_straight(poem, gaps, stretch, columns)
    }
  }

  Stretch { first, last, band } = stretch
  beside = rows_within(rows, poem.words[gaps[first]].line, poem.words[gaps[last]].line)
  proof stretch_was_white(poem, gaps, first, last, band.start, band.end)
  links = band.links(poem, beside, guide)
  prove every columns: List<Int> {
    if are_apart(poem, columns) and all_hold(links, columns) {
      is_held_straight(poem, gaps, stretch, columns)
    }
  } by {
    if are_apart(poem, columns) and all_hold(links, columns) {
      guide_holds_it_straight(poem, gaps, stretch, start(columns, guide), columns)
    }
  }

  links
}

// A channel's gaps from `first` to `last`, including both, and the band that they all share.
data Stretch { first: Size, last: Size, band: Band }

// Goes as far up from the gap at `origin` as the channel is straight, and then as far down.
fn stretch_through(poem: Poem, gaps: [Size], origin: Size) -> Stretch {
  proved require is_channel(poem, gaps) and 1 <= origin < gaps.size

  claim is_straight(poem, gaps, result) and result.first < origin <= result.last
  claim every top in 0..result.first {
    every column: Int { not runs_through(poem, gaps, top, origin, column) }
  }

  var first = origin, last = origin, band = band_of(poem, gaps[origin])
  while first > 0 and band.overlap(band_of(poem, gaps[first - 1])).size() > 0 {
    invariant first <= origin and is_straight(poem, gaps, Stretch { first, last, band })
    invariant every column: Int {
      if runs_through(poem, gaps, first, origin, column) { band.start <= column < band.end }
    }

    first -= 1
    band = band.overlap(band_of(poem, gaps[first]))
  }

  prove every top in 0..first {
    every column: Int { not runs_through(poem, gaps, top, origin, column) }
  }

  while last < gaps.size - 1 and band.overlap(band_of(poem, gaps[last + 1])).size() > 0 {
    invariant origin <= last and is_straight(poem, gaps, Stretch { first, last, band })

    last += 1
    band = band.overlap(band_of(poem, gaps[last]))
  }

  Stretch { first, last, band }
}
