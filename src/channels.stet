// Finds white channels: gaps between words that run on into each other, down the page.
import ./bands { rows_within }
import ./channel_links { channel_links }
import ./gaps { band_of, follows_a_gap, is_channel, is_gap, runs_into, stands_over }
import ./meaning { are_faithful, has_words_as_written }
import ./nearness { reach }
import ./poem { Poem, Row }
import ./relationship { Relationship }

const least_gaps = 3

// The columns of the channels' guides are added to `as_written`. The gaps before a voice are its
// gutter, and no part of a channel.
pub fn find(poem: Poem, voices: [Relationship], edit as_written: List<Int>) -> List<Relationship> {
  proved require has_words_as_written(poem, as_written)

  claim has_words_as_written(poem, as_written) and are_faithful(poem, result, as_written)

  rows = poem.rows()
  var is_taken = List.filled(poem.words.size, false)
  for voice in voices {
    for word in voice.words { is_taken[word] = true }
  }

  plain = search(poem, rows, :by_eye, edit is_taken)
  hidden = search(poem, rows, :every_way, edit is_taken)
  var found = List<Relationship>()
  for gaps in plain + hidden {
    links = channel_links(poem, rows, gaps, edit as_written)
    found.push(Relationship { kind: :channel, words: gaps, links })
  }

  found
}

// How a search sets out from a gap. The eye follows just one way down, so a chance gap can lead it
// to a dead end. Trying every way finds the channels that were hidden like that.
type Method = by_eye | every_way

// Finds channels among the gaps that aren't taken, and takes theirs.
fn search(poem: Poem, rows: [Row], method: Method, edit is_taken: [Bool]) -> List<List<Size>> {
  proved require poem.has_just_rows(rows)

  claim every gaps in result { is_channel(poem, gaps) }

  // The gaps of a dead end are used up for this search, but are left free for the next.
  var is_used = copy is_taken, channels = List<List<Size>>()
  for source in 0..poem.words.size {
    if not is_gap(poem, source) or is_used[source] { continue }

    top: List<Size> = match method {
      :by_eye => [source]
      :every_way => first_three_gaps(poem, rows, source, is_used) else continue
    }

    gaps = followed_down(poem, rows, top, edit is_used)
    if gaps.size < least_gaps { continue }

    for gap in gaps { is_taken[gap] = true }
    channels.push(gaps)
  }

  channels
}

// The first way down from `source` that has enough gaps for a channel.
fn first_three_gaps(poem: Poem, rows: [Row], source: Size, is_used: [Bool]) -> List<Size>? {
  proved require poem.has_just_rows(rows) and follows_a_gap(poem, source)

  claim if result is some(gaps) { is_channel(poem, gaps) }

  for second in ways_down(poem, rows, source, is_used) {
    if ways_down(poem, rows, second, is_used) is [third, ..] { return [source, second, third] }
  }

  none
}

// Carries some gaps on by eye, as far down as they go, and uses them all up.
fn followed_down(
  poem: Poem,
  rows: [Row],
  take gaps: List<Size>,
  edit is_used: [Bool],
) -> List<Size> {
  proved require poem.has_just_rows(rows) and is_channel(poem, gaps)

  claim is_channel(poem, result)

  while next_gap(poem, rows, gaps[gaps.size - 1], is_used) is some(gap) { gaps.push(gap) }
  for gap in gaps { is_used[gap] = true }

  gaps
}

// The gap below that's nearest, and then overlaps most. There's none if a word stands in the way.
fn next_gap(poem: Poem, rows: [Row], gap: Size, is_used: [Bool]) -> Size? {
  proved require poem.has_just_rows(rows)

  claim if result is some(next) { follows_a_gap(poem, next) and runs_into(poem, gap, next) }

  nearest = gaps_under(poem, rows, gap, is_used, :nearest_row)
  next = try nearest.max_by(other => band_of(poem, gap).overlap(band_of(poem, other)).size())
  if is_white_between(poem, rows, gap, next) { next } else { none }
}

// Every gap that this one runs into, in reading order.
fn ways_down(poem: Poem, rows: [Row], gap: Size, is_used: [Bool]) -> List<Size> {
  proved require poem.has_just_rows(rows)

  claim every next in result { follows_a_gap(poem, next) and runs_into(poem, gap, next) }

  var ways = gaps_under(poem, rows, gap, is_used, :every_row)
  ways.retain(next => is_white_between(poem, rows, gap, next))
  ways
}

// Whether to stop at the first row that has any gaps to offer.
type Depth = nearest_row | every_row

// The unused gaps within reach below this one that share some of its columns, in reading order.
fn gaps_under(poem: Poem, rows: [Row], gap: Size, is_used: [Bool], depth: Depth) -> List<Size> {
  proved require poem.has_just_rows(rows)

  claim every other in result { follows_a_gap(poem, other) and stands_over(poem, gap, other) }

  (band, top) = (band_of(poem, gap), poem.words[gap].line)
  var found = List<Size>()
  for row in rows_within(rows, top + 1, top + reach) {
    (_, some(first)) = band.banks(poem, row) else continue
    for word in first..=row.last {
      if is_gap(poem, word) and not is_used[word] and band.overlap(band_of(poem, word)).size() > 0 {
        found.push(word)
      }

      if poem.words[word].column >= band.end { break }
    }

    if depth == :nearest_row and not found.is_empty() { break }
  }

  found
}

// Whether the lines between two gaps leave all of their overlap white.
fn is_white_between(poem: Poem, rows: [Row], above: Size, below: Size) -> Bool {
  proved require poem.has_just_rows(rows)

  claim if result and stands_over(poem, above, below) { runs_into(poem, above, below) }

  overlap = band_of(poem, above).overlap(band_of(poem, below))
  between = rows_within(rows, poem.words[above].line + 1, poem.words[below].line - 1)
  between.all(row => overlap.is_white(poem, row))
}
