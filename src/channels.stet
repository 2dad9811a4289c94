// Finds white channels: gaps between words that run on into each other, down the page.
import ./alignments { reach }
import ./bands { Band, rows_within }
import ./channel_links { channel_links }
import ./gaps { band_of, follows_a_gap, is_channel, is_gap, runs_into, stands_over }
import ./meaning { are_faithful, end, has_words_as_written, line, start, written }
import ./poem { Poem, Row }
import ./relationship { Relationship }

const least_gaps = 3

// The columns of the channels' guides are added to `as_written`. The gaps before a voice are its
// gutter, and no part of a channel.
pub fn find(poem: Poem, voices: [Relationship], edit as_written: List<Int>) -> List<Relationship> {
  proved require has_words_as_written(poem, as_written)

  claim has_words_as_written(poem, as_written) and are_faithful(poem, result, as_written)

  rows = poem.rows()
  gutters = voices.flat_map(voice => voice.words)
  plain = plain_channels(poem, rows, gutters)
  var found = List<Relationship>()
  for gaps in plain + hidden_channels(poem, rows, gutters + plain.join([])) {
    links = channel_links(poem, rows, gaps, edit as_written)
    found.push(Relationship { kind: :channel, words: gaps, links })
  }

  found
}

// Follows each gap down the page, the way that the eye would go.
fn plain_channels(poem: Poem, rows: [Row], taken: [Size]) -> List<List<Size>> {
  proved require poem.has_just_rows(rows)

  claim every gaps in result { is_channel(poem, gaps) }

  var is_taken = flags_for(poem, taken), channels = List<List<Size>>()
  for source in 0..poem.words.size {
    if not is_gap(poem, source) or is_taken[source] { continue }

    gaps = followed_down(poem, rows, [source], edit is_taken)
    if gaps.size >= least_gaps { channels.push(gaps) }
  }

  channels
}

// A chance gap can lead the eye to a dead end, so this tries every way down from those left over.
fn hidden_channels(poem: Poem, rows: [Row], taken: [Size]) -> List<List<Size>> {
  proved require poem.has_just_rows(rows)

  claim every gaps in result { is_channel(poem, gaps) }

  var is_taken = flags_for(poem, taken), channels = List<List<Size>>()
  for source in 0..poem.words.size {
    if not is_gap(poem, source) or is_taken[source] { continue }

    for second in ways_down(poem, rows, source, is_taken) {
      [third, ..] = ways_down(poem, rows, second, is_taken) else continue
      channels.push(followed_down(poem, rows, [source, second, third], edit is_taken))
      break
    }
  }

  channels
}

// For each of the poem's words, whether it's one of these.
fn flags_for(poem: Poem, words: [Size]) -> List<Bool> {
  var flags = List.filled(poem.words.size, false)
  for word in words { flags[word] = true }

  flags
}

// Carries some gaps on as far down as they go, and takes them all.
fn followed_down(poem: Poem, rows: [Row], top: [Size], edit is_taken: [Bool]) -> List<Size> {
  proved require poem.has_just_rows(rows) and is_channel(poem, top)

  claim is_channel(poem, result)

  var gaps = copy top
  while next_gap(poem, rows, gaps[gaps.size - 1], is_taken) is some(gap) { gaps.push(gap) }
  for gap in gaps { is_taken[gap] = true }

  gaps
}

// The gap below that's nearest, and then overlaps most. There's none if a word stands in the way.
fn next_gap(poem: Poem, rows: [Row], gap: Size, is_taken: [Bool]) -> Size? {
  proved require poem.has_just_rows(rows)

  claim if result is some(next) { follows_a_gap(poem, next) and runs_into(poem, gap, next) }

  (band, top) = (band_of(poem, gap), poem.words[gap].line)
  for row in rows_within(rows, top + 1, top + reach) {
    next = overlapping_gaps(poem, row, band)
        .filter(other => not is_taken[other])
        .max_by(other => band.overlap(band_of(poem, other)).size())
      else continue
    return if is_white_between(poem, rows, gap, next) { next } else { none }
  }

  none
}

// Every gap that this one runs into, in reading order.
fn ways_down(poem: Poem, rows: [Row], gap: Size, is_taken: [Bool]) -> List<Size> {
  proved require poem.has_just_rows(rows)

  claim every next in result { follows_a_gap(poem, next) and runs_into(poem, gap, next) }

  (band, top) = (band_of(poem, gap), poem.words[gap].line)
  var ways = List<Size>()
  for row in rows_within(rows, top + 1, top + reach) {
    for next in overlapping_gaps(poem, row, band) {
      if not is_taken[next] and is_white_between(poem, rows, gap, next) { ways.push(next) }
    }
  }

  ways
}

// Whether the lines between two gaps leave all of their overlap white.
fn is_white_between(poem: Poem, rows: [Row], above: Size, below: Size) -> Bool {
  proved require poem.has_just_rows(rows)

  claim if result and stands_over(poem, above, below) { runs_into(poem, above, below) }

  overlap = band_of(poem, above).overlap(band_of(poem, below))
  between = rows_within(rows, poem.words[above].line + 1, poem.words[below].line - 1)
  between.all(row => overlap.is_white(poem, row))
}

fn overlapping_gaps(poem: Poem, row: Row, band: Band) -> List<Size> {
  proved require poem.has_row(row)

  claim every gap in result {
    follows_a_gap(poem, gap)
      and line(poem, gap) == row.line
      and max(band.start, end(poem, written(poem), gap - 1))
        < min(band.end, start(written(poem), gap))
  }

  (_, some(first)) = band.banks(poem, row) else return []
  var gaps = List<Size>()
  for word in first..=row.last {
    if is_gap(poem, word) and band.overlap(band_of(poem, word)).size() > 0 { gaps.push(word) }
    if poem.words[word].column >= band.end { break }
  }

  gaps
}
