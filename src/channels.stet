// Finds white channels: gaps between words that run on into each other, down the page. Here a gap
// is known by the index of the word after it.
import ./alignments { reach }
import ./bands { Band, rows_within }
import ./links { Link }
import ./poem { Poem, Row }
import ./relationship { Relationship }

const least_gaps = 3

// Each straight stretch of a channel takes a new mark as its guide, which adds to `mark_count`.
// The gaps before a voice are its gutter, and no part of a channel.
pub fn find(poem: Poem, voices: [Relationship], edit mark_count: Size) -> List<Relationship> {
  rows = poem.rows()
  var is_taken = List.filled(poem.words.size, false), found = List<Relationship>()
  for voice in voices {
    for word in voice.words { is_taken[word] = true }
  }

  for source in 0..poem.words.size {
    if not is_gap(poem, source) or is_taken[source] { continue }

    var gaps: List<Size> = [source]
    while next_gap(poem, rows, gaps[gaps.size - 1], is_taken) is some(gap) {
      is_taken[gap] = true
      gaps.push(gap)
    }

    if gaps.size >= least_gaps {
      links = channel_links(poem, rows, gaps, edit mark_count)
      found.push(Relationship { kind: :channel, words: gaps, links })
    }
  }

  found
}

fn is_gap(poem: Poem, word: Size) -> Bool {
  poem.starts_phrase(word) and not poem.starts_line(word)
}

fn band_of(poem: Poem, gap: Size) -> Band {
  Band { start: poem.words[gap - 1].end(), end: poem.words[gap].column }
}

// The nearest gap below that overlaps this one. Lines in between have to leave the overlap white.
fn next_gap(poem: Poem, rows: [Row], gap: Size, is_taken: [Bool]) -> Size? {
  (band, line) = (band_of(poem, gap), poem.words[gap].line)
  below = rows_within(rows, line + 1, line + reach)
  for passed, row in below {
    next = overlapping_gaps(poem, row, band)
        .filter(other => not is_taken[other])
        .max_by(other => band.overlap(band_of(poem, other)).size())
      else continue
    overlap = band.overlap(band_of(poem, next))
    return if below[..passed].all(between => overlap.is_white(poem, between)) { next } else { none }
  }

  none
}

fn overlapping_gaps(poem: Poem, row: Row, band: Band) -> List<Size> {
  (_, some(first)) = band.banks(poem, row) else return []
  var gaps = List<Size>()
  for word in first..=row.last {
    if is_gap(poem, word) and band.overlap(band_of(poem, word)).size() > 0 { gaps.push(word) }
    if poem.words[word].column >= band.end { break }
  }

  gaps
}

// A channel may wind. Each stretch that's straight stays so, even where it overlaps another.
fn channel_links(poem: Poem, rows: [Row], gaps: [Size], edit mark_count: Size) -> List<Link> {
  var links = List<Link>(), next = 1
  while next < gaps.size {
    Stretch { first, last, band } = stretch_through(poem, gaps, next)
    beside = rows_within(rows, poem.words[gaps[first]].line, poem.words[gaps[last]].line)
    links.append(band.links(poem, beside, mark_count))
    mark_count += 1
    next = last + 1
  }

  links
}

// A channel's gaps from `first` to `last`, including both, and the band that they all share.
data Stretch { first: Size, last: Size, band: Band }

// Goes as far up from the gap at `start` as the channel is straight, and then as far down.
fn stretch_through(poem: Poem, gaps: [Size], start: Size) -> Stretch {
  var first = start, last = start, band = band_of(poem, gaps[start])
  while first > 0 and band.overlap(band_of(poem, gaps[first - 1])).size() > 0 {
    first -= 1
    band = band.overlap(band_of(poem, gaps[first]))
  }

  while last < gaps.size - 1 and band.overlap(band_of(poem, gaps[last + 1])).size() > 0 {
    last += 1
    band = band.overlap(band_of(poem, gaps[last]))
  }

  Stretch { first, last, band }
}
