// Makes the links that keep a channel's gaps open, and its straight stretches straight.
part proofs/channel_links

import ./bands { Band, rows_within, visible_width }
import ./gaps { band_of, follows_a_gap, is_channel }
import ./links { Link, all_hold }
import ./meaning {
  are_apart, are_open, end, has_words_as_written, keeps_channel, keeps_side, line, runs_through,
  start, stays_parted, stays_straight, was_white, written,
}
import ./poem { Poem, Row }

// A channel may wind. Each stretch that's straight stays so, even where it overlaps another. It
// takes a new mark as its guide, whose column is added to `as_written`.
pub fn channel_links(
  poem: Poem,
  rows: [Row],
  gaps: [Size],
  edit as_written: List<Int>,
) -> List<Link> {
  proved require poem.has_just_rows(rows) and is_channel(poem, gaps)
  proved require has_words_as_written(poem, as_written)

  claim (old as_written).is_prefix_of(as_written) and has_words_as_written(poem, as_written)
  claim all_hold(result, as_written)
  claim every columns: List<Int> {
    if are_apart(poem, columns) and all_hold(result, columns) { keeps_channel(poem, gaps, columns) }
  }

  var links = List<Link>(), next = 1
  while next < gaps.size {
    invariant (old as_written).is_prefix_of(as_written) and has_words_as_written(poem, as_written)
    invariant all_hold(links, as_written) and 1 <= next
    invariant every columns: List<Int> {
      if are_apart(poem, columns) and all_hold(links, columns) {
        every last in 0..next {
          every first in 0..last { stays_straight(poem, gaps, first, last, columns) }
        }
      }
    }

    stretch = stretch_through(poem, gaps, next)
    guide = as_written.size
    as_written.push(stretch.band.end)
    links.append(stretch_links(poem, rows, gaps, stretch, guide))
    next = stretch.last + 1
  }

  links + gap_links(poem, gaps)
}

// Without these, a gap could close to a single space wherever the channel is one column wide.
fn gap_links(poem: Poem, gaps: [Size]) -> List<Link> {
  proved require every gap in gaps { follows_a_gap(poem, gap) }

  claim every columns: List<Int> {
    if has_words_as_written(poem, columns) { all_hold(result, columns) }
  }

  claim every columns: List<Int> {
    if all_hold(result, columns) { are_open(poem, gaps, columns) }
  }

  gaps.map(gap => Link {
    from: gap - 1,
    to: gap,
    distance: poem.words[gap - 1].width + visible_width,
  })
}

fn stretch_links(
  poem: Poem,
  rows: [Row],
  gaps: [Size],
  stretch: Stretch,
  guide: Size,
) -> List<Link> {
  proved require poem.has_just_rows(rows) and is_channel(poem, gaps)
  proved require is_straight(poem, gaps, stretch) and stretch.first < stretch.last

  claim every columns: List<Int> {
    if has_words_as_written(poem, columns) and columns.get(guide) == stretch.band.end {
      all_hold(result, columns)
    }
  }

  claim every columns: List<Int> {
    if are_apart(poem, columns) and all_hold(result, columns) {
      is_held_straight(poem, gaps, stretch, columns)
    }
  }

  Stretch { first, last, band } = stretch
  beside = rows_within(rows, poem.words[gaps[first]].line, poem.words[gaps[last]].line)
  proof stretch_was_white(poem, gaps, first, last, band.start, band.end)
  links = band.links(poem, beside, guide)
  prove every columns: List<Int> {
    if are_apart(poem, columns) and all_hold(links, columns) {
      is_held_straight(poem, gaps, stretch, columns)
    }
  } by {
    if are_apart(poem, columns) and all_hold(links, columns) {
      guide_holds_it_straight(poem, gaps, stretch, start(columns, guide), columns)
    }
  }

  links
}

// A channel's gaps from `first` to `last`, including both, and the band that they all share.
data Stretch { first: Size, last: Size, band: Band }

// Goes as far up from the gap at `origin` as the channel is straight, and then as far down.
fn stretch_through(poem: Poem, gaps: [Size], origin: Size) -> Stretch {
  proved require is_channel(poem, gaps) and 1 <= origin < gaps.size

  claim is_straight(poem, gaps, result) and result.first < origin <= result.last
  claim every top in 0..result.first {
    every column: Int { not runs_through(poem, gaps, top, origin, column) }
  }

  var first = origin, last = origin, band = band_of(poem, gaps[origin])
  while first > 0 and band.overlap(band_of(poem, gaps[first - 1])).size() > 0 {
    invariant first <= origin and is_straight(poem, gaps, Stretch { first, last, band })
    invariant every column: Int {
      if runs_through(poem, gaps, first, origin, column) { band.start <= column < band.end }
    }

    first -= 1
    band = band.overlap(band_of(poem, gaps[first]))
  }

  prove every top in 0..first {
    every column: Int { not runs_through(poem, gaps, top, origin, column) }
  }

  while last < gaps.size - 1 and band.overlap(band_of(poem, gaps[last + 1])).size() > 0 {
    invariant origin <= last and is_straight(poem, gaps, Stretch { first, last, band })

    last += 1
    band = band.overlap(band_of(poem, gaps[last]))
  }

  Stretch { first, last, band }
}
