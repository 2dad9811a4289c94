// Why a guide for each longest straight stretch keeps every straight part of a channel straight.
part of channel_links

spec fn is_straight(poem: Poem, gaps: [Size], stretch: Stretch) -> Bool {
  Stretch { first, last, band } = stretch
  first <= last
    and band.start < band.end
    and runs_through(poem, gaps, first, last, band.start)
    and runs_through(poem, gaps, first, last, band.end - 1)
}

spec fn is_held_straight(poem: Poem, gaps: [Size], stretch: Stretch, columns: [Int]) -> Bool {
  every last in stretch.first..stretch.last + 1 {
    every first in stretch.first..last { stays_straight(poem, gaps, first, last, columns) }
  }
}

// The stretch's lines have the same words on each side of `guide` as they had of its band.
spec fn is_guided(poem: Poem, gaps: [Size], stretch: Stretch, guide: Int, columns: [Int]) -> Bool {
  stretch.first <= stretch.last < gaps.size and every word in 0..poem.words.size {
    if line(poem, gaps[stretch.first]) <= line(poem, word) <= line(poem, gaps[stretch.last]) {
      keeps_side(poem, word, stretch.band.start, guide - 1, guide, columns)
    }
  }
}

// Columns that run through some gaps are white on the lines between them too.
proof fn stretch_was_white(poem: Poem, gaps: [Size], first: Int, last: Int, from: Int, to: Int) {
  require is_channel(poem, gaps), first <= last, from < to
  require runs_through(poem, gaps, first, last, from), runs_through(poem, gaps, first, last, to - 1)
  decreases last

  claim every number in line(poem, gaps[first])..line(poem, gaps[last]) + 1 {
    was_white(poem, number, from, to)
  }

  if first < last { stretch_was_white(poem, gaps, first, last - 1, from, to) }
}

// Any column through part of a stretch has the same words on each side as the stretch's band does.
proof fn part_stays_parted(
  poem: Poem,
  gaps: [Size],
  stretch: Stretch,
  guide: Int,
  columns: [Int],
  first: Int,
  last: Int,
  column: Int,
) {
  require is_channel(poem, gaps), is_straight(poem, gaps, stretch)
  require is_guided(poem, gaps, stretch, guide, columns)
  require stretch.first <= first < last <= stretch.last,
    runs_through(poem, gaps, first, last, column)

  spec top = line(poem, gaps[first])
  spec bottom = line(poem, gaps[last])
  claim stays_parted(poem, top, bottom, column, columns)

  (from, to) = (min(column, stretch.band.start), max(column, stretch.band.start) + 1)
  stretch_was_white(poem, gaps, first, last, from, to)
  prove every word in 0..poem.words.size {
    if top <= line(poem, word) <= bottom {
      end(poem, written(poem), word) <= from or start(written(poem), word) >= to
    }
  } by {
    prove if top <= line(poem, word) <= bottom { was_white(poem, line(poem, word), from, to) }
  }
}

proof fn guide_holds_it_straight(
  poem: Poem,
  gaps: [Size],
  stretch: Stretch,
  guide: Int,
  columns: [Int],
) {
  require is_channel(poem, gaps), is_straight(poem, gaps, stretch)
  require is_guided(poem, gaps, stretch, guide, columns)

  claim is_held_straight(poem, gaps, stretch, columns)

  prove every last in stretch.first..stretch.last + 1 {
    every first in stretch.first..last { stays_straight(poem, gaps, first, last, columns) }
  } by {
    prove every column: Int {
      if runs_through(poem, gaps, first, last, column) {
        stays_parted(poem, line(poem, gaps[first]), line(poem, gaps[last]), column, columns)
      }
    } by {
      part_stays_parted(poem, gaps, stretch, guide, columns, first, last, column)
    }
  }
}
