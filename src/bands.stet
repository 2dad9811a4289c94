// A band is an upright strip of the page. Voices and channels both keep one white.
import ./links { Link, all_hold }
import ./meaning { are_apart, keeps_side, start, was_white }
import ./poem { Poem, Row, run_down }

// White space this wide reads as more than the space between two words.
pub const visible_width = 2

// The columns from `start` up to, but not including, `end`.
pub data Band { start: Int, end: Int }

pub fn Band.size(self) -> Int { @end - @start }

// The result's size isn't positive if they don't overlap.
pub fn Band.overlap(self, other: Band) -> Band {
  Band { start: max(@start, other.start), end: min(@end, other.end) }
}

// The nearest words of a row that begin before the band, and that don't. A word that takes no
// columns is before a band that starts where it stands.
pub fn Band.banks(self, poem: Poem, row: Row) -> (Size?, Size?) {
  proved require poem.has_row(row)

  spec divide = result.1 else row.last + 1
  claim row.first <= divide <= row.last + 1 and (result.1 is none) == (divide > row.last)
  claim if divide > row.first {
    result.0 is some(left) and left == divide - 1
  } else {
    result.0 is none
  }

  claim every word in row.first..row.last + 1 {
    (word < divide)
      == (poem.words[word].column < @start
        or poem.words[word].column + poem.words[word].width <= @start)
  }

  words = poem.words[row.first..row.last + 1]
  right = row.first + words.partition_point(word => word.column < @start or word.end() <= @start)
  (if right > row.first { right - 1 } else { none }, if right <= row.last { right } else { none })
}

pub fn Band.is_white(self, poem: Poem, row: Row) -> Bool {
  proved require poem.has_row(row)

  claim if @start < @end { result == was_white(poem, row.line, @start, @end) }

  (left, right) = @banks(poem, row)
  if left is some(word) and poem.words[word].end() > @start { return false }
  if right is some(word) and poem.words[word].column < @end { return false }
  true
}

// Links that keep a band white on these rows, though it may move and narrow. `mark` stands for the
// column just after it.
pub fn Band.links(self, poem: Poem, rows: [Row], mark: Size) -> List<Link> {
  proved require @start < @end and poem.has_rows(rows)
  proved require every row in rows { was_white(poem, row.line, @start, @end) }

  claim every columns: List<Int> {
    if are_apart(poem, columns) {
      all_hold(result, columns) == every row in rows { @stays_white(poem, row, mark, columns) }
    }
  }

  var links = List<Link>()
  for row in rows { links.append(@row_links(poem, row, mark)) }

  links
}

fn Band.row_links(self, poem: Poem, row: Row, mark: Size) -> List<Link> {
  proved require @start < @end and poem.has_row(row) and was_white(poem, row.line, @start, @end)

  claim every columns: List<Int> {
    if are_apart(poem, columns) {
      all_hold(result, columns) == @stays_white(poem, row, mark, columns)
    }
  }

  (left, right) = @banks(poem, row)
  var links = List<Link>()
  if left is some(word) {
    distance = poem.words[word].width + min(@size(), visible_width)
    links.push(Link { from: word, to: mark, distance })
  }

  if right is some(word) { links.push(Link { from: mark, to: word, distance: 0 }) }
  links
}

// Each of the row's words is on its own side of the band, which now ends at `mark`.
pub spec fn Band.stays_white(self, poem: Poem, row: Row, mark: Size, columns: [Int]) -> Bool {
  to = start(columns, mark)
  mark < columns.size and every word in row.first..row.last + 1 {
    keeps_side(poem, word, @start, to - min(@end - @start, 2), to, columns)
  }
}

// The rows from line `first` to line `last`, including both.
pub fn rows_within(rows: [Row], first: Int, last: Int) -> [Row] {
  proved require run_down(rows)

  claim run_down(result)
  claim every row in result { rows.has(row) and first <= row.line <= last }
  claim every row in rows {
    if first <= row.line <= last { result.has(row) }
  }

  rows[rows.partition_point(row => row.line < first)..rows.partition_point(row => row.line <= last)]
}
