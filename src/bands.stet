// A band is an upright strip of the page. Voices and channels both keep one white.
import ./links { Link }
import ./poem { Poem, Row }

// White space this wide reads as more than the space between two words.
pub const visible_width = 2

// The columns from `start` up to, but not including, `end`.
pub data Band { start: Int, end: Int }

pub fn Band.size(self) -> Int { @end - @start }

// The result's size isn't positive if they don't overlap.
pub fn Band.overlap(self, other: Band) -> Band {
  Band { start: max(@start, other.start), end: min(@end, other.end) }
}

// The nearest words of a row that begin before the band, and that don't. A word that takes no
// columns is before a band that starts where it stands.
pub fn Band.banks(self, poem: Poem, row: Row) -> (Size?, Size?) {
  words = poem.words[row.first..row.last + 1]
  right = row.first + words.partition_point(word => word.column < @start or word.end() <= @start)
  (if right > row.first { right - 1 } else { none }, if right <= row.last { right } else { none })
}

pub fn Band.is_white(self, poem: Poem, row: Row) -> Bool {
  (left, right) = @banks(poem, row)
  if left is some(word) and poem.words[word].end() > @start { return false }
  if right is some(word) and poem.words[word].column < @end { return false }
  true
}

// Links that keep a band white on these rows, though it may move and narrow. `mark` stands for the
// column just after it.
pub fn Band.links(self, poem: Poem, rows: [Row], mark: Size) -> List<Link> {
  size = min(@size(), visible_width)
  var links = List<Link>()
  for row in rows {
    (left, right) = @banks(poem, row)
    if left is some(word) {
      links.push(Link { from: word, to: mark, distance: poem.words[word].width + size })
    }

    if right is some(word) { links.push(Link { from: mark, to: word, distance: 0 }) }
  }

  links
}

// The rows from line `first` to line `last`, including both.
pub fn rows_within(rows: [Row], first: Int, last: Int) -> [Row] {
  rows[rows.partition_point(row => row.line < first)..rows.partition_point(row => row.line <= last)]
}
