// An alignment that the poet points out, for when the reading misses one, such as the spine of a
// mesostic. It's written LINES:COLUMN, as in 3,5-8:12, and counts from 1.
import ./bands { rows_within }
import ./poem { Poem, Row }

pub type BadAlignment = malformed | no_such_line(Int) | no_word(line: Int) | too_few_words

// Returns the word that covers the column on each of the lines, leaving out blank lines.
pub fn words(poem: Poem, written: Str) -> List<Size> {
  (spans, some(digits)) = written.cut(':') else fail BadAlignment.malformed
  (column, rows) = (position(digits), poem.rows())

  var found = Set<Size>()
  for span in spans.split(',') {
    (from, to) = span.cut('-')
    (first, last) = (position(from), position(to else from))
    if first > last { fail BadAlignment.malformed }
    if last > poem.line_count { fail BadAlignment.no_such_line(last) }

    for row in rows_within(rows, first - 1, last - 1) {
      word = word_at(poem, row, column - 1) else fail BadAlignment.no_word(row.line + 1)
      _ = found.add(word)
    }
  }

  if found.size < 2 { fail BadAlignment.too_few_words }
  found.keys().sorted()
}

fn word_at(poem: Poem, row: Row, column: Int) -> Size? {
  words = poem.words[row.first..row.last + 1]
  row.first + try words.find_where(word => word.column <= column < word.end())
}

fn position(digits: Str) -> Int {
  number = digits.trim().to_int() else fail BadAlignment.malformed
  if number < 1 { fail BadAlignment.malformed }
  number
}
