// An alignment that the poet points out, for when the reading misses one, such as the spine of a
// mesostic. It's written LINES:COLUMN, as in 3,5-8:12, and counts from 1.
import ./bands { rows_within }
import ./poem { Poem, Row, Word }

pub type BadAlignment = malformed | no_such_line(Int) | no_word(line: Int) | too_few_words

// The lines from `first` to `last`, including both.
data LineRange { first: Int, last: Int }

// Returns the word that covers the column on each of the lines, leaving out blank lines.
pub fn words(poem: Poem, written: Str) -> List<Size> {
  claim if succeeds { are_pointed_out(poem, written, result) }

  (list, some(digits)) = written.cut(':') else fail BadAlignment.malformed
  (column, rows) = (position(digits), poem.rows())
  ranges = list.split(',').list()

  var found = Set<Size>()
  for count, range in ranges {
    invariant every word in found { word < poem.words.size }
    invariant every index, word in poem.words {
      found.has(index)
        == (covers(word, column) and any done in ranges[..count] { includes(done, word.line + 1) })
    }

    invariant every done in ranges[..count] {
      every word in poem.words {
        if includes(done, word.line + 1) { has_word_at(poem, word.line, column) }
      }
    }

    found.extend(words_on(poem, rows, LineRange.read(range), column))
  }

  if found.size < 2 { fail BadAlignment.too_few_words }
  found.keys().sorted()
}

fn LineRange.read(written: Str) -> LineRange {
  claim if succeeds {
    every line: Int {
      includes(written, line) == (result.first <= line <= result.last)
    }
  }

  (from, to) = written.cut('-')
  (first, last) = (position(from), position(to else from))
  if first > last { fail BadAlignment.malformed }
  LineRange { first, last }
}

fn words_on(poem: Poem, rows: [Row], range: LineRange, column: Int) -> List<Size> {
  proved require poem.has_just_rows(rows)

  claim if succeeds {
    (every word in result { word < poem.words.size }) and every index, word in poem.words {
      is_in_range = range.first <= word.line + 1 <= range.last
      result.has(index) == (is_in_range and covers(word, column))
        and (not is_in_range or has_word_at(poem, word.line, column))
    }
  }

  if range.last > poem.line_count { fail BadAlignment.no_such_line(range.last) }

  var found = List<Size>()
  for row in rows_within(rows, range.first - 1, range.last - 1) {
    found.push(word_at(poem, row, column) else fail BadAlignment.no_word(row.line + 1))
  }

  found
}

fn word_at(poem: Poem, row: Row, column: Int) -> Size? {
  proved require poem.has_row(row)

  claim if result is some(found) {
    found < poem.words.size and every index, word in poem.words {
      (index == found) == (word.line == row.line and covers(word, column))
    }
  }

  words = poem.words[row.first..row.last + 1]
  row.first + try words.find_where(word => word.column < column <= word.end())
}

fn position(digits: Str) -> Int {
  number = digits.trim().to_int() else fail BadAlignment.malformed
  if number < 1 { fail BadAlignment.malformed }
  number
}

// Whether `chosen` has just the words that cover the column on the lines that were written, and
// each of those lines has one, unless it's blank.
pub spec fn are_pointed_out(poem: Poem, written: Str, chosen: [Size]) -> Bool {
  (list, some(digits)) = written.cut(':') else return false
  column = parsed_int(digits.trim()) else return false
  every index, word in poem.words {
    is_listed = any range in list.parts(',') { includes(range, word.line + 1) }
    chosen.has(index) == (is_listed and covers(word, column))
      and (not is_listed or has_word_at(poem, word.line, column))
  }
}

spec fn includes(range: [u8], line: Int) -> Bool {
  (from, to) = range.cut('-')
  first = parsed_int(from.trim()) else return false
  last = parsed_int((to else from).trim()) else return false
  first <= line <= last
}

spec fn covers(word: Word, column: Int) -> Bool {
  word.column + 1 <= column <= word.column + word.width
}

spec fn has_word_at(poem: Poem, line: Int, column: Int) -> Bool {
  any word in poem.words { word.line == line and covers(word, column) }
}
