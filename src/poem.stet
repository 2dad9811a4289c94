// A poem as words on a grid: reading it from text, and writing it out with its words moved.
import unicode

const tab_stop = 8

// `line` and `column` count from 0. `column` and `width` are in a terminal's columns.
pub data Word { text: Text, line: Size, column: Size, width: Size }

// The first column after the word.
pub fn Word.end(self) -> Int { @column + @width }

// The words are in reading order, and the rest of the program refers to each by its index here.
pub type Poem { pub readonly words: List<Word>, pub readonly line_count: Size }
  claim every word in @words { word.line < @line_count }
  claim are_in_order(@words)

spec fn are_in_order(words: [Word]) -> Bool {
  every j in 0..words.size {
    every i in 0..j { is_before(words[i], words[j]) }
  }
}

spec fn is_before(word: Word, other: Word) -> Bool {
  word.line < other.line or (word.line == other.line and word.column + word.width < other.column)
}

pub type Unreadable = not_utf8 | control_character(line: Int, code: Int)

pub fn Poem.read(bytes: [u8]) -> Poem {
  // Each line has the words that white space divides it into, and none that can't be seen.
  claim if succeeds {
    bytes.utf8() is some(source)
      and result.line_count == source.lines().size
      and every number, line in source.lines() {
        spelled_on(result.words, number) == words_in(line)
      }
  }

  text = bytes.utf8() else fail Unreadable.not_utf8
  lines = text.lines()
  var words = List<Word>()
  for number, line in lines {
    invariant every done in 0..number { spelled_on(words, done) == words_in(lines[done]) }

    found = read_line(line, number)
    proof adds_line(words, found, number)
    words.append(found)
    prove spelled_on(words, number) == words_in(line)
  }

  Poem { words, line_count: lines.size }
}

fn read_line(text: Str, line: Size) -> List<Word> {
  claim if succeeds {
    are_in_order(result) and every word in result { word.line == line }
  }

  var words = List<Word>(), letters = "", is_word = false, column = 0

  // The added space ends the last word.
  characters = text.char_list() + [' ']
  for at, character in characters {
    invariant letters.bytes == last_letters(characters[..at])
    invariant is_word == ends_in_a_word(characters[..at])
    invariant words.map(word => word.text.bytes) == ended_words(characters[..at])
    invariant every word in words { word.line == line and word.column + word.width < column }

    if has_no_place_on_a_line(character) { fail Unreadable.control_character(line, Int(character)) }

    if not is_free_space(character) {
      letters.push_char(character)
      if not is_invisible(character) { is_word = true }
      continue
    }

    if is_word {
      width = unicode.display_width(letters)
      words.push(Word { text: replace(edit letters, ""), line, column, width })
      column += width
    }

    letters.clear()
    is_word = false
    column += space_width(character, column)
  }

  words
}

// Unicode doesn't count the Braille blank or the Hangul fillers as white space, but poems from the
// web are often indented with them.
fn is_free_space(character: Char) -> Bool {
  character.is_space() or character is '\u{2800}' | '\u{3164}' | '\u{ffa0}'
}

fn space_width(space: Char, column: Size) -> Int {
  claim if is_free_space(space) and not has_no_place_on_a_line(space) { result > 0 }

  if space == '\t' { tab_stop - column % tab_stop } else { unicode.char_width(space) }
}

// Such as a zero-width space. An accent takes no columns either, but it can be seen.
fn is_invisible(character: Char) -> Bool {
  unicode.is_default_ignorable(character) and unicode.char_width(character) == 0
}

// After a control character or a stray line separator, there's no telling where a word stands.
fn has_no_place_on_a_line(character: Char) -> Bool {
  character != '\t' and Int(character) is 0..=0x1f | 0x7f..=0x9f | 0x2028 | 0x2029
}

pub fn Poem.starts_line(self, index: Int) -> Bool {
  index == 0 or @words[index - 1].line != @words[index].line
}

pub fn Poem.ends_line(self, index: Int) -> Bool {
  index == @words.size - 1 or @starts_line(index + 1)
}

// The blank columns between a word and the one before it on its line, or the page's left edge.
pub fn Poem.gap_before(self, index: Int) -> Int {
  @words[index].column - if @starts_line(index) { 0 } else { @words[index - 1].end() }
}

// A phrase is a run of words with single spaces between them.
pub fn Poem.starts_phrase(self, index: Int) -> Bool {
  @starts_line(index) or @gap_before(index) > 1
}

// For each word, the column in which its phrase begins.
pub fn Poem.phrase_columns(self) -> List<Int> {
  var columns = List<Int>(), column = 0
  for index, word in @words {
    if @starts_phrase(index) { column = word.column }
    columns.push(column)
  }

  columns
}

pub fn Poem.indexes(self) -> List<Size> { List.filled_by(@words.size, index => Size(index)) }

// A line that has words, by the indexes of its first and last.
pub data Row { line: Size, first: Size, last: Size }

pub spec fn Poem.has_row(self, row: Row) -> Bool {
  row.first <= row.last < @words.size and every word in 0..@words.size {
    (@words[word].line == row.line) == (row.first <= word <= row.last)
  }
}

pub spec fn Poem.has_rows(self, rows: [Row]) -> Bool {
  every row in rows { @has_row(row) }
}

pub spec fn Poem.has_just_rows(self, rows: [Row]) -> Bool {
  @has_rows(rows) and run_down(rows) and every word in @words {
    any row in rows { row.line == word.line }
  }
}

pub spec fn run_down(rows: [Row]) -> Bool {
  every j in 0..rows.size {
    every i in 0..j { rows[i].line < rows[j].line }
  }
}

pub fn Poem.rows(self) -> List<Row> {
  claim @has_just_rows(result)

  var rows = List<Row>(), first = 0
  for last, word in @words {
    invariant last < @words.size or first == last

    invariant if last < @words.size {
      every i in 0..last { (@words[i].line == @words[last].line) == (i >= first) }
    }

    if @ends_line(last) {
      rows.push(Row { line: word.line, first, last })
      first = last + 1
    }
  }

  rows
}

pub fn Poem.width(self) -> Int {
  claim result >= 0 and every word in @words { word.column + word.width <= result }
  claim result == 0 or any word in @words { word.column + word.width == result }

  @words.map(word => word.end()).max() else 0
}

// Where each word stands in the poem as it was written.
pub fn Poem.columns(self) -> List<Int> { @words.map(word => Int(word.column)) }

// Writes the poem with each word starting at its item of `columns`.
pub fn Poem.write(self, columns: [Int]) -> Text {
  claim result.bytes == page_text(self, columns, 0, @line_count)

  @write_lines(columns, 0, @line_count)
}

// The same, for just the lines `from..to`.
pub fn Poem.write_lines(self, columns: [Int], from: Size, to: Size) -> Text {
  require from <= to

  claim result.bytes == page_text(self, columns, from, to)

  start = @words.partition_point(word => word.line < from)
  end = @words.partition_point(word => word.line < to)
  proof skips_words(self, columns, from, 0, start)
  var text = "", line = from, used = 0
  for index in start..end {
    invariant if index == start {
      line == from and used == 0
    } else {
      line == @words[index - 1].line and used == columns[index - 1] + @words[index - 1].width
    }

    invariant text.bytes
      == page_text(self, columns, from, line) + line_text(self, columns, line, index)

    word = @words[index]
    proof ends_lines(self, columns, index, from, line, word.line)
    if word.line > line {
      text.add("\n".repeat(word.line - line))
      line = word.line
      used = 0
    }

    text.add(" ".repeat(columns[index] - used))
    text.add(word.text)
    used = columns[index] + word.width
  }

  proof ends_lines(self, columns, end, from, line, to)
  proof skips_words(self, columns, to, 0, end)
  text + "\n".repeat(to - line)
}

// The runs of characters that aren't white space, and aren't all invisible.
spec fn words_in(text: Str) -> List<List<u8>> { ended_words(text.chars.remaining() + [' ']) }

// White space is what Unicode calls so, and the Braille blank and two Hangul fillers.
spec fn is_white(character: Char) -> Bool {
  character.is_space() or Int(character) is 0x2800 | 0x3164 | 0xffa0
}

spec fn ended_words(characters: [Char]) -> List<List<u8>> {
  last = characters.last() else return []
  before = characters[..characters.size - 1]
  ends_word = is_white(last) and ends_in_a_word(before)
  if ends_word { ended_words(before) + [last_letters(before)] } else { ended_words(before) }
}

// Whether anything can be seen after the last white space.
spec fn ends_in_a_word(characters: [Char]) -> Bool {
  last = characters.last() else return false
  if is_white(last) { return false }
  unicode.char_width(last) > 0
    or not unicode.is_default_ignorable(last)
    or ends_in_a_word(characters[..characters.size - 1])
}

// What follows the last white space.
spec fn last_letters(characters: [Char]) -> [u8] {
  last = characters.last() else return []
  if is_white(last) {
    []
  } else {
    last_letters(characters[..characters.size - 1]) + "{last}".bytes
  }
}

spec fn spelled_on(words: [Word], line: Int) -> List<List<u8>> {
  words.filter(word => word.line == line).map(word => word.text.bytes)
}

proof fn adds_line(words: [Word], found: [Word], line: Int) {
  require every word in words { word.line < line }
  require every word in found { word.line == line }

  claim spelled_on(words + found, line) == found.map(word => word.text.bytes)
  claim every done in 0..line { spelled_on(words + found, done) == spelled_on(words, done) }
}

// The lines `from..to` of a page that has the poem's words at these columns.
pub spec fn page_text(poem: Poem, columns: [Int], from: Int, to: Int) -> [u8] {
  decreases to - from

  if to <= from { return [] }
  line = to - 1
  page_text(poem, columns, from, line)
    + line_text(poem, columns, line, poem.words.size)
    + "\n".bytes
}

// Those of the first `count` words that belong on `line`, each after the spaces that bring it to
// its column.
spec fn line_text(poem: Poem, columns: [Int], line: Int, count: Int) -> [u8] {
  decreases count

  word = poem.words.get(count - 1) else return []
  earlier = line_text(poem, columns, line, count - 1)
  if word.line != line { return earlier }
  earlier + " ".repeat(spaces_before(poem, columns, count - 1)).bytes + word.text.bytes
}

pub spec fn spaces_before(poem: Poem, columns: [Int], i: Int) -> Int {
  column = columns.get(i) else 0
  if poem.words.get(i - 1) is some(previous) and poem.words.get(i)?.line == previous.line {
    column - (columns.get(i - 1) else 0) - previous.width
  } else {
    column
  }
}

// Only a line's own words add to it.
proof fn skips_words(poem: Poem, columns: [Int], line: Int, from: Int, to: Int) {
  require 0 <= from <= to <= poem.words.size
  require every i in from..to { poem.words[i].line != line }
  decreases to

  claim line_text(poem, columns, line, to) == line_text(poem, columns, line, from)

  if from < to { skips_words(poem, columns, line, from, to - 1) }
}

// The first `count` words reach down to `line`, and the rest begin no higher than `next`.
proof fn ends_lines(poem: Poem, columns: [Int], count: Int, from: Int, line: Int, next: Int) {
  require 0 <= count <= poem.words.size, 0 <= from <= line <= next
  require every i in 0..count { poem.words[i].line <= line }
  require every i in count..poem.words.size { poem.words[i].line >= next }
  decreases next

  claim page_text(poem, columns, from, next) + line_text(poem, columns, next, count)
    == page_text(poem, columns, from, line)
      + line_text(poem, columns, line, count)
      + "\n".repeat(next - line).bytes

  if line < next {
    ends_lines(poem, columns, count, from, line, next - 1)
    skips_words(poem, columns, next - 1, count, poem.words.size)
    skips_words(poem, columns, next, 0, count)
  }
}
