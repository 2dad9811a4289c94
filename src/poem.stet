// A poem as words on a grid: reading it from text, and writing it out with its words moved.
import unicode

const tab_stop = 8

// `line` and `column` count from 0. `column` and `width` are in a terminal's columns.
pub data Word { text: Text, line: Size, column: Size, width: Size }

// The first column after the word.
pub fn Word.end(self) -> Int { @column + @width }

// The words are in reading order, and the rest of the program refers to each by its index here.
pub data Poem { words: List<Word>, line_count: Size }

pub type Unreadable = not_utf8 | control_character(line: Int, code: Int)

pub fn Poem.read(bytes: [u8]) -> Poem {
  text = bytes.utf8() else fail Unreadable.not_utf8
  lines = text.lines()
  var words = List<Word>()
  for number, line in lines { words.append(read_line(line, number)) }
  Poem { words, line_count: lines.size }
}

fn read_line(text: Str, line: Size) -> List<Word> {
  var words = List<Word>(), letters = "", column = 0

  // The added space ends the last word.
  for character in "{text} ".chars {
    if has_no_place_on_a_line(character) { fail Unreadable.control_character(line, Int(character)) }

    if not character.is_space() {
      letters.push_char(character)
      continue
    }

    if not letters.is_empty() {
      width = unicode.display_width(letters)
      words.push(Word { text: replace(edit letters, ""), line, column, width })
      column += width
    }

    column += if character == '\t' {
      tab_stop - column % tab_stop
    } else {
      unicode.char_width(character)
    }
  }

  words
}

// After a control character or a stray line separator, there's no telling where a word stands.
fn has_no_place_on_a_line(character: Char) -> Bool {
  character != '\t' and Int(character) is 0..=0x1f | 0x7f..=0x9f | 0x2028 | 0x2029
}

pub fn Poem.starts_line(self, index: Int) -> Bool {
  index == 0 or @words[index - 1].line != @words[index].line
}

pub fn Poem.ends_line(self, index: Int) -> Bool {
  index == @words.size - 1 or @starts_line(index + 1)
}

// The blank columns between a word and the one before it on its line, or the page's left edge.
pub fn Poem.gap_before(self, index: Int) -> Int {
  @words[index].column - if @starts_line(index) { 0 } else { @words[index - 1].end() }
}

// A phrase is a run of words with single spaces between them.
pub fn Poem.starts_phrase(self, index: Int) -> Bool {
  @starts_line(index) or @gap_before(index) > 1
}

pub fn Poem.indexes(self) -> List<Size> { List.filled_by(@words.size, index => Size(index)) }

// A line that has words, by the indexes of its first and last.
pub data Row { line: Size, first: Size, last: Size }

pub fn Poem.rows(self) -> List<Row> {
  var rows = List<Row>(), first = 0
  for last, word in @words {
    if @ends_line(last) {
      rows.push(Row { line: word.line, first, last })
      first = last + 1
    }
  }

  rows
}

pub fn Poem.width(self) -> Int { @words.map(word => word.end()).max() else 0 }

// Where each word stands in the poem as it was written.
pub fn Poem.columns(self) -> List<Int> { @words.map(word => Int(word.column)) }

// Writes the poem with each word starting at its item of `columns`.
pub fn Poem.write(self, columns: [Int]) -> Text {
  var text = "", line = 0, used = 0
  for index, word in @words {
    if word.line > line {
      text.add("\n".repeat(word.line - line))
      line = word.line
      used = 0
    }

    text.add(" ".repeat(columns[index] - used))
    text.add(word.text)
    used = columns[index] + word.width
  }

  text + "\n".repeat(@line_count - line)
}
