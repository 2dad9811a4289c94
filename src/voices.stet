// Finds parallel voices: a column of phrases with its own margin, and a white gutter between it and
// the text to its left.
import ./bands { Band, rows_within, visible_width }
import ./lists { grouped, runs }
import ./meaning { are_apart, are_faithful, is_faithful, keeps_gutter, was_white, written }
import ./nearness { reach }
import ./poem { Poem, Row }
import ./relationship { Relationship, rigid_links }

const least_phrases = 3
const least_lines_beside = 2

pub fn find(poem: Poem) -> List<Relationship> {
  claim are_faithful(poem, result, written(poem))

  rows = poem.rows()
  phrases = poem.indexes().filter(word => poem.starts_phrase(word))
  var found = List<Relationship>()
  for stack in grouped(phrases, word => poem.words[word].column) {
    for words in runs(stack, (above, below) => carries_on(poem, rows, above, below)) {
      if voice(poem, rows, words) is some(relationship) { found.push(relationship) }
    }
  }

  found
}

// Whether the voice's gutter lies between `word`, which is the voice's and begins a line, and the
// end of the line above.
pub fn has_gutter_above(poem: Poem, voice: Relationship, word: Size) -> Bool {
  above = poem.words[word - 1]
  above.line >= poem.words[voice.words[0]].line - 1
    and above.end() <= gutter_before(poem, word).start
}

fn gutter_before(poem: Poem, word: Size) -> Band {
  column = poem.words[word].column
  Band { start: column - visible_width, end: column }
}

fn carries_on(poem: Poem, rows: [Row], above: Size, below: Size) -> Bool {
  proved require poem.has_just_rows(rows)

  gutter = gutter_before(poem, above)
  (first, last) = (poem.words[above].line, poem.words[below].line)
  last - first <= reach and rows_within(rows, first, last).all(row => gutter.is_white(poem, row))
}

// `words` begin phrases that run down one column.
fn voice(poem: Poem, all_rows: [Row], words: [Size]) -> Relationship? {
  proved require poem.has_just_rows(all_rows)

  claim if result is some(found) { is_faithful(poem, found, written(poem)) }

  if words.size < least_phrases { return none }
  gutter = gutter_before(poem, words[0])

  // The other voice may have the line before, or the line after.
  (first, last) = (poem.words[words[0]].line, poem.words[words[words.size - 1]].line)
  rows = white_rows(poem, all_rows, gutter, first - 1, last + 1)
  indents = rows.map(row => poem.words[row.first].column)
  if indents.count(indent => indent < gutter.end) < least_lines_beside { return none }

  // Lines that take turns among more than two margins are a staircase.
  shares_a_line = words.any(word => not poem.starts_line(word))
  if not shares_a_line and Set.of(indents).size > 2 { return none }

  gutter_links = gutter.links(poem, rows, words[0])
  prove are_apart(poem, written(poem))
  prove every columns: List<Int> {
    if are_apart(poem, columns) and keeps_gutter(poem, words, columns) {
      every row in rows { gutter.stays_white(poem, row, words[0], columns) }
    }
  }

  Relationship { kind: :voices, words, links: rigid_links(poem, words) + gutter_links }
}

// The rows from line `first` to line `last` on which the band is white.
fn white_rows(poem: Poem, all_rows: [Row], band: Band, first: Int, last: Int) -> List<Row> {
  proved require poem.has_just_rows(all_rows) and band.start < band.end

  claim every row in result {
    poem.has_row(row)
      and first <= row.line <= last
      and was_white(poem, row.line, band.start, band.end)
  }

  claim every row in all_rows {
    if first <= row.line <= last and was_white(poem, row.line, band.start, band.end) {
      result.has(row)
    }
  }

  var white = List<Row>()
  for row in rows_within(all_rows, first, last) {
    if band.is_white(poem, row) { white.push(row) }
  }

  white
}
