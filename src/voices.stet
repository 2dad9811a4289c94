// Finds parallel voices: a column of phrases with its own margin, and a white gutter between it and
// the text to its left.
import ./alignments { reach }
import ./bands { Band, rows_within, visible_width }
import ./lists { grouped, runs }
import ./poem { Poem, Row }
import ./relationship { Relationship, rigid_links }

const least_phrases = 3
const least_lines_beside = 2

pub fn find(poem: Poem) -> List<Relationship> {
  rows = poem.rows()
  phrases = poem.indexes().filter(word => poem.starts_phrase(word))
  var found = List<Relationship>()
  for stack in grouped(phrases, word => poem.words[word].column) {
    column = poem.words[stack[0]].column
    gutter = Band { start: column - visible_width, end: column }
    for words in runs(stack, (above, below) => carries_on(poem, rows, gutter, above, below)) {
      if voice(poem, rows, gutter, words) is some(relationship) { found.push(relationship) }
    }
  }

  found
}

fn carries_on(poem: Poem, rows: [Row], gutter: Band, above: Size, below: Size) -> Bool {
  (first, last) = (poem.words[above].line, poem.words[below].line)
  last - first <= reach and rows_within(rows, first, last).all(row => gutter.is_white(poem, row))
}

// `words` begin the phrases that run down the right of `gutter`.
fn voice(poem: Poem, all_rows: [Row], gutter: Band, words: [Size]) -> Relationship? {
  if words.size < least_phrases { return none }

  // The other voice may have the line before, or the line after.
  (first, last) = (poem.words[words[0]].line, poem.words[words[words.size - 1]].line)
  rows = rows_within(all_rows, first - 1, last + 1).filter(row => gutter.is_white(poem, row))
  indents = rows.map(row => poem.words[row.first].column)
  if indents.count(indent => indent < gutter.end) < least_lines_beside { return none }

  // Lines that take turns among more than two margins are a staircase.
  shares_a_line = words.any(word => not poem.starts_line(word))
  if not shares_a_line and Set.of(indents).size > 2 { return none }

  links = rigid_links(poem, words) + gutter.links(poem, rows, words[0])
  Relationship { kind: :voices, words, links }
}
