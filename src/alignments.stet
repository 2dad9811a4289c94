// Finds words that line up. In any text some do by chance, so these look for signs of intent.
import unicode
import ./lists { grouped, runs }
import ./poem { Poem }
import ./relationship { Relationship }

// The eye doesn't connect different words that are more lines apart than this.
pub const reach = 4

// Lines that begin in the same column, anywhere in the poem.
pub fn margins(poem: Poem) -> List<Relationship> {
  first_words = poem.rows().map(row => row.first)
  grouped(first_words, word => poem.words[word].column)
    .filter(words => words.size >= 2)
    .map(words => Relationship.rigid(:margin, poem, words))
}

// Words that begin in the same column.
pub fn aligned_starts(poem: Poem) -> List<Relationship> {
  phrases = phrase_columns(poem)
  var found = List<Relationship>()
  for stack in grouped(poem.indexes(), word => poem.words[word].column) {
    var placed = List<Size>()
    for at, word in stack {
      is_placed = poem.starts_phrase(word)
        or (at > 0 and is_set_against(poem, phrases, word, stack[at - 1]))
        or (at + 1 < stack.size and is_set_against(poem, phrases, word, stack[at + 1]))
      if is_placed { placed.push(word) }
    }

    for words in runs(placed, (above, below) => are_connected(poem, above, below)) {
      is_margin = words.all(word => poem.starts_line(word))
      if words.size >= 2 and not is_margin { found.push(Relationship.rigid(:align, poem, words)) }
    }
  }

  found
}

// A word inside a phrase counts only if it's directly over or under the start of a phrase, or a
// repeat of itself. A repeat doesn't count if it just follows from where the two phrases begin.
fn is_set_against(poem: Poem, phrases: [Int], word: Size, other: Size) -> Bool {
  is_repeat = is_same_word(poem, word, other) and phrases[word] != phrases[other]
  (poem.words[word].line - poem.words[other].line).abs() == 1
    and (poem.starts_phrase(other) or is_repeat)
}

fn are_connected(poem: Poem, above: Size, below: Size) -> Bool {
  poem.words[below].line - poem.words[above].line <= reach or is_same_word(poem, above, below)
}

fn is_same_word(poem: Poem, a: Size, b: Size) -> Bool {
  unicode.equals_no_case(poem.words[a].text, poem.words[b].text)
}

// For each word, the column in which its phrase begins.
fn phrase_columns(poem: Poem) -> List<Int> {
  var columns = List<Int>(), column = 0
  for index, word in poem.words {
    if poem.starts_phrase(index) { column = word.column }
    columns.push(column)
  }

  columns
}
