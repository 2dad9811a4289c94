// Finds words that line up. In any text some do by chance, so these look for signs of intent.
import unicode
import ./lists { grouped, runs }
import ./poem { Poem }
import ./relationship { Relationship }

// The eye doesn't connect different words that are more lines apart than this.
pub const reach = 4

// Lines that begin in the same column, anywhere in the poem.
pub fn margins(poem: Poem) -> List<Relationship> {
  first_words = poem.rows().map(row => row.first)
  grouped(first_words, word => poem.words[word].column)
    .filter(words => words.size >= 2)
    .map(words => Relationship.rigid(:margin, poem, words))
}

// Words that begin in the same column. `on_even_stairs` has the words that begin evenly stepped
// lines, whose place the stair explains, whatever stands above them.
pub fn aligned_starts(poem: Poem, on_even_stairs: Set<Size>) -> List<Relationship> {
  phrases = phrase_columns(poem)
  var found = List<Relationship>()
  for stack in grouped(poem.indexes(), word => poem.words[word].column) {
    // A word inside a phrase only counts if a phrase hangs directly under it, or it's repeated.
    var placed = List<Size>()
    for at, word in stack {
      below = stack.get(at + 1)
      is_hung_from = below is some(next)
        and are_touching(poem, word, next)
        and poem.starts_phrase(next)
        and not on_even_stairs.has(next)
      is_repeated = (below is some(next) and is_repeat(poem, phrases, word, next))
        or (at > 0 and is_repeat(poem, phrases, stack[at - 1], word))
      if poem.starts_phrase(word) or is_hung_from or is_repeated { placed.push(word) }
    }

    for words in runs(placed, (above, below) => are_connected(poem, above, below)) {
      is_margin = words.all(word => poem.starts_line(word))
      if words.size >= 2 and not is_margin { found.push(Relationship.rigid(:align, poem, words)) }
    }
  }

  found
}

// A repeat doesn't count if it just follows from where the two phrases begin.
fn is_repeat(poem: Poem, phrases: [Int], above: Size, below: Size) -> Bool {
  are_touching(poem, above, below)
    and is_same_word(poem, above, below)
    and phrases[above] != phrases[below]
}

fn are_touching(poem: Poem, above: Size, below: Size) -> Bool {
  poem.words[below].line == poem.words[above].line + 1
}

fn are_connected(poem: Poem, above: Size, below: Size) -> Bool {
  poem.words[below].line - poem.words[above].line <= reach or is_same_word(poem, above, below)
}

fn is_same_word(poem: Poem, a: Size, b: Size) -> Bool {
  unicode.equals_no_case(poem.words[a].text, poem.words[b].text)
}

// For each word, the column in which its phrase begins.
fn phrase_columns(poem: Poem) -> List<Int> {
  var columns = List<Int>(), column = 0
  for index, word in poem.words {
    if poem.starts_phrase(index) { column = word.column }
    columns.push(column)
  }

  columns
}
