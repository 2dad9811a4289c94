// Finds words that line up. In any text some do by chance, so these look for signs of intent.
import unicode
import ./lists { grouped, runs }
import ./meaning { are_faithful, written }
import ./nearness { are_near }
import ./poem { Poem }
import ./relationship { Relationship }

// Two lines often share an end by chance.
const least_lines = 3

// Lines that begin in the same column, anywhere in the poem.
pub fn margins(poem: Poem) -> List<Relationship> {
  claim are_faithful(poem, result, written(poem))

  first_words = poem.rows().map(row => row.first)
  grouped(first_words, word => poem.words[word].column)
    .filter(words => words.size >= 2)
    .map(words => Relationship.rigid(:margin, poem, words))
}

// Words that begin in the same column. `on_even_stairs` has the words that begin evenly stepped
// lines, and `voice_of` says which voice a word is in.
pub fn aligned_starts(
  poem: Poem,
  on_even_stairs: Set<Size>,
  voice_of: Map<Size, Size>,
) -> List<Relationship> {
  claim are_faithful(poem, result, written(poem))

  (phrases, stanzas) = (poem.phrase_columns(), stanza_tops(poem))
  var found = List<Relationship>()
  for stack in grouped(poem.indexes(), word => poem.words[word].column) {
    counted = words_that_count(poem, phrases, on_even_stairs, stack)
    tied = runs(counted, (above, below) => are_tied(poem, voice_of, above, below))
    for words in tied.flat_map(run => broken_at_margins(poem, stanzas, run)) {
      if is_worth_listing(poem, words) { found.push(Relationship.rigid(:align, poem, words)) }
    }
  }

  found
}

// `stack` has all the words that begin in one column. One that's inside a phrase only counts if a
// phrase hangs directly under it, or it's repeated.
fn words_that_count(
  poem: Poem,
  phrases: [Int],
  on_even_stairs: Set<Size>,
  stack: [Size],
) -> List<Size> {
  var counted = List<Size>()
  for at, word in stack {
    below = stack.get(at + 1)
    is_hung_from = below is some(next) and hangs_from(poem, on_even_stairs, word, next)
    is_repeated = (below is some(next) and is_repeat(poem, phrases, word, next))
      or (at > 0 and is_repeat(poem, phrases, stack[at - 1], word))
    if poem.starts_phrase(word) or is_hung_from or is_repeated { counted.push(word) }
  }

  counted
}

// An even stair explains where its lines begin, whatever stands above them.
fn hangs_from(poem: Poem, on_even_stairs: Set<Size>, above: Size, below: Size) -> Bool {
  are_touching(poem, above, below) and poem.starts_phrase(below) and not on_even_stairs.has(below)
}

// A repeat doesn't count if it just follows from where the two phrases begin.
fn is_repeat(poem: Poem, phrases: [Int], above: Size, below: Size) -> Bool {
  are_touching(poem, above, below)
    and is_same_word(poem, above, below)
    and phrases[above] != phrases[below]
}

fn are_tied(poem: Poem, voice_of: Map<Size, Size>, above: Size, below: Size) -> Bool {
  are_connected(poem, above, below) and not are_in_one_voice(voice_of, above, below)
}

fn are_connected(poem: Poem, above: Size, below: Size) -> Bool {
  are_near(poem, above, below) or is_same_word(poem, above, below)
}

// An alignment stops at a voice's nearest word, so that releasing the voice frees it.
fn are_in_one_voice(voice_of: Map<Size, Size>, above: Size, below: Size) -> Bool {
  voice_of.get(above) is some(voice) and voice_of.get(below) == voice
}

// Stanzas in which these words begin a line are already held together by their margin, so each
// gets a piece of its own. Any other stanza stays with the one above it.
fn broken_at_margins(poem: Poem, stanzas: [Size], words: [Size]) -> List<List<Size>> {
  var pieces = List<List<Size>>(), piece = List<Size>(), has_margin = false
  for in_stanza in words.chunks_by(word => stanzas[word]) {
    if in_stanza.any(word => poem.starts_line(word)) {
      if has_margin { pieces.push(replace(edit piece, [])) }
      has_margin = true
    }

    piece.extend(in_stanza)
  }

  pieces + [piece]
}

// Words that all begin lines are already listed, as a margin.
fn is_worth_listing(poem: Poem, words: [Size]) -> Bool {
  words.size >= 2 and not words.all(word => poem.starts_line(word))
}

// Phrases that begin in different columns and end in the same one, as when they're set flush right.
pub fn aligned_ends(poem: Poem) -> List<Relationship> {
  claim are_faithful(poem, result, written(poem))

  phrases = poem.phrase_columns()
  last_words = poem.indexes().filter(word => poem.ends_line(word) or poem.starts_phrase(word + 1))
  grouped(last_words, word => poem.words[word].end())
    .flat_map(stack => runs(stack, (above, below) => are_near(poem, above, below)))
    .filter(
      words => words.size >= least_lines and words.any(word => phrases[word] != phrases[words[0]])
    )
    .map(words => Relationship.rigid(:ends, poem, words))
}

fn are_touching(poem: Poem, above: Size, below: Size) -> Bool {
  poem.words[below].line == poem.words[above].line + 1
}

fn is_same_word(poem: Poem, a: Size, b: Size) -> Bool {
  unicode.equals_no_case(poem.words[a].text, poem.words[b].text)
}

// For each word, the line on which its stanza begins.
fn stanza_tops(poem: Poem) -> List<Size> {
  var tops = List<Size>(), top = 0
  for index, word in poem.words {
    if index == 0 or word.line > poem.words[index - 1].line + 1 { top = word.line }
    tops.push(top)
  }

  tops
}
