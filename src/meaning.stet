// What it means for a relationship to be kept: README.md's table, said of the words and their
// columns. Nothing here runs. The modules that find relationships prove that their links mean this,
// so it doesn't share their helpers.
import ./links { all_hold }
import ./poem { Poem }
import ./relationship { Relationship }

pub spec fn is_kept(poem: Poem, relationship: Relationship, columns: [Int]) -> Bool {
  words = relationship.words
  match relationship.kind {
    :own | :margin | :align | :ends => move_as_one(poem, words, columns)
    :center => lines_move_as_one(poem, words, columns)
    :steps => keeps_steps(poem, words, columns)
    :voices => move_as_one(poem, words, columns) and keeps_gutter(poem, words, columns)
    :channel => keeps_channel(poem, words, columns)
  }
}

// Its links hold in `as_written`, and wherever they hold, it's kept.
pub spec fn is_faithful(poem: Poem, relationship: Relationship, as_written: [Int]) -> Bool {
  all_hold(relationship.links, as_written)
    and asks_no_more(poem, relationship)
    and every columns: List<Int> {
      if are_apart(poem, columns) and all_hold(relationship.links, columns) {
        is_kept(poem, relationship, columns)
      }
    }
}

// Wherever it's kept, its links hold. This leaves out channels, whose links also place guides.
spec fn asks_no_more(poem: Poem, relationship: Relationship) -> Bool {
  relationship.kind == :channel or every columns: List<Int> {
    if are_apart(poem, columns) and is_kept(poem, relationship, columns) {
      all_hold(relationship.links, columns)
    }
  }
}

pub spec fn are_faithful(poem: Poem, found: [Relationship], as_written: [Int]) -> Bool {
  every relationship in found { is_faithful(poem, relationship, as_written) }
}

// Each word has a column, and stands clear of those before it on its line.
pub spec fn are_apart(poem: Poem, columns: [Int]) -> Bool {
  poem.words.size <= columns.size and every j in 0..poem.words.size {
    every i in 0..j {
      if poem.words[i].line == poem.words[j].line { end(poem, columns, i) < columns[j] }
    }
  }
}

// The columns that the words were written in.
pub spec fn written(poem: Poem) -> [Int] {
  claim result.size == poem.words.size
  claim every i in 0..result.size { result[i] == poem.words[i].column }

  poem.words.map(word => Int(word.column))
}

// Columns for the words as they were written, and then for any guides.
pub spec fn has_words_as_written(poem: Poem, columns: [Int]) -> Bool {
  poem.words.size <= columns.size
    and (every i in 0..poem.words.size { columns[i] == poem.words[i].column })
    and every column in columns { column >= 0 }
}

// Whether a word is just one space after the word before it.
pub spec fn is_joined(poem: Poem, columns: [Int], word: Int) -> Bool {
  1 <= word < poem.words.size
    and word < columns.size
    and line(poem, word - 1) == line(poem, word)
    and start(columns, word) <= end(poem, columns, word - 1) + 1
}

// Whether a word was one space after the word before it, and is now further from it.
pub spec fn is_pulled_apart(poem: Poem, columns: [Int], word: Int) -> Bool {
  is_joined(poem, written(poem), word) and not is_joined(poem, columns, word)
}

pub spec fn keeps_phrases(poem: Poem, columns: [Int]) -> Bool {
  every word in 0..poem.words.size {
    if is_joined(poem, written(poem), word) { is_joined(poem, columns, word) }
  }
}

pub spec fn move_as_one(poem: Poem, words: [Size], columns: [Int]) -> Bool {
  every word in words { shift(poem, columns, word) == shift(poem, columns, words[0]) }
}

spec fn lines_move_as_one(poem: Poem, first_words: [Size], columns: [Int]) -> Bool {
  every first in first_words {
    every word in 0..poem.words.size {
      if line(poem, word) == line(poem, first) {
        shift(poem, columns, word) == shift(poem, columns, first_words[0])
      }
    }
  }
}

// The two columns before a voice stay white on each line where they were, from the line before the
// voice to the line after it.
pub spec fn keeps_gutter(poem: Poem, voice: [Size], columns: [Int]) -> Bool {
  [top, ..] = voice else return false
  (was, now) = (start(written(poem), top), start(columns, top))
  every word in 0..poem.words.size {
    is_beside = line(poem, top) - 1 <= line(poem, word) <= line(poem, voice[voice.size - 1]) + 1
    if is_beside and was_white(poem, line(poem, word), was - 2, was) {
      keeps_side(poem, word, was - 2, now - 2, now, columns)
    }
  }
}

// Whether the columns `from..to` of a line were white.
pub spec fn was_white(poem: Poem, number: Int, from: Int, to: Int) -> Bool {
  every word in poem.words {
    if word.line == number { word.column + word.width <= from or word.column >= to }
  }
}

// A word that was left of the column `divide` is left of the columns `from..to`, and any other is
// right of them.
pub spec fn keeps_side(
  poem: Poem,
  word: Int,
  divide: Int,
  from: Int,
  to: Int,
  columns: [Int],
) -> Bool {
  if end(poem, written(poem), word) <= divide {
    end(poem, columns, word) <= from
  } else {
    start(columns, word) >= to
  }
}

// Each of a channel's gaps is still a gap. Wherever a white column ran straight through two or more
// of them, one still does. A gap is known by the word after it.
pub spec fn keeps_channel(poem: Poem, gaps: [Size], columns: [Int]) -> Bool {
  are_open(poem, gaps, columns) and every last in 0..gaps.size {
    every first in 0..last { stays_straight(poem, gaps, first, last, columns) }
  }
}

// Whether each is wider than the space between two words of a phrase.
pub spec fn are_open(poem: Poem, gaps: [Size], columns: [Int]) -> Bool {
  every gap in gaps { start(columns, gap) - end(poem, columns, gap - 1) > 1 }
}

pub spec fn stays_straight(
  poem: Poem,
  gaps: [Size],
  first: Int,
  last: Int,
  columns: [Int],
) -> Bool {
  0 <= first <= last < gaps.size and every column: Int {
    if runs_through(poem, gaps, first, last, column) {
      stays_parted(poem, line(poem, gaps[first]), line(poem, gaps[last]), column, columns)
    }
  }
}

// Whether `column` was in each gap from `first` to `last`, including both.
pub spec fn runs_through(poem: Poem, gaps: [Size], first: Int, last: Int, column: Int) -> Bool {
  0 <= first and last < gaps.size and every at in first..last + 1 {
    end(poem, written(poem), gaps[at] - 1) <= column < start(written(poem), gaps[at])
  }
}

// On the lines from `top` to `bottom`, all the words that were left of `column` end at least a
// column before any that was right of it begins.
pub spec fn stays_parted(poem: Poem, top: Int, bottom: Int, column: Int, columns: [Int]) -> Bool {
  every left in 0..poem.words.size {
    every right in 0..poem.words.size {
      if top <= line(poem, left) <= bottom
          and top <= line(poem, right) <= bottom
          and end(poem, written(poem), left) <= column < start(written(poem), right) {
        end(poem, columns, left) < start(columns, right)
      }
    }
  }
}

pub spec fn keeps_steps(poem: Poem, first_words: [Size], columns: [Int]) -> Bool {
  every at in 1..first_words.size { keeps_step_at(poem, first_words, at, columns) }
}

pub spec fn keeps_step_at(poem: Poem, first_words: [Size], at: Int, columns: [Int]) -> Bool {
  if not 1 <= at < first_words.size { return true }
  (left, right) = left_to_right(poem, first_words[at - 1], first_words[at])
  keeps_step(poem, left, right, not is_overlapping_stair(poem, first_words), columns)
}

// `left` and `right` are the first words of two lines.
pub spec fn keeps_step(poem: Poem, left: Int, right: Int, may_drop: Bool, columns: [Int]) -> Bool {
  blanks = drop(poem, written(poem), left, right)
  if not may_drop or blanks < 0 {
    step(columns, left, right) >= min(step(written(poem), left, right), 2)
  } else if blanks <= 1 {
    drop(poem, columns, left, right) == blanks
  } else {
    drop(poem, columns, left, right) >= 1
  }
}

// Two steps in a row were the same size, and no longer are.
pub spec fn comes_out_uneven(poem: Poem, first_words: [Size], columns: [Int]) -> Bool {
  any at in 2..first_words.size {
    are_even_at(written(poem), first_words, at) and not are_even_at(columns, first_words, at)
  }
}

spec fn are_even_at(columns: [Int], first_words: [Size], at: Int) -> Bool {
  2 <= at < first_words.size
    and step(columns, first_words[at - 2], first_words[at - 1])
      == step(columns, first_words[at - 1], first_words[at])
}

// The steps are all one size, and some lines overlap.
pub spec fn is_overlapping_stair(poem: Poem, first_words: [Size]) -> Bool {
  (every at in 1..first_words.size { is_like_first(poem, first_words, at) })
    and any at in 1..first_words.size { overlaps_at(poem, first_words, at) }
}

pub spec fn is_like_first(poem: Poem, first_words: [Size], at: Int) -> Bool {
  1 <= at < first_words.size
    and step(written(poem), first_words[at - 1], first_words[at])
      == step(written(poem), first_words[0], first_words[1])
}

pub spec fn overlaps_at(poem: Poem, first_words: [Size], at: Int) -> Bool {
  if not 1 <= at < first_words.size { return false }
  (left, right) = left_to_right(poem, first_words[at - 1], first_words[at])
  drop(poem, written(poem), left, right) < 0
}

pub spec fn left_to_right(poem: Poem, a: Int, b: Int) -> (Int, Int) {
  if step(written(poem), a, b) > 0 { (a, b) } else { (b, a) }
}

// The blank columns from the end of `left`'s line to the word `right`.
pub spec fn drop(poem: Poem, columns: [Int], left: Int, right: Int) -> Int {
  start(columns, right) - end(poem, columns, last_on_line(poem, left))
}

pub spec fn last_on_line(poem: Poem, word: Int) -> Int {
  decreases poem.words.size - word
  claim if 0 <= word < poem.words.size {
    word <= result < poem.words.size
      and line(poem, result) == line(poem, word)
      and line(poem, result + 1) != line(poem, word)
  }

  is_followed = 0 <= word < poem.words.size and line(poem, word + 1) == line(poem, word)
  if is_followed { last_on_line(poem, word + 1) } else { word }
}

spec fn step(columns: [Int], from: Int, to: Int) -> Int {
  start(columns, to) - start(columns, from)
}

spec fn shift(poem: Poem, columns: [Int], word: Int) -> Int {
  start(columns, word) - start(written(poem), word)
}

pub spec fn start(columns: [Int], word: Int) -> Int { columns.get(word) else 0 }

pub spec fn end(poem: Poem, columns: [Int], word: Int) -> Int {
  start(columns, word) + (poem.words.get(word)?.width else 0)
}

pub spec fn line(poem: Poem, word: Int) -> Int {
  if poem.words.get(word) is some(found) { found.line } else { -1 }
}
