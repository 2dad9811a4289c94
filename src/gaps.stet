// A gap is the white space between two phrases of a line. It's known by the index of the word after
// it.
import ./bands { Band }
import ./meaning { end, line, start, was_white, written }
import ./poem { Poem }

pub fn is_gap(poem: Poem, word: Size) -> Bool {
  poem.starts_phrase(word) and not poem.starts_line(word)
}

pub fn band_of(poem: Poem, gap: Size) -> Band {
  Band { start: poem.words[gap - 1].end(), end: poem.words[gap].column }
}

pub spec fn is_channel(poem: Poem, gaps: [Size]) -> Bool {
  (every gap in gaps { follows_a_gap(poem, gap) })
    and (every at in 1..gaps.size { runs_into(poem, gaps[at - 1], gaps[at]) })
    and every j in 0..gaps.size {
      every i in 0..j { line(poem, gaps[i]) < line(poem, gaps[j]) }
    }
}

pub spec fn follows_a_gap(poem: Poem, word: Int) -> Bool {
  1 <= word < poem.words.size
    and line(poem, word - 1) == line(poem, word)
    and start(written(poem), word) - end(poem, written(poem), word - 1) > 1
}

pub spec fn stands_over(poem: Poem, above: Int, below: Int) -> Bool {
  was = written(poem)
  line(poem, above) < line(poem, below)
    and max(end(poem, was, above - 1), end(poem, was, below - 1))
      < min(start(was, above), start(was, below))
}

pub spec fn runs_into(poem: Poem, above: Int, below: Int) -> Bool {
  was = written(poem)
  from = max(end(poem, was, above - 1), end(poem, was, below - 1))
  to = min(start(was, above), start(was, below))
  from < to
    and line(poem, above) < line(poem, below)
    and every number in line(poem, above) + 1..line(poem, below) {
      was_white(poem, number, from, to)
    }
}
