// The cuts that the poet makes by hand. They're written as the lines that begin cards, as in 7,13,
// and count from 1.
import ./cards { has_words, is_at_top }
import ./poem { Poem }

pub type BadCut = malformed | no_such_line(Int) | blank(line: Int) | at_the_top(line: Int)

// Returns the lines that one --cut names, counting from 0.
pub fn lines(poem: Poem, written: Str) -> List<Size> {
  claim if succeeds {
    every found: Size { result.has(found) == is_named(written, found) }
  }

  claim if succeeds {
    every found in result { has_words(poem, found) }
  }

  written.split(',').list().map(digits => line(poem, digits))
}

fn line(poem: Poem, digits: Str) -> Size {
  claim succeeds
    == (parsed_int(digits.trim()) is some(number)
      and has_words(poem, number - 1)
      and not is_at_top(poem, number - 1))
  claim if succeeds { parsed_int(digits.trim()) == result + 1 }

  number = digits.trim().to_int() else fail BadCut.malformed
  if not 1 <= number <= poem.line_count { fail BadCut.no_such_line(number) }

  words_above = poem.words.partition_point(word => word.line < number - 1)
  if poem.words.get(words_above)?.line != number - 1 { fail BadCut.blank(number) }
  if words_above == 0 { fail BadCut.at_the_top(number) }
  number - 1
}

pub spec fn is_named(written: Str, index: Int) -> Bool {
  any digits in written.parts(',') { parsed_int(digits.trim()) == index + 1 }
}
