// Finds the spacing that a fit changed though no relationship gave way for it, so that the poet can
// be told.
import ./fitting { Request }
import ./meaning { comes_out_uneven, is_pulled_apart }
import ./poem { Poem }

// `pulled_apart` has the second word of each pair that was pulled apart. `uneven` has the indexes
// of the relationships whose even steps came out uneven.
pub data Changes { pulled_apart: List<Size>, uneven: List<Size> }

pub fn Changes.of(request: Request, columns: [Int], gave_way: [Size]) -> Changes {
  claim result.are_of(request, columns, gave_way)

  Changes {
    pulled_apart: pulled_words(request.poem, columns),
    uneven: uneven_flights(request, columns, gave_way),
  }
}

pub fn Changes.is_empty(self) -> Bool { @pulled_apart.is_empty() and @uneven.is_empty() }

fn pulled_words(poem: Poem, columns: [Int]) -> List<Size> {
  claim result == all_pulled_apart(poem, columns)

  var words = List<Size>()
  for word in 0..poem.words.size {
    if poem.starts_phrase(word) { continue }
    if columns[word] - columns[word - 1] - poem.words[word - 1].width > 1 { words.push(word) }
  }

  words
}

fn uneven_flights(request: Request, columns: [Int], gave_way: [Size]) -> List<Size> {
  claim result == all_uneven(request, columns, gave_way)

  already_named = Set.of(gave_way)
  var uneven = List<Size>()
  for index, relationship in request.reading.relationships {
    if relationship.kind == :steps
        and request.stances[index] != :released
        and not already_named.has(index)
        and has_uneven_steps(request.poem, relationship.words, columns) {
      uneven.push(index)
    }
  }

  uneven
}

fn has_uneven_steps(poem: Poem, first_words: [Size], columns: [Int]) -> Bool {
  claim result == comes_out_uneven(poem, first_words, columns)

  for at in 2..first_words.size {
    (above, word, below) = (first_words[at - 2], first_words[at - 1], first_words[at])
    column = poem.words[word].column
    were_even = column - poem.words[above].column == poem.words[below].column - column
    if were_even and columns[word] - columns[above] != columns[below] - columns[word] {
      return true
    }
  }

  false
}

// Whether these are just the changes that the poet is to be told of, each once and in order.
pub spec fn Changes.are_of(self, request: Request, columns: [Int], gave_way: [Size]) -> Bool {
  @pulled_apart == all_pulled_apart(request.poem, columns)
    and @uneven == all_uneven(request, columns, gave_way)
}

spec fn all_pulled_apart(poem: Poem, columns: [Int]) -> [Int] {
  range_list(0, poem.words.size).filter(word => is_pulled_apart(poem, columns, word))
}

spec fn all_uneven(request: Request, columns: [Int], gave_way: [Size]) -> [Int] {
  range_list(0, request.stances.size).filter(index => {
    request.reading.relationships.get(index) is some(relationship)
      and relationship.kind == :steps
      and request.stances[index] is :pinned | :held
      and not gave_way.has(index)
      and comes_out_uneven(request.poem, relationship.words, columns)
  })
}
