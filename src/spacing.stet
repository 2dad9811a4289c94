// Finds the spacing that a fit changed though no relationship gave way for it, so that the poet can
// be told.
import ./fitting { Request }
import ./meaning { comes_out_uneven }
import ./poem { Poem }

// `uneven` has the indexes of the relationships whose even steps came out uneven.
pub data Changes { uneven: List<Size> }

pub fn Changes.of(request: Request, columns: [Int], gave_way: [Size]) -> Changes {
  claim result.are_of(request, columns, gave_way)

  already_named = Set.of(gave_way)
  var uneven = List<Size>()
  for index, relationship in request.reading.relationships {
    if relationship.kind == :steps
        and request.stances[index] != :released
        and not already_named.has(index)
        and has_uneven_steps(request.poem, relationship.words, columns) {
      uneven.push(index)
    }
  }

  Changes { uneven }
}

pub fn Changes.is_empty(self) -> Bool { @uneven.is_empty() }

// Whether these are just the changes that the poet is to be told of, each once and in order.
pub spec fn Changes.are_of(self, request: Request, columns: [Int], gave_way: [Size]) -> Bool {
  @uneven == range_list(0, request.stances.size)
    .filter(index => is_to_be_named(request, columns, gave_way, index))
}

spec fn is_to_be_named(request: Request, columns: [Int], gave_way: [Size], index: Int) -> Bool {
  relationship = request.reading.relationships.get(index) else return false
  relationship.kind == :steps
    and request.stances[index] is :pinned | :held
    and not gave_way.has(index)
    and comes_out_uneven(request.poem, relationship.words, columns)
}

fn has_uneven_steps(poem: Poem, first_words: [Size], columns: [Int]) -> Bool {
  claim result == comes_out_uneven(poem, first_words, columns)

  for at in 2..first_words.size {
    (above, word, below) = (first_words[at - 2], first_words[at - 1], first_words[at])
    column = poem.words[word].column
    were_even = column - poem.words[above].column == poem.words[below].column - column
    if were_even and columns[word] - columns[above] != columns[below] - columns[word] {
      return true
    }
  }

  false
}
