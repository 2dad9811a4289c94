// Something about a poem's shape that can be held, pinned or released.
import ./links { Link, all_hold, holds, locked }
import ./meaning { is_faithful, move_as_one, written }
import ./poem { Poem }

// When there isn't room for everything, the kinds nearer the top are held first. `own` is an
// alignment that the poet has pointed out.
pub type Kind = own | margin | voices | align | ends | center | steps | channel

// `words` are those that take part, in reading order. The relationship holds when `links` all do.
pub data Relationship { kind: Kind, words: List<Size>, links: List<Link> }

// A relationship in which the words move as one.
pub fn Relationship.rigid(kind: Kind, poem: Poem, words: [Size]) -> Relationship {
  claim result.kind == kind and result.words == words
  claim if kind is :own | :margin | :align | :ends { is_faithful(poem, result, written(poem)) }

  Relationship { kind, words, links: rigid_links(poem, words) }
}

// Links that hold when each word stands just as far from the first as it did.
pub fn rigid_links(poem: Poem, words: [Size]) -> List<Link> {
  require words.size > 0

  claim all_hold(result, written(poem))
  claim every columns: List<Int> {
    if all_hold(result, columns) { move_as_one(poem, words, columns) }
  }

  claim every columns: List<Int> {
    if poem.words.size <= columns.size or (every word in words { word < columns.size }) {
      (every link in result { holds(link, columns) }) == move_as_one(poem, words, columns)
    }
  }

  var links = List<Link>()
  for count in 1..words.size {
    (first, word) = (words[0], words[count])
    links.append(locked(first, word, poem.words[word].column - poem.words[first].column))
  }

  links
}
