// Something about a poem's shape that can be held, pinned or released.
import ./links { Link, holds, locked }
import ./poem { Poem }

// When there isn't room for everything, the kinds nearer the top are held first. `own` is an
// alignment that the poet has pointed out.
pub type Kind = own | margin | voices | align | ends | center | steps | channel

// `words` are those that take part, in reading order. The relationship holds when `links` all do.
pub data Relationship { kind: Kind, words: List<Size>, links: List<Link> }

// A relationship in which the words move as one.
pub fn Relationship.rigid(kind: Kind, poem: Poem, words: [Size]) -> Relationship {
  Relationship { kind, words, links: rigid_links(poem, words) }
}

// Links that hold when each word stands just as far from the first as it did.
pub fn rigid_links(poem: Poem, words: [Size]) -> List<Link> {
  require words.size > 0

  claim every columns: List<Int> {
    if (every word in words { word < columns.size }) {
      (every link in result { holds(link, columns) }) == move_as_one(poem, words, columns)
    }
  }

  var links = List<Link>()
  for count in 1..words.size {
    (first, word) = (words[0], words[count])
    links.append(locked(first, word, poem.words[word].column - poem.words[first].column))
  }

  links
}

spec fn move_as_one(poem: Poem, words: [Size], columns: [Int]) -> Bool {
  every word in words { shift(poem, word, columns) == shift(poem, words[0], columns) }
}

spec fn shift(poem: Poem, word: Int, columns: [Int]) -> Int {
  (columns.get(word) else 0) - (poem.words.get(word)?.column else 0)
}
