// Fits a poem to a width: first the promises, and then the spacing.
import ./board { Board }
import ./links { Link }
import ./poem { Poem }
import ./promises { Frame, Pins, keeps_promises }
import ./spread

pub data TooWide { narrowest: Int }

// Returns a column for each word.
pub fn fit(poem: Poem, width: Int) -> List<Int> {
  spec pinned = Pins { links: [], mark_count: poem.words.size }
  claim if succeeds { keeps_promises(poem, pinned, result, width) }

  pins = Pins { links: [], mark_count: poem.words.size }
  narrowest = promises.narrowest(poem, pins).width
  if width < narrowest { fail TooWide { narrowest } }

  var board = Board(Frame.of(poem, pins), width)
  for link in phrase_links(poem) { _ = board.try_hold([link]) }
  spread.spread(poem, edit board)
  promises.approved(poem, pins, board.columns, width)
}

// These keep words that had one space between them from being pulled apart.
fn phrase_links(poem: Poem) -> List<Link> {
  var links = List<Link>()
  for index in 0..poem.words.size {
    if not poem.starts_phrase(index) {
      links.push(Link { from: index, to: index - 1, distance: -poem.words[index - 1].width - 1 })
    }
  }

  links
}
