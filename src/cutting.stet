// Cuts a poem into cards, or refuses it for its height.
import ./cards { Card, cards_text, divided }
import ./fitting { Request }
import ./grouping
import ./poem { Poem, page_text }
import ./spans { Span }

// What the poet asks of the cards. `own_cuts` has the lines that have to begin one.
pub data Wishes { height: Int?, own_cuts: Set<Size> }

pub type Outcome = whole | cut(List<Card>) | too_tall(height: Int, shortest: Int)

pub fn cut(request: Request, wishes: Wishes) -> Outcome {
  claim (result is :whole) == (wishes.height is none and wishes.own_cuts.size == 0)

  poem = request.poem
  if wishes.height is none and wishes.own_cuts.is_empty() { return :whole }

  is_own = List.filled_by(poem.line_count, line => wishes.own_cuts.has(line))
  height = wishes.height else return :cut(divided(poem, is_own))

  blocks = blocks_of(poem, spans.pinned(request), wishes.own_cuts)
  if blocks.map(block => block.height()).max() is some(shortest) and shortest > height {
    return :too_tall(height, shortest)
  }

  crossings = spans.crossings(spans.counted(request), poem.line_count)
  :cut(grouping.best_cards(blocks, height, is_own, crossings))
}

// The stretches that the pins hold together. They're the cards that making every allowed cut gives.
pub fn blocks_of(poem: Poem, pins: [Span], own_cuts: Set<Size>) -> List<Card> {
  crossings = spans.crossings(pins, poem.line_count)
  divided(poem, List.filled_by(poem.line_count, line => own_cuts.has(line) or crossings[line] == 0))
}

// What's to be printed for a poem that's fitted to these columns.
pub spec fn Outcome.text(self, poem: Poem, columns: [Int]) -> [u8] {
  match self {
    :whole => page_text(poem, columns, 0, poem.line_count)
    :cut(cards) => cards_text(poem, columns, cards)
    :too_tall(_, _) => []
  }
}
