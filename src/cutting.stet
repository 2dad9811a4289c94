// Cuts a poem into cards.
import ./cards { Card, cards_text, divided }
import ./fitting { Request }
import ./poem { Poem, page_text }

// What the poet asks of the cards. `own_cuts` has the lines that have to begin one.
pub data Wishes { own_cuts: Set<Size> }

pub type Outcome = whole | cut(List<Card>)

pub fn cut(request: Request, wishes: Wishes) -> Outcome {
  claim (result is :whole) == (wishes.own_cuts.size == 0)

  if wishes.own_cuts.is_empty() { return :whole }

  is_own = List.filled_by(request.poem.line_count, line => wishes.own_cuts.has(line))
  :cut(divided(request.poem, is_own))
}

// What's to be printed for a poem that's fitted to these columns.
pub spec fn Outcome.text(self, poem: Poem, columns: [Int]) -> [u8] {
  match self {
    :whole => page_text(poem, columns, 0, poem.line_count)
    :cut(cards) => cards_text(poem, columns, cards)
  }
}
