// Cuts a poem into cards, or refuses it for its height.
import ./cards {
  Block, Card, are_no_taller, begins_a_card, cards_text, divided, fit_height, has_words, is_at_top,
  share_out,
}
import ./fitting { Request }
import ./grouping
import ./numbering { foot_height }
import ./poem { Poem, page_text }
import ./spans { Span, splits_a_pin, ties }

// What the poet asks of the cards. `own_cuts` has the lines that have to begin one.
pub data Wishes { height: Int?, own_cuts: Set<Size>, is_numbered: Bool }

// The lines that each of several cards can't use for the poem.
pub fn Wishes.reserved_lines(self) -> Int {
  if @is_numbered { foot_height } else { 0 }
}

pub type Outcome = whole | cut(List<Card>) | too_tall(height: Int, shortest: Int)

pub fn cut(request: Request, wishes: Wishes) -> Outcome {
  proved require every line in wishes.own_cuts { has_words(request.poem, line) }

  claim (result is :whole) == (wishes.height is none and wishes.own_cuts.size == 0)
  claim if result is :cut(cards) { is_allowed(request, wishes.own_cuts, cards) }
  claim if result is :cut(cards) and wishes.height is some(height) {
    fit_height(cards, wishes.is_numbered, height)
  }

  // A poem that goes on one card isn't cut to make room for a number.
  claim if wishes.height is some(height) {
    every only: Card {
      if is_allowed(request, wishes.own_cuts, [only]) and are_no_taller([only], height) {
        result is :cut(cards) and cards.size == 1
      }
    }
  }

  // More cuts are only made for a height.
  claim if result is :cut(cards) and wishes.height is none {
    every card in cards {
      is_at_top(request.poem, card.first) or wishes.own_cuts.has(card.first)
    }
  }

  // A poem is refused only if no way of cutting it works, and none works at less than the height
  // that it's given.
  claim if result is :too_tall(height, shortest) {
    wishes.height == height and height < shortest and every cards: List<Card> {
      if is_allowed(request, wishes.own_cuts, cards) {
        not fit_height(cards, wishes.is_numbered, shortest - 1)
      }
    }
  }

  // The height that a refusal gives does work.
  claim if result is :too_tall(_, shortest) {
    any cards: List<Card> {
      is_allowed(request, wishes.own_cuts, cards)
        and fit_height(cards, wishes.is_numbered, shortest)
    }
  }

  poem = request.poem
  if wishes.height is none and wishes.own_cuts.is_empty() { return :whole }

  is_own = List.filled_by(poem.line_count, line => wishes.own_cuts.has(line))
  by_hand = divided(poem, is_own)
  height = wishes.height else return :cut(by_hand)

  // If the poet's cuts make several cards, so does every other way.
  prove every cards: List<Card> {
    if is_allowed(request, wishes.own_cuts, cards) { has_no_fewer(by_hand, cards) }
  } by {
    makes_own_cuts(request, wishes.own_cuts, by_hand, cards)
  }

  // A lone card has no number, so it may fit where several wouldn't.
  if by_hand is [only] and only.height() <= height { return :cut(by_hand) }

  room = height - wishes.reserved_lines()
  blocks = blocks_of(poem, spans.pinned(request), wishes.own_cuts)
  prove is_allowed(request, wishes.own_cuts, blocks)
  if blocks.map(block => block.height()).max() is some(needed) and needed > room {
    for_several = needed + wishes.reserved_lines()
    shortest = if by_hand is [only] { min(only.height(), for_several) } else { for_several }
    spec tallest = blocks.first_where(block => block.last - block.first + 1 == needed)
    prove every cards: List<Card> {
      if is_allowed(request, wishes.own_cuts, cards) {
        not fit_height(cards, wishes.is_numbered, shortest - 1)
      }
    } by {
      if tallest is some(block) { stays_whole(request, wishes.own_cuts, block, cards) }
    }

    return :too_tall(height, shortest)
  }

  crossings = spans.crossings(spans.counted(request), poem.line_count)
  :cut(grouping.best_cards(blocks, room, is_own, crossings))
}

// The stretches that the pins hold together. They're the cards that making every allowed cut gives.
pub fn blocks_of(poem: Poem, pins: [Span], own_cuts: Set<Size>) -> List<Block> {
  claim share_out(poem, result)
  claim every line in own_cuts {
    if has_words(poem, line) { begins_a_card(result, line) }
  }

  claim every block in result {
    is_at_top(poem, block.first) or own_cuts.has(block.first) or not ties(pins, block.first)
  }

  claim every block in result {
    every word in poem.words {
      if block.first < word.line <= block.last {
        not own_cuts.has(word.line) and ties(pins, word.line)
      }
    }
  }

  crossings = spans.crossings(pins, poem.line_count)
  divided(poem, List.filled_by(poem.line_count, line => own_cuts.has(line) or crossings[line] == 0))
}

// Whether the cards have the whole poem, make the poet's own cuts, and split no pin anywhere else.
pub spec fn is_allowed(request: Request, own_cuts: Set<Size>, cards: [Card]) -> Bool {
  share_out(request.poem, cards)
    and (every line in own_cuts { begins_a_card(cards, line) })
    and every card in cards {
      own_cuts.has(card.first) or not splits_a_pin(request, card.first)
    }
}

// What's to be printed for a poem that's fitted to these columns.
pub spec fn Outcome.text(self, poem: Poem, columns: [Int], is_numbered: Bool, width: Int) -> [u8] {
  match self {
    :whole => page_text(poem, columns, 0, poem.line_count)
    :cut(cards) => cards_text(poem, columns, cards, is_numbered, width, cards.size)
    :too_tall(_, _) => []
  }
}

// However the poem is cut, some card has all of a block.
proof fn stays_whole(request: Request, own_cuts: Set<Size>, block: Block, cards: [Card]) {
  require has_words(request.poem, block.first) and has_words(request.poem, block.last)
  require every word in request.poem.words {
    if block.first < word.line <= block.last {
      not own_cuts.has(word.line) and splits_a_pin(request, word.line)
    }
  }

  claim if is_allowed(request, own_cuts, cards) {
    any card in cards { card.first <= block.first and block.last <= card.last }
  }
}

// Whether `cards` is only a lone card if `by_hand` is the same one.
spec fn has_no_fewer(by_hand: [Card], cards: [Card]) -> Bool {
  cards.size != 1 or (by_hand.size == 1 and by_hand[0] == cards[0])
}

proof fn makes_own_cuts(request: Request, own_cuts: Set<Size>, by_hand: [Card], cards: [Card]) {
  require share_out(request.poem, by_hand)
  require every card in by_hand {
    is_at_top(request.poem, card.first) or own_cuts.has(card.first)
  }

  claim if is_allowed(request, own_cuts, cards) { has_no_fewer(by_hand, cards) }
}
