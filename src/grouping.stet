// Chooses which blocks of lines share a card.
import ./cards { Block, Card, are_in_order, are_no_taller, begins_a_card }

// What counts against a way of cutting. The fields are compared in this order.
data Cost {
  relationships_inside: Int = 0,
  cuts_inside: Int = 0,
  relationships_between: Int = 0,
  cards: Int = 0,
  squared_heights: Int = 0,
}

Cost is Ordered

fn Cost.with_card(self, height: Int) -> Cost {
  Cost { ..self, cards: @cards + 1, squared_heights: @squared_heights + height * height }
}

fn Cost.with_cut(self, is_inside_stanza: Bool, relationships: Int) -> Cost {
  if not is_inside_stanza {
    return Cost { ..self, relationships_between: @relationships_between + relationships }
  }

  Cost {
    ..self,
    relationships_inside: @relationships_inside + relationships,
    cuts_inside: @cuts_inside + 1,
  }
}

// Each block has to fit on a card. For each line, `is_own` says whether it has to begin a card, and
// `crossings` how many relationships a cut there goes through.
pub fn best_cards(blocks: [Block], height: Int, is_own: [Bool], crossings: [Int]) -> List<Card> {
  proved require are_in_order(blocks) and are_no_taller(blocks, height)
  proved require every block in blocks { block.first < is_own.size }

  claim gather(blocks, result, blocks.size, is_own) and are_no_taller(result, height)

  // This works up from the bottom. The best way to cut `blocks[start..]` has `blocks[start..end]`
  // on its first card, where `end` is `ends[start]`, and costs `costs[start]` with the cut above
  // it.
  var costs = List.filled(blocks.size + 1, Cost {}), ends = List.filled(blocks.size, 0)
  for start in reverse 0..blocks.size {
    invariant every done in start..blocks.size {
      make_a_card(blocks, done, ends[done], height, is_own)
    }

    top = blocks[start]
    var best = costs[start + 1].with_card(top.height()), end = start + 1
    for next in start + 1..blocks.size {
      card = Card { first: top.first, last: blocks[next].last }
      if is_own[blocks[next].first] or card.height() > height { break }

      // In a tie, the taller card wins.
      cost = costs[next + 1].with_card(card.height())
      if cost <= best { (best, end) = (cost, next + 1) }
    }

    is_inside_stanza = start > 0 and blocks[start - 1].runs_into(top)
    costs[start] = best.with_cut(is_inside_stanza, crossings[top.first])
    ends[start] = end
  }

  var cards = List<Card>(), start = 0
  while start < blocks.size {
    invariant gather(blocks, cards, start, is_own) and are_no_taller(cards, height)

    cards.push(Card { first: blocks[start].first, last: blocks[ends[start] - 1].last })
    start = ends[start]
  }

  cards
}

// Whether `blocks[start..end]` may share a card.
spec fn make_a_card(blocks: [Block], start: Int, end: Int, height: Int, is_own: [Bool]) -> Bool {
  0 <= start < end <= blocks.size
    and blocks[end - 1].last < blocks[start].first + height
    and every at in start + 1..end { is_own.get(blocks[at].first) == false }
}

// Whether the cards are made of the first `count` blocks, and begin at each of the poet's own cuts.
pub spec fn gather(blocks: [Block], cards: [Card], count: Int, is_own: [Bool]) -> Bool {
  0 <= count <= blocks.size
    and are_in_order(cards)
    and (every card in cards {
      any at in 0..count { blocks[at].first == card.first }
    })
    and (every card in cards {
      any at in 0..count { blocks[at].last == card.last }
    })
    and (every at in 0..count {
      any card in cards {
        card.first <= blocks[at].first and blocks[at].last <= card.last
      }
    })
    and every at in 0..count {
      if is_own.get(blocks[at].first) == true { begins_a_card(cards, blocks[at].first) }
    }
}
