// A card is a stretch of a poem's lines. A cut is known by the line that begins the card after it.
import ./numbering { foot, foot_text }
import ./poem { Poem, page_text }

// The lines from `first` to `last`, including both. Those two have words.
pub data Card { first: Size, last: Size }

pub fn Card.height(self) -> Int { @last - @first + 1 }

// A stretch of lines that can't be cut. It's the smallest card that those lines can be on.
pub type Block = Card

// Puts the poem's words on cards, beginning a new one at each line of words that `is_cut` marks.
pub fn divided(poem: Poem, is_cut: [Bool]) -> List<Card> {
  require is_cut.size == poem.line_count

  claim share_out(poem, result)
  claim every card in result { is_at_top(poem, card.first) or is_cut[card.first] }
  claim every word in poem.words {
    if is_cut[word.line] { begins_a_card(result, word.line) }
  }

  claim every card in result {
    every word in poem.words {
      if card.first < word.line <= card.last { not is_cut[word.line] }
    }
  }

  var cards = List<Card>()
  for word in poem.words {
    if cards.is_empty() or (is_cut[word.line] and word.line > cards[cards.size - 1].last) {
      cards.push(Card { first: word.line, last: word.line })
    } else {
      cards[cards.size - 1].last = word.line
    }
  }

  cards
}

// Whether a cut between these two has words on both sides of it.
pub fn Card.runs_into(self, next: Card) -> Bool { next.first == @last + 1 }

// Writes the cards, with a form feed between each and the next. Any numbers end at `width`.
pub fn write(poem: Poem, columns: [Int], cards: [Card], is_numbered: Bool, width: Int) -> Text {
  claim result.bytes == cards_text(poem, columns, cards, is_numbered, width, cards.size)

  var text = ""
  for count, card in cards {
    if count > 0 { text.add("\u{c}") }
    text.add(poem.write_lines(columns, card.first, card.last + 1))
    if is_numbered and cards.size > 1 { text.add(foot(count + 1, cards.size, width)) }
  }

  text
}

// The first `count` of the cards.
pub spec fn cards_text(
  poem: Poem,
  columns: [Int],
  cards: [Card],
  is_numbered: Bool,
  width: Int,
  count: Int,
) -> [u8] {
  decreases count

  card = cards.get(count - 1) else return []
  lines = page_text(poem, columns, card.first, card.last + 1)
  face = if is_numbered and cards.size > 1 {
    lines + foot_text(count, cards.size, width)
  } else {
    lines
  }

  if count == 1 { return face }
  cards_text(poem, columns, cards, is_numbered, width, count - 1) + "\u{c}".bytes + face
}

// Each line of words is on just one card, in order, and no card begins or ends with a blank line.
pub spec fn share_out(poem: Poem, cards: [Card]) -> Bool {
  are_in_order(cards)
    and (every card in cards { has_words(poem, card.first) and has_words(poem, card.last) })
    and every word in poem.words { is_on_a_card(cards, word.line) }
}

pub spec fn are_in_order(cards: [Card]) -> Bool {
  (every card in cards { card.first <= card.last }) and every j in 0..cards.size {
    every i in 0..j { cards[i].last < cards[j].first }
  }
}

pub spec fn is_on_a_card(cards: [Card], line: Int) -> Bool {
  any card in cards { card.first <= line <= card.last }
}

pub spec fn begins_a_card(cards: [Card], line: Int) -> Bool {
  any card in cards { card.first == line }
}

pub spec fn are_no_taller(cards: [Card], height: Int) -> Bool {
  every card in cards { card.last < card.first + height }
}

// The same, for the cards as they're printed. A number adds two lines, and a lone card has none.
pub spec fn fit_height(cards: [Card], is_numbered: Bool, height: Int) -> Bool {
  are_no_taller(cards, if is_numbered and cards.size > 1 { height - 2 } else { height })
}

pub spec fn has_words(poem: Poem, line: Int) -> Bool {
  any word in poem.words { word.line == line }
}

pub spec fn is_at_top(poem: Poem, line: Int) -> Bool {
  every word in poem.words { word.line >= line }
}
