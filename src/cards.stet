// A card is a stretch of a poem's lines. A cut is known by the line that begins the card after it.
import ./poem { Poem, page_text }

// The lines from `first` to `last`, including both. Those two have words.
pub data Card { first: Size, last: Size }

pub fn Card.height(self) -> Int { @last - @first + 1 }

// Puts the poem's words on cards, beginning a new one at each line of words that `is_cut` marks.
pub fn divided(poem: Poem, is_cut: [Bool]) -> List<Card> {
  var cards = List<Card>()
  for word in poem.words {
    if cards.is_empty() or (is_cut[word.line] and word.line > cards[cards.size - 1].last) {
      cards.push(Card { first: word.line, last: word.line })
    } else {
      cards[cards.size - 1].last = word.line
    }
  }

  cards
}

// Whether a cut between these two has words on both sides of it.
pub fn Card.runs_into(self, next: Card) -> Bool { next.first == @last + 1 }

// Writes the cards, with a form feed between each and the next.
pub fn write(poem: Poem, columns: [Int], cards: [Card]) -> Text {
  claim result.bytes == cards_text(poem, columns, cards)

  var text = ""
  for count, card in cards {
    invariant text.bytes == cards_text(poem, columns, cards[..count])

    if count > 0 { text.add("\u{c}") }
    text.add(poem.write_lines(columns, card.first, card.last + 1))
  }

  text
}

pub spec fn cards_text(poem: Poem, columns: [Int], cards: [Card]) -> [u8] {
  card = cards.last() else return []
  lines = page_text(poem, columns, card.first, card.last + 1)
  if cards.size == 1 { return lines }
  cards_text(poem, columns, cards[..cards.size - 1]) + "\u{c}".bytes + lines
}
