// The number at the foot of a card, as in "2 of 3", and the room that it takes.

// The lines that a number adds to a card: an empty one, and its own.
pub const foot_height = 2

pub fn foot(place: Int, total: Int, width: Int) -> Text {
  claim result.bytes == foot_text(place, total, width)

  // It's two lines, and the second fills the page if the number has room.
  claim result.bytes.count(byte => byte == '\n') == 2
  claim if number_text(place, total).size <= width { result.size == width + 2 }

  label = number(place, total)
  "\n" + " ".repeat(width - label.size) + label + "\n"
}

fn number(place: Int, total: Int) -> Text { "{place} of {total}" }

// The columns that it takes to number this many cards.
pub fn columns_for(total: Size) -> Int {
  claim every width: Size { numbers_fit(total, width) == (result <= width) }

  if total > 1 { number(total, total).size } else { 0 }
}

pub spec fn numbers_fit(total: Int, width: Int) -> Bool {
  total <= 1 or every place in 1..=total { number_text(place, total).size <= width }
}

// An empty line, and then the card's number, with the spaces that bring its end to `width`.
pub spec fn foot_text(place: Int, total: Int, width: Int) -> [u8] {
  label = number_text(place, total)
  "\n".bytes + " ".repeat(width - label.size).bytes + label + "\n".bytes
}

spec fn number_text(place: Int, total: Int) -> [u8] { "{place} of {total}".bytes }
