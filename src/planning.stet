// Cuts a poem and fits it, and decides whether it's to be printed or refused.
import ./cards { Card, has_words }
import ./cutting { Wishes }
import ./fitting { Request }
import ./pages { Page }
import ./poem { Poem }

// Where the words go. `gave_way` has the indexes of the relationships that there was no room for,
// and `cards` is none if the poet asked for no cutting.
pub data Plan { columns: List<Int>, gave_way: List<Size>, cards: List<Card>? }

// A poem may be both too wide and too tall, and then its width comes first.
pub data Refusal { reasons: List<Reason> }

pub type Reason = too_wide(Page, narrowest: Int) | too_tall(height: Int, shortest: Int)

pub fn Plan.of(request: Request, wishes: Wishes, width: Int) -> Plan {
  proved require request.reading.is_of(request.poem)
  proved require every line in wishes.own_cuts { has_words(request.poem, line) }

  cut = cutting.cut(request, wishes)
  page = Page.for_cut(request, wishes, cut, width)
  fitted = page.fit(request)
  if fitted is :fitted(columns, gave_way) and cut is :whole | :cut(_) {
    return Plan { columns, gave_way, cards: if cut is :cut(chosen) { chosen } else { none } }
  }

  var reasons = List<Reason>()
  if fitted is :too_wide(narrowest) { reasons.push(:too_wide(page, narrowest)) }
  if cut is :too_tall(height, shortest) { reasons.push(:too_tall(height, shortest)) }
  fail Refusal { reasons }
}

// What's to be printed. Any numbers end at `width`.
pub fn Plan.text(self, poem: Poem, is_numbered: Bool, width: Int) -> Text {
  chosen = @cards else return poem.write(@columns)
  cards.write(poem, @columns, chosen, is_numbered, width)
}
