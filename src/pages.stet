// A page has to have room for the cards' numbers as well as for the words, so a poem is cut before
// it's fitted.
import ./cards { has_words }
import ./cutting { Wishes }
import ./fitting { Request }
import ./numbering { columns_for, numbers_fit }
import ./promises { keeps_promises }

// `width` is what the poet asked for. The widest number takes `number_width` columns, which is 0 if
// there are no numbers.
pub data Page { width: Int, number_width: Int }

// The page for the cards of `cut`. If the poem was too tall, the numbers are measured on the cards
// of the shortest height that works.
pub fn Page.for_cut(request: Request, wishes: Wishes, cut: cutting.Outcome, width: Int) -> Page {
  proved require every line in wishes.own_cuts { has_words(request.poem, line) }

  claim result.width == width and result.measures_numbers_of(cut, wishes.is_numbered)

  if not wishes.is_numbered { return Page { width, number_width: 0 } }

  card_count = match cut {
    :whole => 1
    :cut(chosen) => chosen.size
    :too_tall(_, shortest) => {
      :cut(chosen) = cutting.cut(request, Wishes { ..wishes, height: shortest })
        else panic("the shortest height doesn't work")
      chosen.size
    }
  }

  Page { width, number_width: columns_for(card_count) }
}

// Whether `number_width` is just the columns that the numbers of `cut` need. That's left open if
// the poem is too tall for them.
pub spec fn Page.measures_numbers_of(self, cut: cutting.Outcome, is_numbered: Bool) -> Bool {
  if not is_numbered or cut is :whole { return @number_width == 0 }
  :cut(chosen) = cut else return true
  every columns: Size {
    numbers_fit(chosen.size, columns) == (@number_width <= columns)
  }
}

// The page's own width, unless its numbers need more.
pub fn Page.width_with_numbers(self) -> Int { max(@width, @number_width) }

// Fits the words to the page, and refuses them if it's too narrow for them or for the numbers.
pub fn Page.fit(self, request: Request) -> fitting.Outcome {
  proved require request.reading.is_of(request.poem)

  spec pinned = request.pins()
  claim if result is :fitted(_, _) { @number_width <= @width }

  // It's refused only if no page that narrow has room for both, and the one that it's given does.
  claim if result is :too_wide(least) {
    @width < least and every columns: List<Int> {
      every other: Int {
        if keeps_promises(request.poem, pinned, columns, other) and @number_width <= other {
          least <= other
        }
      }
    }
  }

  claim if result is :too_wide(least) {
    @number_width <= least
      and any columns: List<Int> { keeps_promises(request.poem, pinned, columns, least) }
  }

  fitted = fitting.fit(request, @width)
  if fitted is :too_wide(narrowest) { return :too_wide(max(narrowest, @number_width)) }
  if @width < @number_width { :too_wide(@number_width) } else { fitted }
}
