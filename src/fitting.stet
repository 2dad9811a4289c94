// Fits a poem to a width, or refuses it. The claims of `fit` are NOTES.md's rules on where the
// words go. README.md says which of the others are proved.
import ./arranging
import ./links { Link, holds }
import ./meaning { is_kept, keeps_phrases }
import ./poem { Poem }
import ./promises { Pins, keeps_promises }
import ./reading { Reading }

// A held relationship gives way if there's no room for it, and a pinned one never does.
pub type Stance = pinned | held | released

// A poem, and what the poet wants done with each of its relationships.
pub data Request { poem: Poem, reading: Reading, stances: List<Stance> }
  where stances.size == reading.relationships.size, poem.words.size <= reading.as_written.size

pub fn Request.with_stance(self, stance: Stance) -> List<Size> {
  claim every index in result { index < @stances.size and @stances[index] == stance }
  claim every index in 0..@stances.size {
    if @stances[index] == stance { result.has(index) }
  }

  var indexes = List<Size>()
  for index in 0..@stances.size {
    if @stances[index] == stance { indexes.push(index) }
  }

  indexes
}

pub fn Request.pins(self) -> Pins {
  claim result.mark_count == @reading.mark_count()
  claim every index in 0..@stances.size {
    if @stances[index] == :pinned {
      every link in @reading.relationships[index].links { result.links.has(link) }
    }
  }

  claim every link in result.links {
    any index in 0..@stances.size {
      @stances[index] == :pinned and @reading.relationships[index].links.has(link)
    }
  }

  Pins { links: @links_of(@with_stance(:pinned)), mark_count: @reading.mark_count() }
}

pub fn Request.links_of(self, indexes: [Size]) -> List<Link> {
  indexes.flat_map(index => @reading.relationships[index].links)
}

// `gave_way` has the indexes of the held relationships that there was no room for.
pub type Outcome = fitted(columns: List<Int>, gave_way: List<Size>) | too_wide(narrowest: Int)

pub fn fit(request: Request, width: Int) -> Outcome {
  proved require request.reading.is_of(request.poem)

  spec poem = request.poem
  spec pinned = request.pins()
  claim if result is :fitted(columns, _) { keeps_promises(poem, pinned, columns, width) }

  // Whatever isn't released or named is there to be seen.
  claim if result is :fitted(columns, gave_way) {
    every index, relationship in request.reading.relationships {
      stance = request.stances[index]
      if stance == :pinned or (stance == :held and not gave_way.has(index)) {
        is_kept(poem, relationship, columns)
      }
    }
  }

  // A poem that already fits keeps its spacing.
  claim if width >= 0 and (every word in poem.words { word.column + word.width <= width }) {
    result is :fitted(columns, gave_way)
      and gave_way.size == 0
      and every index, word in poem.words { columns[index] == word.column }
  }

  // No held relationship is lost without being named.
  claim if result is :fitted(columns, gave_way) {
    every index in 0..request.stances.size {
      if request.stances[index] == :held and not gave_way.has(index) {
        every link in request.reading.relationships[index].links { holds(link, columns) }
      }
    }
  }

  // Nothing is named that wasn't lost.
  claim if result is :fitted(columns, gave_way) {
    every index in gave_way {
      index < request.stances.size
        and request.stances[index] == :held
        and any link in request.reading.relationships[index].links { not holds(link, columns) }
    }
  }

  // A relationship is held whenever there's room for it.
  claim if result is :fitted(columns, gave_way) {
    every index in gave_way {
      every other: List<Int> {
        if keeps_promises(poem, pinned, other, width) {
          not arranging.finds_room(request, index, columns, other)
        }
      }
    }
  }

  // If there's room for everything, nothing gives way.
  claim every other: List<Int> {
    if keeps_everything(request, other) and keeps_promises(poem, pinned, other, width) {
      result is :fitted(_, gave_way) and gave_way.size == 0
    }
  }

  // Phrases are only pulled apart if there's no way to keep them all whole.
  claim every other: List<Int> {
    if keeps_phrases(poem, other) and keeps_promises(poem, pinned, other, width) {
      result is :fitted(columns, _) and keeps_phrases(poem, columns)
    }
  }

  // A poem is refused only if no layout fits, and none fits a page narrower than the one it's
  // given.
  claim if result is :too_wide(least) {
    width < least and every columns: List<Int> {
      every other: Int {
        if keeps_promises(poem, pinned, columns, other) { least <= other }
      }
    }
  }

  // The width that a refusal gives does work.
  claim if result is :too_wide(least) {
    any columns: List<Int> { keeps_promises(poem, pinned, columns, least) }
  }

  pins = request.pins()
  if request.poem.width() <= width {
    proof promises.kept_as_written(poem, pins, request.reading.as_written, width)
    return :fitted(request.reading.as_written, [])
  }

  narrowest = promises.narrowest(request.poem, pins)
  if width < narrowest.width { return :too_wide(narrowest.width) }

  columns = arranging.arrange(request, width)
  proof promises.all_are_apart(poem, columns, poem.words.size)
  :fitted(columns, request.with_stance(:held).filter(index => is_broken(request, index, columns)))
}

fn is_broken(request: Request, index: Size, columns: [Int]) -> Bool {
  links = request.reading.relationships[index].links
  links.any(link => columns[link.from] + link.distance > columns[link.to])
}

pub spec fn keeps_everything(request: Request, columns: [Int]) -> Bool {
  keeps_phrases(request.poem, columns) and every index, stance in request.stances {
    if stance == :held { arranging.is_held_by(request, index, columns) }
  }
}

// The narrowest page on which nothing gives way and no phrase is pulled apart.
pub fn width_for_everything(request: Request) -> Int {
  spec pinned = request.pins()
  claim any columns: List<Int> {
    keeps_everything(request, columns) and keeps_promises(request.poem, pinned, columns, result)
  }

  pins = request.pins()
  links =
    pins.links + arranging.phrase_links(request.poem) + request.links_of(request.with_stance(:held))
  layout = promises.narrowest(request.poem, Pins { ..pins, links })
  prove keeps_everything(request, layout.columns)
  layout.width
}

// The width that the poet is told of does what it says, and so does any that's wider.
pub proof fn nothing_gives_way(request: Request, width: Int) {
  require request.reading.is_of(request.poem)

  claim if width_for_everything(request) returns enough {
    if fit(request, width) returns outcome {
      if width >= enough { outcome is :fitted(_, gave_way) and gave_way.size == 0 }
    }
  }
}
