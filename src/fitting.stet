// Fits a poem to a width: first the promises, then the relationships, and then the spacing.
import ./board { Board }
import ./links { Link, all_hold, holds }
import ./meaning { is_kept, written }
import ./poem { Poem }
import ./promises { Frame, Pins, keeps_promises }
import ./reading { Reading }
import ./spread
import ./steps

// A held relationship gives way if there's no room for it, and a pinned one never does.
pub type Stance = pinned | held | released

// A poem, and what the poet wants done with each of its relationships.
pub data Request { poem: Poem, reading: Reading, stances: List<Stance> }
  where stances.size == reading.relationships.size, poem.words.size <= reading.as_written.size

pub fn Request.with_stance(self, stance: Stance) -> List<Size> {
  claim every index in result { index < @stances.size and @stances[index] == stance }
  claim every index in 0..@stances.size {
    if @stances[index] == stance { result.has(index) }
  }

  var indexes = List<Size>()
  for index in 0..@stances.size {
    if @stances[index] == stance { indexes.push(index) }
  }

  indexes
}

pub fn Request.pins(self) -> Pins {
  claim result.mark_count == @reading.mark_count()
  claim every index in 0..@stances.size {
    if @stances[index] == :pinned {
      every link in @reading.relationships[index].links { result.links.has(link) }
    }
  }

  claim every link in result.links {
    any index in 0..@stances.size {
      @stances[index] == :pinned and @reading.relationships[index].links.has(link)
    }
  }

  Pins { links: @links_of(@with_stance(:pinned)), mark_count: @reading.mark_count() }
}

fn Request.links_of(self, indexes: [Size]) -> List<Link> {
  indexes.flat_map(index => @reading.relationships[index].links)
}

// `gave_way` has the indexes of the held relationships that there was no room for.
pub type Outcome = fitted(columns: List<Int>, gave_way: List<Size>) | too_wide(narrowest: Int)

pub fn fit(request: Request, width: Int) -> Outcome {
  proved require request.reading.is_of(request.poem)

  spec poem = request.poem
  spec pinned = request.pins()
  claim if result is :fitted(columns, _) { keeps_promises(poem, pinned, columns, width) }

  // Whatever isn't released or named is there to be seen.
  claim if result is :fitted(columns, gave_way) {
    every index, relationship in request.reading.relationships {
      stance = request.stances[index]
      if stance == :pinned or (stance == :held and not gave_way.has(index)) {
        is_kept(poem, relationship, columns)
      }
    }
  }

  // A poem that already fits keeps its spacing.
  claim if width >= 0 and (every word in poem.words { word.column + word.width <= width }) {
    result is :fitted(columns, gave_way)
      and gave_way.size == 0
      and every index, word in poem.words { columns[index] == word.column }
  }

  // No held relationship is lost without being named.
  claim if result is :fitted(columns, gave_way) {
    every index in 0..request.stances.size {
      if request.stances[index] == :held and not gave_way.has(index) {
        every link in request.reading.relationships[index].links { holds(link, columns) }
      }
    }
  }

  // Nothing is named that wasn't lost.
  claim if result is :fitted(columns, gave_way) {
    every index in gave_way {
      index < request.stances.size
        and request.stances[index] == :held
        and any link in request.reading.relationships[index].links { not holds(link, columns) }
    }
  }

  // A poem is refused only if no layout fits, and none fits a page narrower than the one it's
  // given.
  claim if result is :too_wide(least) {
    width < least and every columns: List<Int> {
      every other: Int {
        if keeps_promises(poem, pinned, columns, other) { least <= other }
      }
    }
  }

  // The width that a refusal gives does work.
  claim if result is :too_wide(least) {
    any columns: List<Int> { keeps_promises(poem, pinned, columns, least) }
  }

  pins = request.pins()
  if request.poem.width() <= width {
    proof promises.kept_as_written(poem, pins, request.reading.as_written, width)
    return :fitted(request.reading.as_written, [])
  }

  narrowest = promises.narrowest(request.poem, pins)
  if width < narrowest.width { return :too_wide(narrowest.width) }

  columns = promises.approved(request.poem, pins, arrange(request, width), width)
  proof promises.all_are_apart(poem, columns, poem.words.size)
  :fitted(columns, request.with_stance(:held).filter(index => is_broken(request, index, columns)))
}

fn is_broken(request: Request, index: Size, columns: [Int]) -> Bool {
  links = request.reading.relationships[index].links
  links.any(link => columns[link.from] + link.distance > columns[link.to])
}

// Proposes a column for each mark of the request's frame, which has to fit in `width`.
fn arrange(request: Request, width: Int) -> List<Int> {
  var board = Board(Frame.of(request.poem, request.pins()), width)
  for link in phrase_links(request.poem) { _ = board.try_hold([link]) }

  var crowded_out = List<Size>()
  for index in request.with_stance(:held) {
    if not board.try_hold(request.reading.relationships[index].links) { crowded_out.push(index) }
  }

  // One long line shouldn't undo a relationship for all the others, so keep what can be kept.
  // Steps are the exception, since the first few would take all the room.
  crowded_out.retain(index => request.reading.relationships[index].kind != :steps)
  for link in request.links_of(crowded_out) { _ = board.try_hold([link]) }

  spread.spread(request.poem, even_stairs(request), edit board)
  board.columns
}

fn even_stairs(request: Request) -> List<List<Size>> {
  (request.with_stance(:pinned) + request.with_stance(:held))
    .filter(index => request.reading.relationships[index].kind == :steps)
    .flat_map(index => steps.even_stairs(request.poem, request.reading.relationships[index]))
}

// The narrowest page on which nothing gives way and no phrase is pulled apart.
pub fn width_for_everything(request: Request) -> Int {
  pins = request.pins()
  links = pins.links + phrase_links(request.poem) + request.links_of(request.with_stance(:held))
  promises.narrowest(request.poem, Pins { ..pins, links }).width
}

// These keep words that had one space between them from being pulled apart.
fn phrase_links(poem: Poem) -> List<Link> {
  var links = List<Link>()
  for index in 0..poem.words.size {
    if not poem.starts_phrase(index) {
      links.push(Link { from: index, to: index - 1, distance: -poem.words[index - 1].width - 1 })
    }
  }

  links
}
