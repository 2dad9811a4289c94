// Places the words on a page that the promises fit: first the phrases, then the relationships, and
// then the spacing.
import ./board { Board }
import ./fitting { Request }
import ./links { Link, all_hold }
import ./meaning { is_joined, keeps_phrases, written }
import ./poem { Poem }
import ./promises { Frame, keeps_promises, with_frame }
import ./relationship { Relationship, rigid_links }
import ./spread
import ./steps

// Whether `other` holds the relationship at `index`, and still holds whatever `columns` does that
// ranks above it: each phrase, and the relationships that come earlier.
pub spec fn finds_room(request: Request, index: Int, columns: [Int], other: [Int]) -> Bool {
  is_held_by(request, index, other)
    and keeps_same_phrases(request.poem, columns, other)
    and keeps_same_relationships(request, index, columns, other)
}

spec fn keeps_same_phrases(poem: Poem, columns: [Int], other: [Int]) -> Bool {
  every word in 0..poem.words.size {
    if is_joined(poem, written(poem), word) and is_joined(poem, columns, word) {
      is_joined(poem, other, word)
    }
  }
}

spec fn keeps_same_relationships(
  request: Request,
  count: Int,
  columns: [Int],
  other: [Int],
) -> Bool {
  every index in 0..count {
    if is_held_by(request, index, columns) { is_held_by(request, index, other) }
  }
}

// Whether the relationship at `index` is neither pinned nor released, and `columns` holds it.
pub spec fn is_held_by(request: Request, index: Int, columns: [Int]) -> Bool {
  0 <= index < request.stances.size
    and request.stances[index] == :held
    and all_hold(request.reading.relationships[index].links, columns)
}

// The promises have to fit in `width`.
pub fn arrange(request: Request, width: Int) -> List<Int> {
  proved require request.reading.is_of(request.poem) and width < Int.max_value()

  spec poem = request.poem
  spec pinned = request.pins()
  claim keeps_promises(poem, pinned, result, width)
  claim every other: List<Int> {
    if keeps_promises(poem, pinned, other, width) { misses_no_room(request, result, other) }
  }

  claim every other: List<Int> {
    if keeps_promises(poem, pinned, other, width) and keeps_phrases(poem, other) {
      keeps_phrases(poem, result)
    }
  }

  frame = Frame.of(request.poem, request.pins())
  var board = Board(frame, width)
  hold_phrases(request.poem, edit board)
  spec phrased = board
  crowded_out = hold_relationships(request, edit board)
  spec held = board

  for index in crowded_out {
    invariant board.is_within(held)

    hold_remains(request.poem, request.reading.relationships[index], edit board)
  }

  spread.spread(request.poem, stairs_to_keep_even(request), edit board)
  prove held.allows(board.columns) and frame.allows(board.columns, width)
  proof promises.frame_keeps_promises(poem, pinned, frame, board.columns, width)
  columns = board.columns[..frame.right_edge]
  proof ignores_frame(request, columns, board.columns)
  prove every other: List<Int> {
    if keeps_promises(poem, pinned, other, width) { misses_no_room(request, columns, other) }
  } by {
    if keeps_promises(poem, pinned, other, width) {
      framed = with_frame(poem, other, width, frame.mark_count)
      promises.frame_allows(poem, pinned, frame, other, width)
      ignores_frame(request, other, framed)
      prove if keeps_same_phrases(poem, columns, other) { phrased.allows(framed) } by {
        prove keeps_same_phrases(poem, board.columns, framed)
      }

      prove every index in 0..request.stances.size {
        if finds_room(request, index, columns, other) { is_held_by(request, index, columns) }
      } by {
        prove keeps_same_relationships(request, index, board.columns, framed)
      }
    }
  }

  prove every other: List<Int> {
    if keeps_promises(poem, pinned, other, width) and keeps_phrases(poem, other) {
      keeps_phrases(poem, columns)
    }
  } by {
    framed = with_frame(poem, other, width, frame.mark_count)
    promises.frame_allows(poem, pinned, frame, other, width)
    ignores_frame(request, other, framed)
    prove keeps_phrases(poem, board.columns)
  }

  columns
}

spec fn misses_no_room(request: Request, columns: [Int], other: [Int]) -> Bool {
  every index in 0..request.stances.size {
    if finds_room(request, index, columns, other) { is_held_by(request, index, columns) }
  }
}

fn hold_phrases(poem: Poem, edit board: Board) {
  spec was = old board
  claim board.is_within(was)
  claim every columns: List<Int> {
    every other: List<Int> {
      if board.allows(columns) and was.allows(other) and keeps_same_phrases(poem, columns, other) {
        board.allows(other)
      }
    }
  }

  claim every columns: List<Int> {
    every other: List<Int> {
      if board.allows(columns) and was.allows(other) and keeps_phrases(poem, other) {
        keeps_phrases(poem, columns)
      }
    }
  }

  joins = phrase_links(poem)
  for count, link in joins {
    invariant every columns: List<Int> {
      every other: List<Int> {
        if board.allows(columns) and was.allows(other) and keeps_phrases(poem, other) {
          all_hold(joins[..count], columns)
        }
      }
    }

    invariant every columns: List<Int> {
      every other: List<Int> {
        if board.allows(columns)
            and was.allows(other)
            and keeps_same_phrases(poem, columns, other) {
          board.allows(other)
        }
      }
    }

    _ = board.try_hold([link])
  }
}

// Tries each held relationship in turn, and returns those that there's no room for.
fn hold_relationships(request: Request, edit board: Board) -> List<Size> {
  spec was = old board
  claim board.is_within(was)
  claim holds_what_fits(request, request.stances.size, was, board)

  var crowded_out = List<Size>()
  for index, relationship in request.reading.relationships {
    invariant board.is_within(was) and holds_what_fits(request, index, was, board)
    invariant every columns: List<Int> {
      every other: List<Int> {
        if board.allows(columns)
            and was.allows(other)
            and keeps_same_relationships(request, index, columns, other) {
          board.allows(other)
        }
      }
    }

    if request.stances[index] == :held and not board.try_hold(relationship.links) {
      crowded_out.push(index)
    }
  }

  crowded_out
}

// One long line shouldn't undo a relationship for all the others, so keep what can be kept. Steps
// are the exception, since the first few would take all the room.
fn hold_remains(poem: Poem, relationship: Relationship, edit board: Board) {
  claim board.is_within(old board)

  if relationship.kind == :steps { return }
  if relationship.kind != :channel { hold_in_groups(poem, relationship.words, edit board) }
  for link in relationship.links { _ = board.try_hold([link]) }
}

// Each word moves as one with the first group that has room for it, or else begins a new group.
fn hold_in_groups(poem: Poem, words: [Size], edit board: Board) {
  claim board.is_within(old board)

  var leaders = List<Size>()
  for word in words {
    has_joined = leaders.any(leader => board.try_hold(rigid_links(poem, [leader, word])))
    if not has_joined { leaders.push(word) }
  }
}

// Of the first `count` relationships, `now` holds each that `was` had room for beside the earlier
// ones.
spec fn holds_what_fits(request: Request, count: Int, was: Board, now: Board) -> Bool {
  every columns: List<Int> {
    every other: List<Int> {
      every index in 0..count {
        if now.allows(columns)
            and was.allows(other)
            and is_held_by(request, index, other)
            and keeps_same_relationships(request, index, columns, other) {
          is_held_by(request, index, columns)
        }
      }
    }
  }
}

// The frame's own marks make no difference to what's held.
proof fn ignores_frame(request: Request, columns: [Int], framed: [Int]) {
  require request.reading.is_of(request.poem)
  require columns.size == request.reading.as_written.size, columns.is_prefix_of(framed)

  claim every index in 0..request.stances.size {
    is_held_by(request, index, columns) == is_held_by(request, index, framed)
  }

  claim every word in 0..request.poem.words.size {
    is_joined(request.poem, columns, word) == is_joined(request.poem, framed, word)
  }
}

// The even stairs that aren't released, in the order that they get room: the pinned ones first.
fn stairs_to_keep_even(request: Request) -> List<List<Size>> {
  (request.with_stance(:pinned) + request.with_stance(:held))
    .filter(index => request.reading.relationships[index].kind == :steps)
    .flat_map(index => steps.even_stairs(request.poem, request.reading.relationships[index]))
}

// These keep words that had one space between them from being pulled apart.
pub fn phrase_links(poem: Poem) -> List<Link> {
  claim every link in result { joins_a_phrase(poem, link) }
  claim every word in 0..poem.words.size {
    if is_joined(poem, written(poem), word) {
      any link in result { link.from == word }
    }
  }

  var links = List<Link>()
  for index in 0..poem.words.size {
    if not poem.starts_phrase(index) {
      links.push(Link { from: index, to: index - 1, distance: -poem.words[index - 1].width - 1 })
    }
  }

  links
}

spec fn joins_a_phrase(poem: Poem, link: Link) -> Bool {
  is_joined(poem, written(poem), link.from)
    and link.to == link.from - 1
    and link.distance == -poem.words[link.to].width - 1
}
