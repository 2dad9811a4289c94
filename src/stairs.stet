// Keeps even steps even. Here a stair is the first words of some lines that were evenly stepped.
import ./board { Board }
import ./links { Link, locked }
import ./poem { Poem }

// Gives each stair one size of step, if it can. First the stairs take turns, and the earlier ones
// get room first. If that spoils some, a second attempt starts afresh with the sets of like stairs.
//
// The sets don't simply go first, since that has a cost. A whole set takes one size, though its
// stairs might each have been even at a size of its own, and it gets room ahead of earlier stairs.
// So that's only done where it mends a stair.
pub fn keep_even(poem: Poem, stairs: [List<Size>], edit board: Board) {
  claim board.is_within(old board)

  if stairs.is_empty() { return }

  poem_width = poem.width()
  afresh = copy board
  spoiled = take_turns(poem, stairs, poem_width, edit board)
  if spoiled.is_empty() { return }

  if with_sets_first(poem, stairs, spoiled, poem_width, afresh) is some(mended) { board = mended }
}

// Gives each stair a size of its own, in order. Returns the indexes of those that no size fits.
fn take_turns(poem: Poem, stairs: [List<Size>], poem_width: Int, edit board: Board) -> List<Size> {
  claim board.is_within(old board)

  var spoiled = List<Size>()
  for index, stair in stairs {
    if not try_one_size(poem, [stair], poem_width, edit board) { spoiled.push(index) }
  }

  spoiled
}

// Gives each set of like stairs one size, and then lets the rest take turns. Returns none if no set
// that took a size has one of the `spoiled` stairs.
fn with_sets_first(
  poem: Poem,
  stairs: [List<Size>],
  spoiled: [Size],
  poem_width: Int,
  take board: Board,
) -> Board? {
  claim if result is some(mended) { mended.is_within(old board) }

  var has_size = List.filled(stairs.size, false)
  for set in like_sets(poem, stairs) {
    if try_one_size(poem, set.map(index => stairs[index]), poem_width, edit board) {
      for index in set { has_size[index] = true }
    }
  }

  if not spoiled.any(index => has_size[index]) { return none }

  for index, stair in stairs {
    if not has_size[index] { _ = try_one_size(poem, [stair], poem_width, edit board) }
  }

  board
}

// Gives like stairs equal steps, if any size of step has room. The best is the one that shrinks
// with the page, then any that's smaller, and then any that's larger.
fn try_one_size(poem: Poem, stairs: [List<Size>], poem_width: Int, edit board: Board) -> Bool {
  claim board.is_within(old board)

  full_size = step_of(poem, stairs[0]).abs()
  best = (full_size * min(board.width, poem_width) + poem_width / 2) / poem_width
  sizes = List.filled_by(full_size, index => index + 1)
  for size in sizes.sorted_by(size => (size > best, (size - best).abs())) {
    var links = List<Link>()
    for stair in stairs {
      step = size * step_of(poem, stair).sign()
      for at in 1..stair.size { links.append(locked(stair[at - 1], stair[at], step)) }
    }

    if board.try_hold(links) { return true }
  }

  false
}

fn step_of(poem: Poem, stair: [Size]) -> Int {
  poem.words[stair[1]].column - poem.words[stair[0]].column
}

// Gathers the stairs whose steps were one size, to either side, and that share margins, even by way
// of each other. Each set has two or more indexes of `stairs`, and the earliest set comes first.
fn like_sets(poem: Poem, stairs: [List<Size>]) -> List<List<Size>> {
  // Each step joins the margin on its left to the next.
  var step_starts = Set<(Int, Int)>()
  for stair in stairs {
    size = step_of(poem, stair).abs()
    margins = stair.map(word => Int(poem.words[word].column))
    for at in 1..margins.size {
      _ = step_starts.add((size, min(margins[at - 1], margins[at])))
    }
  }

  // Like stairs are those whose steps lead down to the same margin.
  indexes = List.filled_by(stairs.size, index => Size(index))
  sets = indexes.group_by(index => {
    size = step_of(poem, stairs[index]).abs()
    var margin: Int = poem.words[stairs[index][0]].column
    while step_starts.has((size, margin - size)) { margin -= size }
    (size, margin)
  })

  sets.values().filter(set => set.size >= 2)
}
