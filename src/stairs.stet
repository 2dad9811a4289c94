// Keeps even steps even. Here a stair is the first words of some lines that were evenly stepped.
import ./board { Board }
import ./links { Link, locked }
import ./poem { Poem }

// Each stair takes a size of step in turn, and the earlier ones get room first. If that spoils like
// stairs that one size would fit, they all start again, and each set of like stairs goes first.
pub fn keep_even(poem: Poem, stairs: [List<Size>], edit board: Board) {
  claim board.is_within(old board)

  if stairs.is_empty() { return }

  poem_width = poem.width()
  var afresh = copy board, is_even = List<Bool>()
  for stair in stairs {
    is_even.push(try_one_size(poem, [stair], poem_width, edit board))
  }

  if not is_even.has(false) { return }

  var is_settled = List.filled(stairs.size, false), has_mended = false
  for set in like_sets(poem, stairs) {
    if not try_one_size(poem, set.map(index => stairs[index]), poem_width, edit afresh) { continue }

    for index in set {
      is_settled[index] = true
      if not is_even[index] { has_mended = true }
    }
  }

  if not has_mended { return }

  for index, stair in stairs {
    if not is_settled[index] { _ = try_one_size(poem, [stair], poem_width, edit afresh) }
  }

  board = afresh
}

// Gives like stairs equal steps, if any size of step has room. The best is the one that shrinks
// with the page, then any that's smaller, and then any that's larger.
fn try_one_size(poem: Poem, stairs: [List<Size>], poem_width: Int, edit board: Board) -> Bool {
  claim board.is_within(old board)

  full_size = step_of(poem, stairs[0]).abs()
  best = (full_size * min(board.width, poem_width) + poem_width / 2) / poem_width
  sizes = List.filled_by(full_size, index => index + 1)
  for size in sizes.sorted_by(size => (size > best, (size - best).abs())) {
    var links = List<Link>()
    for stair in stairs {
      step = size * step_of(poem, stair).sign()
      for at in 1..stair.size { links.append(locked(stair[at - 1], stair[at], step)) }
    }

    if board.try_hold(links) { return true }
  }

  false
}

fn step_of(poem: Poem, stair: [Size]) -> Int {
  poem.words[stair[1]].column - poem.words[stair[0]].column
}

// Gathers the stairs whose steps were one size, to either side, and that share margins, even by way
// of each other. Each set has two or more indexes of `stairs`, and the earliest set comes first.
fn like_sets(poem: Poem, stairs: [List<Size>]) -> List<List<Size>> {
  // Each step joins the margin on its left to the next.
  var step_starts = Set<(Int, Int)>()
  for stair in stairs {
    size = step_of(poem, stair).abs()
    margins = stair.map(word => Int(poem.words[word].column))
    for at in 1..margins.size {
      _ = step_starts.add((size, min(margins[at - 1], margins[at])))
    }
  }

  // Like stairs are those whose steps lead down to the same margin.
  indexes = List.filled_by(stairs.size, index => Size(index))
  sets = indexes.group_by(index => {
    size = step_of(poem, stairs[index]).abs()
    var margin: Int = poem.words[stairs[index][0]].column
    while step_starts.has((size, margin - size)) { margin -= size }
    (size, margin)
  })

  sets.values().filter(set => set.size >= 2)
}
