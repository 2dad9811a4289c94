import ./links { locked }

// Marks 0 to 3 are words of one column, and mark 4 is the right edge.
const frame = Frame {
  links: List.filled_by(4, from => Link { from, to: 4, distance: 1 }),
  right_edge: 4,
  mark_count: 5,
}

const board_width = 8

test "a link that would run off the page is refused, along with its group" {
  var board = Board(frame, board_width)
  expect board.try_hold(locked(0, 1, 5))
  expect not board.try_hold(locked(0, 2, 1) + locked(1, 3, 3))
  expect board.columns == [0, 5, 0, 0, 6]
  expect board.try_hold(locked(0, 2, 7))
}

test "a link that contradicts another is refused, however wide the page" {
  var board = Board(frame, Int.max_value())
  expect board.try_hold(locked(0, 1, 2))
  expect not board.try_hold(locked(0, 1, 3))
}

test "a link grows until the page is full" {
  var board = Board(frame, board_width)
  id = board.attach(Link { from: 0, to: 1, distance: 0 })
  expect board.try_lengthen(id, 4) and not board.try_lengthen(id, 4) and board.try_lengthen(id, 3)
  expect board.columns == [0, 7, 0, 0, 8]
}

type WordMark = Int where 0 <= it < 4
type Distance = Int where -4 <= it <= 4

// Moves one mark a column at a time, until the links hold or it's off the page.
fn slow_layout(wanted: [Link]) -> List<Int>? {
  var columns = List.filled(5, 0)
  while wanted.first_where(link => columns[link.from] + link.distance > columns[link.to])
      is some(broken) {
    columns[broken.to] += 1
    if columns[broken.to] > board_width { return none }
  }

  columns
}

test "the board agrees with starting afresh for each group of links" (
  groups: List<List<(WordMark, WordMark, Distance)>>,
) {
  var board = Board(frame, board_width), kept = copy frame.links
  for group in groups {
    wanted = group.first_items(3).map(((from, to, distance)) => Link { from, to, distance })
    is_possible = slow_layout(kept + wanted) is not none
    expect board.try_hold(wanted) == is_possible
    if is_possible { kept.extend(wanted) }
    expect slow_layout(kept) == board.columns
  }
}
