// Makes room for one more link, by pushing marks to the right, and takes that back if it fails.
import ./link_table { LinkTable }
import ./links { Link, all_hold, holds, is_left_of }

// A mark that was pushed, and where it stood before.
pub data Move { mark: Size, column: Int }

// The moves that were made to find room. The first `passed_on` have pushed their neighbors in turn.
pub data Trial { moves: List<Move> = [], passed_on: Size = 0 }

// Whether no mark is past its limit. `room_needed` has the distance that each has to keep from the
// right edge, if that's known.
pub spec fn is_clear(room_needed: [Int?], width: Int, columns: [Int], mark: Int) -> Bool {
  if room_needed.get(mark) is some(some(room)) {
    (columns.get(mark) else 0) + room <= width
  } else {
    true
  }
}

pub spec fn leaves_room(room_needed: [Int?], width: Int, columns: [Int]) -> Bool {
  every mark in 0..room_needed.size { is_clear(room_needed, width, columns, mark) }
}

// Pushes marks to the right until `link` holds, and so do the table's. Returns false if it gives up
// partway, because the push ran off the page, or came back around to the link's own start.
pub fn make_room(
  link: Link,
  table: LinkTable,
  room_needed: [Int?],
  width: Int,
  edit columns: [Int],
  edit trial: Trial,
) -> Bool {
  proved require all_hold(table.links, columns) and trial.passed_on == trial.moves.size

  spec start = old columns
  claim undone(columns, trial.moves) == undone(start, old trial.moves)
  claim is_left_of(start, columns)
  claim if result {
    all_hold(table.links, columns) and holds(link, columns) and trial.passed_on == trial.moves.size
  }

  claim if result {
    every mark in 0..columns.size {
      columns[mark] == start[mark] or is_clear(room_needed, width, columns, mark)
    }
  }

  // It pushes no further than it has to, and only gives up if no push would do.
  claim every other: List<Int> {
    if makes_room(table.links, link, start, other) {
      is_left_of(columns, other) and (result or not leaves_room(room_needed, width, other))
    }
  }

  start_column = columns[link.from]
  push(link, edit columns, edit trial.moves)
  while trial.passed_on < trial.moves.size {
    invariant is_left_of(start, columns) and start_column + link.distance <= columns[link.to]
    invariant columns[link.from] == start_column or trial.passed_on < trial.moves.size
    invariant every kept in table.links {
      holds(kept, columns) or has_moved(trial.moves, trial.passed_on, kept.from)
    }

    invariant every mark in 0..columns.size {
      columns[mark] == start[mark]
        or is_clear(room_needed, width, columns, mark)
        or has_moved(trial.moves, trial.passed_on, mark)
    }

    invariant every other: List<Int> {
      if makes_room(table.links, link, start, other) { is_left_of(columns, other) }
    }

    mark = trial.moves[trial.passed_on].mark
    if room_needed[mark] is some(room) and columns[mark] + room > width { return false }

    if columns[link.from] != start_column {
      prove every other: List<Int> { not makes_room(table.links, link, start, other) } by {
        if makes_room(table.links, link, start, other) {
          start_need_not_move(table.links, link, start, other)
        }
      }

      return false
    }

    push_neighbors(mark, table, edit columns, edit trial.moves)
    trial.passed_on += 1
  }

  true
}

fn push_neighbors(mark: Size, table: LinkTable, edit columns: [Int], edit moves: List<Move>) {
  spec start = old columns
  claim undone(columns, moves) == undone(start, old moves)
  claim are_logged(start, old moves, columns, moves)
  claim every link in table.links {
    if link.from == mark {
      mark < start.size
        and link.to < columns.size
        and start[mark] + link.distance <= columns[link.to]
    }
  }

  claim every other: List<Int> {
    if all_hold(table.links, other) and is_left_of(start, other) { is_left_of(columns, other) }
  }

  indexes = table.starting_at[mark]
  for done, index in indexes {
    invariant are_logged(start, old moves, columns, moves)
    invariant every at in 0..done {
      link = table.links[indexes[at]]
      mark < start.size
        and link.to < columns.size
        and start[mark] + link.distance <= columns[link.to]
    }

    push(table.links[index], edit columns, edit moves)
  }
}

fn push(link: Link, edit columns: [Int], edit moves: List<Move>) {
  claim undone(columns, moves) == undone(old columns, old moves)

  least = columns[link.from] + link.distance
  if columns[link.to] < least {
    moves.push(Move { mark: link.to, column: columns[link.to] })
    columns[link.to] = least
  }
}

pub fn undo(moves: [Move], edit columns: [Int]) {
  claim columns == undone(old columns, moves)

  for move in reverse moves { columns[move.mark] = move.column }
}

// Goes back over a push that failed, and notes how much room each of its marks needs.
pub fn retrace(moves: [Move], table: LinkTable, edit room_needed: [Int?]) {
  spec known = old room_needed
  claim every mark in 0..known.size {
    if known[mark] is some(room) { room_needed[mark] is some(more) and more >= room }
  }

  claim every other: List<Int> {
    every width: Int {
      if all_hold(table.links, other) and leaves_room(known, width, other) {
        leaves_room(room_needed, width, other)
      }
    }
  }

  for move in reverse moves {
    for index in table.starting_at[move.mark] { note_room(table.links[index], edit room_needed) }
  }
}

fn note_room(link: Link, edit room_needed: [Int?]) {
  beyond = room_needed[link.to] else return
  room = link.distance + beyond
  room_needed[link.from] = max(room, room_needed[link.from] else room)
}

// Where the marks stood before these moves.
pub spec fn undone(columns: [Int], moves: [Move]) -> [Int] {
  decreases moves.size

  last = moves.last() else return columns
  if last.mark >= columns.size { return columns }
  undone(columns.with_item_at(last.mark, last.column), moves[..moves.size - 1])
}

// Whether `other` is a way to push the marks from `start`, so that `link` holds along with `kept`.
pub spec fn makes_room(kept: [Link], link: Link, start: [Int], other: [Int]) -> Bool {
  is_left_of(start, other) and all_hold(kept, other) and holds(link, other)
}

spec fn has_moved(moves: [Move], since: Int, mark: Int) -> Bool {
  any at in max(since, 0)..moves.size { moves[at].mark == mark }
}

// Marks only go right, and each one that does has a new move.
spec fn are_logged(start: [Int], earlier: [Move], columns: [Int], moves: [Move]) -> Bool {
  is_left_of(start, columns)
    and earlier.size <= moves.size
    and (every at in 0..earlier.size { moves[at] == earlier[at] })
    and every mark in 0..start.size {
      columns[mark] == start[mark] or has_moved(moves, earlier.size, mark)
    }
}

// If there's a way to make room, there's one that leaves the link's start where it is: slide it
// all back by as much as that mark moved, and stop each mark where it began.
proof fn start_need_not_move(kept: [Link], link: Link, start: [Int], other: [Int]) {
  require all_hold(kept, start), makes_room(kept, link, start, other)

  spec shift = other[link.from] - start[link.from]
  spec slid = range_list(0, start.size).map(mark => max(start[mark], other[mark] - shift))
  claim makes_room(kept, link, start, slid) and slid[link.from] == start[link.from]
  claim is_left_of(slid, other)
}
