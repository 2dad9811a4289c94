// Finds stepped lines: lines that follow each other, and each begin further to one side.
import ./bands { visible_width }
import ./links { Link, all_hold, locked }
import ./lists { runs }
import ./meaning {
  are_faithful, is_like_first, is_overlapping_stair, overlaps_at, keeps_step, keeps_step_at,
  keeps_steps, written,
}
import ./poem { Poem, Row }
import ./relationship { Relationship }

// Steps carry on over one blank line.
const most_lines_apart = 2

// Two lines are enough if the second drops from the end of the first.
const least_lines = 3

pub fn find(poem: Poem) -> List<Relationship> {
  claim are_faithful(poem, result, written(poem))

  var found = List<Relationship>()
  for direction in [1, -1] {
    for flight in runs(poem.rows(), (above, below) => is_step(poem, above, below, direction)) {
      is_dropped_line =
        flight.size == 2 and direction == 1 and clearance(poem, flight[0], flight[1]) >= 0
      if flight.size < least_lines and not is_dropped_line { continue }

      links = flight_links(poem, flight)
      found.push(Relationship { kind: :steps, words: flight.map(row => row.first), links })
    }
  }

  found
}

// The parts of a flight in which two or more steps in a row are the same size. Each is given, like
// the flight, by the first words of its lines.
pub fn even_stairs(poem: Poem, flight: Relationship) -> List<List<Size>> {
  words = flight.words
  List
    .filled_by(words.size - 1, at => (words[at], words[at + 1]))
    .chunks_by(((above, below)) => poem.words[below].column - poem.words[above].column)
    .filter(equal_steps => equal_steps.size >= 2)
    .map(equal_steps => [equal_steps[0].0] + equal_steps.map(step => step.1))
}

fn is_step(poem: Poem, above: Row, below: Row, direction: Int) -> Bool {
  below.line - above.line <= most_lines_apart and step_size(poem, above, below).sign() == direction
}

fn step_size(poem: Poem, from: Row, to: Row) -> Int {
  poem.words[to.first].column - poem.words[from.first].column
}

// The blank columns from the end of one line to the start of another. It's negative if they
// overlap.
fn clearance(poem: Poem, left: Row, right: Row) -> Int {
  poem.words[right.first].column - poem.words[left.last].end()
}

fn flight_links(poem: Poem, flight: [Row]) -> List<Link> {
  proved require poem.has_rows(flight)

  spec first_words = flight.map(row => row.first)
  claim all_hold(result, written(poem))
  claim every columns: List<Int> {
    if poem.words.size <= columns.size {
      all_hold(result, columns) == keeps_steps(poem, first_words, columns)
    }
  }

  may_drop = not are_clear_by_chance(poem, flight)
  var links = List<Link>()
  for at in 1..flight.size {
    invariant all_hold(links, written(poem))
    invariant every columns: List<Int> {
      if poem.words.size <= columns.size {
        all_hold(links, columns)
          == every step in 1..at { keeps_step_at(poem, first_words, step, columns) }
      }
    }

    (left, right) = left_and_right(poem, flight[at - 1], flight[at])
    links.append(step_links(poem, left, right, may_drop))
  }

  links
}

// If the steps are all one size and some lines overlap, the others are only clear by chance.
fn are_clear_by_chance(poem: Poem, flight: [Row]) -> Bool {
  proved require poem.has_rows(flight)

  claim result == is_overlapping_stair(poem, flight.map(row => row.first))

  spec first_words = flight.map(row => row.first)
  var has_overlap = false
  for at in 1..flight.size {
    invariant every step in 1..at { is_like_first(poem, first_words, step) }
    invariant has_overlap == any step in 1..at { overlaps_at(poem, first_words, step) }

    (above, below) = (flight[at - 1], flight[at])
    if step_size(poem, above, below) != step_size(poem, flight[0], flight[1]) { return false }

    (left, right) = left_and_right(poem, above, below)
    if clearance(poem, left, right) < 0 { has_overlap = true }
  }

  has_overlap
}

fn left_and_right(poem: Poem, above: Row, below: Row) -> (Row, Row) {
  if step_size(poem, above, below) > 0 { (above, below) } else { (below, above) }
}

fn step_links(poem: Poem, left: Row, right: Row, may_drop: Bool) -> List<Link> {
  proved require poem.has_row(left) and poem.has_row(right)

  claim all_hold(result, written(poem))
  claim every columns: List<Int> {
    if poem.words.size <= columns.size {
      all_hold(result, columns) == keeps_step(poem, left.first, right.first, may_drop, columns)
    }
  }

  if may_drop and clearance(poem, left, right) >= 0 { return drop_links(poem, left, right) }
  distance = min(step_size(poem, left, right), visible_width)
  [Link { from: left.first, to: right.first, distance }]
}

// A line that picked up just where its neighbor left off still does, and one that began further
// on still begins clear of it.
fn drop_links(poem: Poem, left: Row, right: Row) -> List<Link> {
  (last_width, blanks) = (poem.words[left.last].width, clearance(poem, left, right))
  if blanks <= 1 { return locked(left.last, right.first, last_width + blanks) }
  [Link { from: left.last, to: right.first, distance: last_width + 1 }]
}
