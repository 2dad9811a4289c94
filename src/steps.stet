// Finds stepped lines: lines that follow each other, and each begin further to one side.
import ./bands { visible_width }
import ./links { Link, locked }
import ./lists { runs }
import ./poem { Poem, Row }
import ./relationship { Relationship }

// Steps carry on over one blank line.
const most_lines_apart = 2

// Two lines are enough if the second drops from the end of the first.
const least_lines = 3

pub fn find(poem: Poem) -> List<Relationship> {
  var found = List<Relationship>()
  for direction in [1, -1] {
    for flight in runs(poem.rows(), (above, below) => is_step(poem, above, below, direction)) {
      is_dropped_line =
        flight.size == 2 and direction == 1 and clearance(poem, flight[0], flight[1]) >= 0
      if flight.size < least_lines and not is_dropped_line { continue }

      rightward = if direction == 1 { copy flight } else { flight.reversed() }
      links = flight_links(poem, rightward)
      found.push(Relationship { kind: :steps, words: flight.map(row => row.first), links })
    }
  }

  found
}

// The parts of a flight in which two or more steps in a row are the same size. Each is given, like
// the flight, by the first words of its lines.
pub fn even_stairs(poem: Poem, flight: Relationship) -> List<List<Size>> {
  words = flight.words
  List
    .filled_by(words.size - 1, at => (words[at], words[at + 1]))
    .chunks_by(((above, below)) => poem.words[below].column - poem.words[above].column)
    .filter(equal_steps => equal_steps.size >= 2)
    .map(equal_steps => [equal_steps[0].0] + equal_steps.map(step => step.1))
}

fn is_step(poem: Poem, above: Row, below: Row, direction: Int) -> Bool {
  below.line - above.line <= most_lines_apart and step_size(poem, above, below).sign() == direction
}

fn step_size(poem: Poem, from: Row, to: Row) -> Int {
  poem.words[to.first].column - poem.words[from.first].column
}

// The blank columns from the end of one line to the start of another. It's negative if they
// overlap.
fn clearance(poem: Poem, left: Row, right: Row) -> Int {
  poem.words[right.first].column - poem.words[left.last].end()
}

// `rightward` has the flight's rows from left to right.
fn flight_links(poem: Poem, rightward: [Row]) -> List<Link> {
  pairs = List.filled_by(rightward.size - 1, at => (rightward[at], rightward[at + 1]))

  // If the steps are all one size and some lines overlap, the others are only clear by chance.
  is_even = Set.of(pairs.map(((left, right)) => step_size(poem, left, right))).size == 1
  ignores_ends = is_even and pairs.any(((left, right)) => clearance(poem, left, right) < 0)

  var links = List<Link>()
  for (left, right) in pairs {
    if ignores_ends or clearance(poem, left, right) < 0 {
      distance = min(step_size(poem, left, right), visible_width)
      links.push(Link { from: left.first, to: right.first, distance })
    } else {
      links.append(drop_links(poem, left, right))
    }
  }

  links
}

// A line that picked up just where its neighbor left off still does, and one that began further
// on still begins clear of it.
fn drop_links(poem: Poem, left: Row, right: Row) -> List<Link> {
  (last_width, blanks) = (poem.words[left.last].width, clearance(poem, left, right))
  if blanks <= 1 { return locked(left.last, right.first, last_width + blanks) }
  [Link { from: left.last, to: right.first, distance: last_width + 1 }]
}
