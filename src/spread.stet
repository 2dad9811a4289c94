// Shares out the room that's left once the relationships are held. Each indent, gap and right
// margin is a spring that starts closed. They all open together, in proportion to the size that
// they had, and each stops when it has that size again or runs out of room.
import ./bands { visible_width }
import ./board { Board, LinkId }
import ./links { Link }
import ./poem { Poem }
import ./promises { fence_for }
import ./stairs

// The springs open in this many stages. With more, equal springs get more nearly equal shares.
const stage_count = 128

// `size` and `full_size` are in blank columns.
type Spring { link: LinkId, size: Int, full_size: Int, is_stuck: Bool = false }

// Each of `even_stairs` has the first words of lines that were evenly stepped.
pub fn spread(poem: Poem, even_stairs: [List<Size>], edit board: Board) {
  claim board.is_within(old board)

  var gaps = gap_springs(poem, edit board)

  // A gap of two columns still reads as a pause, so every gap gets that before any gets more.
  for edit gap in gaps { gap.open_to(visible_width, edit board) }

  stairs.keep_even(poem, even_stairs, edit board)

  var springs = indent_springs(poem, edit board) + gaps + right_margin_springs(poem, edit board)
  for stage in 1..=stage_count {
    for edit spring in springs {
      spring.open_to((spring.full_size * stage + stage_count / 2) / stage_count, edit board)
    }
  }
}

// Opens as far toward `target` as there's room for.
fn Spring.open_to(edit self, target: Int, edit board: Board) {
  claim board.is_within(old board)

  if @is_stuck { return }

  var extra = target - @size
  while extra > 0 {
    if board.try_lengthen(@link, extra) {
      @size += extra
      extra = min(extra, target - @size)
    } else {
      @is_stuck = true
      extra /= 2
    }
  }
}

fn gap_springs(poem: Poem, edit board: Board) -> List<Spring> {
  claim board.is_within(old board)

  var springs = List<Spring>()
  for index in 0..poem.words.size {
    full_size = poem.gap_before(index)
    if poem.starts_line(index) or full_size == 1 { continue }

    link = Link { from: index - 1, to: index, distance: poem.words[index - 1].width + 1 }
    springs.push(Spring { link: board.attach(link), size: 1, full_size })
  }

  springs
}

// There's a spring from the page's left edge to the first indent, and from each indent to the next.
fn indent_springs(poem: Poem, edit board: Board) -> List<Spring> {
  claim board.is_within(old board)

  var indents = poem.rows().map(row => poem.words[row.first].column).sorted()
  indents.dedup()

  var springs = List<Spring>()
  for index, indent in indents {
    // The fence after an indent is already one column right of its lines.
    (previous, size) = if index == 0 { (0, 0) } else { (Int(indents[index - 1]), 1) }
    link = Link {
      from: fence_for(previous + size, board.right_edge),
      to: fence_for(indent, board.right_edge),
      distance: 0,
    }

    springs.push(Spring { link: board.attach(link), size, full_size: indent - previous })
  }

  springs
}

// Without these, a short line would keep all its spacing, and drift to the right of the others.
fn right_margin_springs(poem: Poem, edit board: Board) -> List<Spring> {
  claim board.is_within(old board)

  poem_width = poem.width()
  var springs = List<Spring>()
  for row in poem.rows() {
    word = poem.words[row.last]
    link = Link { from: row.last, to: board.right_edge, distance: word.width }
    springs.push(Spring { link: board.attach(link), size: 0, full_size: poem_width - word.end() })
  }

  springs
}
