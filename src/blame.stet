// Works out what makes a poem too wide, or too tall.
import ./board { Board }
import ./cards { has_words }
import ./cutting { Wishes }
import ./fitting { Request }
import ./pages { Page }
import ./poem { Poem }
import ./promises { Frame, Layout, Pins }
import ./spans { Span }

// A line that's too wide even with nothing pinned. Its words take `width` columns when they're
// closed up, and it has to begin `indent` columns in, to stay right of the lines that began left
// of it.
pub data LongLine { line: Size, width: Int, indent: Int }

pub data Blame {
  long_lines: List<LongLine>,

  // For each column that a line began in, from left to right, the first line that did.
  lines_by_indent: List<Size>,

  // The pins that are too wide, alone or together.
  pins: List<Size>,

  // Releasing these of them fits the poem in `relieved_width`, and none of them could be kept.
  to_release: List<Size>,

  // The width that was asked for, unless the long lines or the cards' numbers need more, either as
  // the cards are now or as they'd be once those pins are released.
  relieved_width: Int,
}

pub fn Blame.of(request: Request, wishes: Wishes, page: Page) -> Blame {
  proved require every line in wishes.own_cuts { has_words(request.poem, line) }

  poem = request.poem
  no_pins = Pins { links: [], mark_count: request.reading.mark_count() }
  unpinned = promises.narrowest(poem, no_pins)
  board = Board(Frame.of(poem, no_pins), max(page.width_with_numbers(), unpinned.width))
  to_release = refused(request, board, request.with_stance(:pinned))
  relieved_width = width_once_released(request, wishes, to_release, board.width)
  Blame {
    long_lines: long_lines(poem, unpinned, page.width),
    lines_by_indent: lines_by_indent(poem),
    pins: with_rivals(request, board, to_release),
    to_release,
    relieved_width,
  }
}

// The words fit in `width` once these pins are released. But that can move the cuts, and more cards
// may have wider numbers.
fn width_once_released(request: Request, wishes: Wishes, pins: [Size], width: Int) -> Int {
  proved require every line in wishes.own_cuts { has_words(request.poem, line) }

  if pins.is_empty() or not wishes.is_numbered { return width }

  var relieved = copy request
  for pin in pins { relieved.stances[pin] = :released }
  Page.for_cut(relieved, wishes, cutting.cut(relieved, wishes), width).width_with_numbers()
}

fn long_lines(poem: Poem, unpinned: Layout, width: Int) -> List<LongLine> {
  var lines = List<LongLine>()
  for row in poem.rows() {
    indent = unpinned.columns[row.first]
    end = unpinned.columns[row.last] + poem.words[row.last].width
    if end > width {
      lines.push(LongLine { line: row.line, width: end - indent, indent })
    }
  }

  lines
}

fn lines_by_indent(poem: Poem) -> List<Size> {
  var rows = poem.rows().sorted_by(row => poem.words[row.first].column)
  rows.dedup_by(row => poem.words[row.first].column)
  rows.map(row => row.line)
}

// Tries the pins in order, and returns those that don't fit beside the earlier ones.
fn refused(request: Request, take board: Board, pins: [Size]) -> List<Size> {
  var crowded_out = List<Size>()
  for pin in pins {
    if not board.try_hold(request.reading.relationships[pin].links) { crowded_out.push(pin) }
  }

  crowded_out
}

// Pins that are only too wide together are all to blame, and not just the one that was tried last.
// So try those that are known first, and see which others that crowds out, until no more turn up.
fn with_rivals(request: Request, board: Board, suspects: [Size]) -> List<Size> {
  var blamed = Set.of(suspects), known_count = 0
  while blamed.size > known_count {
    known_count = blamed.size
    order = request.with_stance(:pinned).sorted_by(pin => not blamed.has(pin))
    blamed.extend(refused(request, copy board, order))
  }

  blamed.keys().sorted()
}

// The pins that hold more lines together than a card has. One that lies within a longer one adds no
// lines to it, so it's only to blame if the shorter pins are too tall by themselves.
pub fn tall_pins(request: Request, own_cuts: Set<Size>, height: Int) -> List<Size> {
  suspects = in_tall_blocks(request.poem, spans.pinned(request), own_cuts, height)
  var outer = List<Span>(), inner = List<Span>()
  for pin in suspects.sorted_by(pin => (pin.first, -Int(pin.last))) {
    if outer.last() is some(above) and lies_within(pin, above) {
      inner.push(pin)
    } else {
      outer.push(pin)
    }
  }

  (outer + in_tall_blocks(request.poem, inner, own_cuts, height)).map(pin => pin.index).sorted()
}

fn lies_within(pin: Span, other: Span) -> Bool {
  other.first <= pin.first
    and pin.last <= other.last
    and pin.last - pin.first < other.last - other.first
}

// Those of the pins that tie together two lines of a block that they make too tall.
fn in_tall_blocks(poem: Poem, pins: [Span], own_cuts: Set<Size>, height: Int) -> List<Span> {
  tall = cutting.blocks_of(poem, pins, own_cuts).filter(block => block.height() > height)
  pins.filter(pin => {
    tall.get(tall.partition_point(block => block.last <= pin.first)) is some(block)
      and block.first < pin.last
  })
}
