// A page of a set width, on which links are tried one after another. It keeps those that fit, and
// always has every mark as far left as they allow, so a link is refused only if no layout could
// hold it beside the ones that were kept.
import ./link_table { LinkTable }
import ./links { Link, all_hold, is_layout, is_left_of, tightest }
import ./promises { Frame }
import ./pushing { Trial, leaves_room, make_room, retrace, undo, undone }

pub type Board {
  pub readonly columns: List<Int>,
  pub readonly right_edge: Size,
  pub readonly width: Int,
  table: LinkTable,

  // For each mark, a distance that it's known to need from the right edge. This only saves time.
  // Without it, each gap beside a long voice would push the whole voice off the page to find that
  // there's no room.
  room_needed: List<Int?>,
}
  claim @right_edge < @room_needed.size == @columns.size
  claim @room_needed[@right_edge] is some(room) and room >= 0
  claim @allows(@columns)
  claim every other: List<Int> {
    if @allows(other) {
      is_left_of(@columns, other) and leaves_room(@room_needed, @width, other)
    }
  }

// Whether a layout fits the page, and holds all the links that were kept.
pub spec fn Board.allows(self, other: [Int]) -> Bool {
  is_layout(@table.links, @columns.size, other)
    and @right_edge < other.size
    and other[@right_edge] <= @width
}

pub type LinkId { index: Size }

// The frame has to fit in `width`.
pub fn Board.new(frame: Frame, width: Int) -> Board {
  claim every other: List<Int> { result.allows(other) == frame.allows(other, width) }

  columns = tightest(frame.links, frame.mark_count)
  if columns[frame.right_edge] > width { panic("the frame is wider than the board") }

  var table = LinkTable(frame.mark_count)
  for count, link in frame.links {
    invariant table.links == frame.links[..count]

    table.push(link)
  }

  var room_needed: List<Int?> = List.filled(frame.mark_count, none)
  room_needed[frame.right_edge] = 0
  Board { columns, right_edge: frame.right_edge, width, table, room_needed }
}

// Keeps all of `links` and returns true, or changes nothing and returns false.
pub fn Board.try_hold(edit self, links: [Link]) -> Bool {
  spec was = old self
  claim every other: List<Int> {
    if result {
      @allows(other) == (was.allows(other) and all_hold(links, other))
    } else {
      @allows(other) == was.allows(other) and not (was.allows(other) and all_hold(links, other))
    }
  }

  kept_count = @table.links.size
  var trial = Trial {}
  for count, link in links {
    invariant @table.links == was.table.links + links[..count]
    invariant trial.passed_on == trial.moves.size and undone(@columns, trial.moves) == was.columns
    invariant every other: List<Int> {
      if was.allows(other) and all_hold(links[..count], other) { is_left_of(@columns, other) }
    }

    start = trial.moves.size
    if not make_room(link, @table, @room_needed, @width, edit @columns, edit trial) {
      @table.truncate(kept_count)
      undo(trial.moves, edit @columns)
      retrace(trial.moves[start..trial.passed_on], @table, edit @room_needed)
      return false
    }

    @table.push(link)
  }

  true
}

// Keeps a link that already holds, so that it can be lengthened.
pub fn Board.attach(edit self, link: Link) -> LinkId {
  require @columns[link.from] + link.distance <= @columns[link.to]

  claim @is_within(old self)

  @table.push(link)
  LinkId { index: @table.links.size - 1 }
}

// Adds `extra` to a link's distance and returns true, or changes nothing and returns false.
pub fn Board.try_lengthen(edit self, id: LinkId, extra: Size) -> Bool {
  claim @is_within(old self)

  link = @table.links[id.index]
  longer = Link { ..link, distance: link.distance + extra }
  var trial = Trial {}
  if not make_room(longer, @table, @room_needed, @width, edit @columns, edit trial) {
    undo(trial.moves, edit @columns)
    retrace(trial.moves[..trial.passed_on], @table, edit @room_needed)
    return false
  }

  @table.set_distance(id.index, longer.distance)
  true
}

// Whether it still holds all that an earlier board did.
pub spec fn Board.is_within(self, earlier: Board) -> Bool {
  every other: List<Int> {
    if @allows(other) { earlier.allows(other) }
  }
}
