// A page of a set width, on which links are tried one after another. It keeps those that fit, and
// always has every mark as far left as they allow, so a link is refused only if no layout could
// hold it beside the ones that were kept.
import ./links { Link, tightest }
import ./promises { Frame }

pub type Board {
  pub readonly columns: List<Int>,
  pub readonly right_edge: Size,
  pub readonly width: Int,
  links: List<Link> = [],
  links_from: List<List<LinkId>>,  // for each mark
}

pub type LinkId { index: Size }

// A mark that was pushed, and where it stood before.
type Move { mark: Size, column: Int }

// The frame has to fit in `width`.
pub fn Board.new(frame: Frame, width: Int) -> Board {
  columns = tightest(frame.links, frame.mark_count)
  if columns[frame.right_edge] > width { panic("the frame is wider than the board") }

  links_from = List.filled(frame.mark_count, List<LinkId>())
  var board = Board { columns, right_edge: frame.right_edge, width, links_from }
  for link in frame.links { _ = board.attach(link) }
  board
}

// Keeps all of `links` and returns true, or changes nothing and returns false.
pub fn Board.try_hold(edit self, links: [Link]) -> Bool {
  var moves = List<Move>()
  for count, link in links {
    if not @make_room(link, edit moves) {
      @undo(moves)
      for _ in 0..count { @detach_last() }
      return false
    }

    _ = @attach(link)
  }

  true
}

// Keeps a link that already holds, so that it can be lengthened.
pub fn Board.attach(edit self, link: Link) -> LinkId {
  require @columns[link.from] + link.distance <= @columns[link.to]

  id = LinkId { index: @links.size }
  @links.push(link)
  @links_from[link.from].push(id)
  id
}

// Adds `extra` to a link's distance and returns true, or changes nothing and returns false.
pub fn Board.try_lengthen(edit self, id: LinkId, extra: Size) -> Bool {
  longer = Link { ..@links[id.index], distance: @links[id.index].distance + extra }
  var moves = List<Move>()
  if not @make_room(longer, edit moves) {
    @undo(moves)
    return false
  }

  @links[id.index] = longer
  true
}

// Pushes marks to the right until `link` holds, and so do those that are kept. Returns false if it
// gives up partway, because the push ran off the page, or came back around to the link's own start.
fn Board.make_room(edit self, link: Link, edit moves: List<Move>) -> Bool {
  start_column = @columns[link.from]
  var next = moves.size
  push(link, edit @columns, edit moves)
  while next < moves.size {
    if @columns[@right_edge] > @width or @columns[link.from] != start_column { return false }
    for id in @links_from[moves[next].mark] { push(@links[id.index], edit @columns, edit moves) }
    next += 1
  }

  true
}

fn push(link: Link, edit columns: [Int], edit moves: List<Move>) {
  least = columns[link.from] + link.distance
  if columns[link.to] < least {
    moves.push(Move { mark: link.to, column: columns[link.to] })
    columns[link.to] = least
  }
}

fn Board.undo(edit self, moves: [Move]) {
  for move in reverse moves { @columns[move.mark] = move.column }
}

fn Board.detach_last(edit self) {
  link = @links.pop() else panic("a link was just attached")
  _ = @links_from[link.from].pop()
}
