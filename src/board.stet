// A page of a set width, on which links are tried one after another. It keeps those that fit, and
// always has every mark as far left as they allow, so a link is refused only if no layout could
// hold it beside the ones that were kept.
import ./links { Link, tightest }
import ./promises { Frame }

pub type Board {
  pub readonly columns: List<Int>,
  pub readonly right_edge: Size,
  pub readonly width: Int,
  links: List<Link> = [],
  links_from: List<List<LinkId>>,  // for each mark

  // For each mark, a distance that it's known to need from the right edge. This only saves time.
  // Without it, each gap beside a long voice would push the whole voice off the page to find that
  // there's no room.
  room_needed: List<Int?>,
}

pub type LinkId { index: Size }

// A mark that was pushed, and where it stood before.
type Move { mark: Size, column: Int }

// The moves that were made to find room. The first `passed_on` have pushed their neighbors in turn.
type Trial { moves: List<Move> = [], passed_on: Size = 0 }

// The frame has to fit in `width`.
pub fn Board.new(frame: Frame, width: Int) -> Board {
  columns = tightest(frame.links, frame.mark_count)
  if columns[frame.right_edge] > width { panic("the frame is wider than the board") }

  links_from = List.filled(frame.mark_count, List<LinkId>())
  var room_needed: List<Int?> = List.filled(frame.mark_count, none)
  room_needed[frame.right_edge] = 0
  var board = Board { columns, right_edge: frame.right_edge, width, links_from, room_needed }
  for link in frame.links { _ = board.attach(link) }
  board
}

// Keeps all of `links` and returns true, or changes nothing and returns false.
pub fn Board.try_hold(edit self, links: [Link]) -> Bool {
  var trial = Trial {}
  for count, link in links {
    start = trial.moves.size
    if not @make_room(link, edit trial) {
      for _ in 0..count { @detach_last() }
      @undo(trial.moves)
      @retrace(trial.moves[start..trial.passed_on])
      return false
    }

    _ = @attach(link)
  }

  true
}

// Keeps a link that already holds, so that it can be lengthened.
pub fn Board.attach(edit self, link: Link) -> LinkId {
  require @columns[link.from] + link.distance <= @columns[link.to]

  id = LinkId { index: @links.size }
  @links.push(link)
  @links_from[link.from].push(id)
  id
}

// Adds `extra` to a link's distance and returns true, or changes nothing and returns false.
pub fn Board.try_lengthen(edit self, id: LinkId, extra: Size) -> Bool {
  longer = Link { ..@links[id.index], distance: @links[id.index].distance + extra }
  var trial = Trial {}
  if not @make_room(longer, edit trial) {
    @undo(trial.moves)
    @retrace(trial.moves[..trial.passed_on])
    return false
  }

  @links[id.index] = longer
  true
}

// Pushes marks to the right until `link` holds, and so do those that are kept. Returns false if it
// gives up partway, because the push ran off the page, or came back around to the link's own start.
fn Board.make_room(edit self, link: Link, edit trial: Trial) -> Bool {
  start_column = @columns[link.from]
  push(link, edit @columns, edit trial.moves)
  while trial.passed_on < trial.moves.size {
    mark = trial.moves[trial.passed_on].mark
    if @is_off_page(mark) or @columns[link.from] != start_column { return false }
    for id in @links_from[mark] { push(@links[id.index], edit @columns, edit trial.moves) }
    trial.passed_on += 1
  }

  true
}

fn Board.is_off_page(self, mark: Size) -> Bool {
  @room_needed[mark] is some(room) and @columns[mark] + room > @width
}

fn push(link: Link, edit columns: [Int], edit moves: List<Move>) {
  least = columns[link.from] + link.distance
  if columns[link.to] < least {
    moves.push(Move { mark: link.to, column: columns[link.to] })
    columns[link.to] = least
  }
}

fn Board.undo(edit self, moves: [Move]) {
  for move in reverse moves { @columns[move.mark] = move.column }
}

// Goes back over a push that failed, and notes how much room each of its marks needs.
fn Board.retrace(edit self, moves: [Move]) {
  for move in reverse moves {
    for id in @links_from[move.mark] { note_room(@links[id.index], edit @room_needed) }
  }
}

fn note_room(link: Link, edit room_needed: [Int?]) {
  beyond = room_needed[link.to] else return
  room = link.distance + beyond
  room_needed[link.from] = max(room, room_needed[link.from] else room)
}

fn Board.detach_last(edit self) {
  link = @links.pop() else panic("a link was just attached")
  _ = @links_from[link.from].pop()
}
