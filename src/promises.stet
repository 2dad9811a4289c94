// What every fitted poem keeps, however narrow the page, and the narrowest page that can keep it.
import ./links { Link, all_hold, is_layout, tightest }
import ./meaning { are_apart, end, has_words_as_written }
import ./poem { Poem }

// The links that the poet has pinned. They join `mark_count` marks: the poem's words, and after
// them any guides that its relationships use.
pub data Pins { links: List<Link>, mark_count: Size }
  where every link in links { link.from < mark_count and link.to < mark_count }

// The promises, in the words of the spec.
pub spec fn keeps_promises(poem: Poem, pins: Pins, columns: [Int], width: Int) -> Bool {
  poem.words.size <= columns.size
    and is_layout(pins.links, pins.mark_count, columns)
    and fits(poem, columns, width)
    and keeps_words_apart(poem, columns)
    and keeps_lines_in_order(poem, columns)
}

spec fn fits(poem: Poem, columns: [Int], width: Int) -> Bool {
  width >= 0 and every i in 0..poem.words.size { at(columns, i) + poem.words[i].width <= width }
}

spec fn keeps_words_apart(poem: Poem, columns: [Int]) -> Bool {
  every i in 1..poem.words.size {
    if not is_first(poem, i) {
      at(columns, i - 1) + poem.words[i - 1].width < at(columns, i)
    }
  }
}

spec fn keeps_lines_in_order(poem: Poem, columns: [Int]) -> Bool {
  every i in 0..poem.words.size {
    every j in 0..poem.words.size {
      if is_first(poem, i) and is_first(poem, j) and poem.words[i].column < poem.words[j].column {
        at(columns, i) < at(columns, j)
      }
    }
  }
}

spec fn is_first(poem: Poem, i: Int) -> Bool {
  0 <= i < poem.words.size and (i == 0 or poem.words[i - 1].line != poem.words[i].line)
}

spec fn at(columns: [Int], mark: Int) -> Int { columns.get(mark) else 0 }

pub proof fn kept_as_written(poem: Poem, pins: Pins, columns: [Int], width: Int) {
  require has_words_as_written(poem, columns), columns.size == pins.mark_count
  require all_hold(pins.links, columns)
  require width >= 0, every word in poem.words { word.column + word.width <= width }

  claim keeps_promises(poem, pins, columns, width) and are_apart(poem, columns)
}

// If each word is clear of the one before it, it's clear of all that come before it on its line.
pub proof fn all_are_apart(poem: Poem, columns: [Int], count: Int) {
  require 0 <= count <= poem.words.size <= columns.size, keeps_words_apart(poem, columns)
  decreases count

  claim every j in 0..count {
    every i in 0..j {
      if poem.words[i].line == poem.words[j].line { end(poem, columns, i) < columns[j] }
    }
  }

  if count > 0 { all_are_apart(poem, columns, count - 1) }
}

// The promises as links. They need some more marks, which come after those of the pins: the page's
// right edge, and then a fence for each column that a line might have begun in. Lines that began
// before that column stay left of its fence, and the others don't. That keeps every pair of lines
// in order without a link for each pair.
pub data Frame { links: List<Link>, right_edge: Size, mark_count: Size }

pub spec fn Frame.allows(self, columns: [Int], width: Int) -> Bool {
  is_layout(@links, @mark_count, columns)
    and @right_edge < columns.size
    and columns[@right_edge] <= width
}

pub spec fn Frame.is_for(self, poem: Poem, pins: Pins) -> Bool {
  @right_edge == pins.mark_count
    and has_every_fence(poem, @right_edge, @mark_count)
    and every columns: List<Int> {
      if columns.size == @mark_count {
        all_hold(@links, columns)
          == (all_hold(pins.links, columns) and is_framed(poem, @right_edge, columns))
      }
    }
}

pub fn fence_for(column: Int, right_edge: Size) -> Int { right_edge + 1 + column }

pub fn Frame.of(poem: Poem, pins: Pins) -> Frame {
  require poem.words.size <= pins.mark_count

  claim result.is_for(poem, pins)

  right_edge = pins.mark_count
  mark_count = fence_for(deepest_indent(poem) + 1, right_edge) + 1
  links = pins.links + word_links(poem, right_edge) + fence_links(right_edge, mark_count)
  Frame { links, right_edge, mark_count }
}

fn deepest_indent(poem: Poem) -> Int {
  claim result >= 0
  claim every i in 0..poem.words.size {
    if is_first(poem, i) { poem.words[i].column <= result }
  }

  var deepest = 0
  for index, word in poem.words {
    if poem.starts_line(index) { deepest = max(deepest, word.column) }
  }

  deepest
}

fn word_links(poem: Poem, right_edge: Size) -> List<Link> {
  claim every columns: List<Int> {
    if has_every_fence(poem, right_edge, columns.size) {
      all_hold(result, columns)
        == every i in 0..poem.words.size { is_placed(poem, right_edge, columns, i) }
    }
  }

  var links = List<Link>()
  for index in 0..poem.words.size { links.append(links_of_word(poem, right_edge, index)) }

  links
}

fn links_of_word(poem: Poem, right_edge: Size, index: Size) -> List<Link> {
  claim every columns: List<Int> {
    if has_every_fence(poem, right_edge, columns.size) {
      all_hold(result, columns) == is_placed(poem, right_edge, columns, index)
    }
  }

  word = poem.words[index]
  on_the_page = Link { from: index, to: right_edge, distance: word.width }
  if not poem.starts_line(index) {
    distance = poem.words[index - 1].width + 1
    return [Link { from: index - 1, to: index, distance }, on_the_page]
  }

  fence = fence_for(word.column, right_edge)
  [
    Link { from: fence, to: index, distance: 0 },
    Link { from: index, to: fence + 1, distance: 1 },
    on_the_page,
  ]
}

fn fence_links(right_edge: Size, mark_count: Size) -> List<Link> {
  claim every columns: List<Int> {
    if columns.size == mark_count {
      all_hold(result, columns) == fences_rise(right_edge, columns, mark_count)
    }
  }

  var links = List<Link>()
  for fence in right_edge + 2..mark_count {
    links.push(Link { from: fence - 1, to: fence, distance: 0 })
  }

  links
}

pub data Layout { columns: List<Int>, width: Int }

// Returns a layout that keeps the promises on the narrowest page that any layout can.
pub fn narrowest(poem: Poem, pins: Pins) -> Layout {
  require poem.words.size <= pins.mark_count

  claim keeps_promises(poem, pins, result.columns, result.width)
  claim every other: List<Int> {
    every width: Int {
      if keeps_promises(poem, pins, other, width) { result.width <= width }
    }
  }

  frame = Frame.of(poem, pins)
  columns = tightest(frame.links, frame.mark_count)

  // Any other layout that keeps the promises can be given fences, and so is no narrower.
  prove every other: List<Int> {
    every width: Int {
      if keeps_promises(poem, pins, other, width) { columns[frame.right_edge] <= width }
    }
  } by {
    if keeps_promises(poem, pins, other, width) {
      promises_fit_frame(poem, pins, other, width, frame.mark_count)
    }
  }

  Layout { columns: columns[..pins.mark_count], width: columns[frame.right_edge] }
}

// The rest of this file proves that the frame's links say no more and no less than the promises.

spec fn has_every_fence(poem: Poem, right_edge: Int, mark_count: Int) -> Bool {
  poem.words.size <= right_edge < mark_count and every i in 0..poem.words.size {
    if is_first(poem, i) { right_edge + 2 + poem.words[i].column < mark_count }
  }
}

spec fn is_placed(poem: Poem, right_edge: Int, columns: [Int], i: Int) -> Bool {
  word = poem.words.get(i) else return false
  fence = right_edge + 1 + word.column
  at(columns, i) + word.width <= at(columns, right_edge)
    and if is_first(poem, i) {
      at(columns, fence) <= at(columns, i) < at(columns, fence + 1)
    } else {
      at(columns, i - 1) + poem.words[i - 1].width < at(columns, i)
    }
}

spec fn fences_rise(right_edge: Int, columns: [Int], end: Int) -> Bool {
  every fence in right_edge + 2..end { at(columns, fence - 1) <= at(columns, fence) }
}

spec fn is_framed(poem: Poem, right_edge: Int, columns: [Int]) -> Bool {
  fences_rise(right_edge, columns, columns.size)
    and every i in 0..poem.words.size { is_placed(poem, right_edge, columns, i) }
}

// Where the fence for `column` can go: just right of the lines that began before that column. It
// only looks at the first `count` words.
spec fn fence_place(poem: Poem, columns: [Int], column: Int, count: Int) -> Int {
  decreases count
  claim result >= 0
  claim every i in 0..count {
    if began_before(poem, i, column) { at(columns, i) < result }
  }

  claim result == 0 or any i in 0..count {
    began_before(poem, i, column) and at(columns, i) + 1 == result
  }

  if count <= 0 { return 0 }
  earlier = fence_place(poem, columns, column, count - 1)
  if began_before(poem, count - 1, column) {
    max(earlier, at(columns, count - 1) + 1)
  } else {
    earlier
  }
}

spec fn began_before(poem: Poem, i: Int, column: Int) -> Bool {
  is_first(poem, i) and poem.words[i].column < column
}

pub spec fn with_frame(poem: Poem, columns: [Int], width: Int, mark_count: Int) -> [Int] {
  claim columns.is_prefix_of(result)

  fences = range_list(0, mark_count - columns.size - 1)
  columns + [width] + fences.map(column => fence_place(poem, columns, column, poem.words.size))
}

proof fn promises_fit_frame(poem: Poem, pins: Pins, columns: [Int], width: Int, mark_count: Int) {
  require has_every_fence(poem, pins.mark_count, mark_count)
  require keeps_promises(poem, pins, columns, width)

  spec framed = with_frame(poem, columns, width, mark_count)
  claim is_layout(pins.links, mark_count, framed)
  claim is_framed(poem, pins.mark_count, framed)
  claim framed[pins.mark_count] == width
}

// A claim about every List<Int> only covers the lists that code could hold.
pub spec fn is_storable(columns: [Int]) -> Bool {
  columns.size <= Size.max_items() and every column in columns { 0 <= column <= Int.max_value() }
}

// A layout that keeps the promises can be given fences, to make it one of the frame.
pub proof fn frame_allows(poem: Poem, pins: Pins, frame: Frame, columns: [Int], width: Int) {
  require frame.is_for(poem, pins), keeps_promises(poem, pins, columns, width)
  require is_storable(columns), width < Int.max_value(), frame.mark_count <= Size.max_items()

  spec framed = with_frame(poem, columns, width, frame.mark_count)
  claim is_storable(framed) and frame.allows(framed, width)

  promises_fit_frame(poem, pins, columns, width, frame.mark_count)
}

pub proof fn frame_keeps_promises(
  poem: Poem,
  pins: Pins,
  frame: Frame,
  columns: [Int],
  width: Int,
) {
  require frame.is_for(poem, pins), frame.allows(columns, width)

  claim keeps_promises(poem, pins, columns[..pins.mark_count], width)
}
