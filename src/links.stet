// Everything that a layout has to respect is written as links between marks. A mark is a word, or
// an invisible vertical line such as the page's right edge. A layout gives each mark a column.

// Mark `to` stands at least `distance` columns right of mark `from`. With a negative distance, it
// stands no more than that far to the left.
pub data Link { from: Size, to: Size, distance: Int }

pub spec fn holds(link: Link, columns: [Int]) -> Bool {
  link.from < columns.size
    and link.to < columns.size
    and columns[link.from] + link.distance <= columns[link.to]
}

pub spec fn all_hold(links: [Link], columns: [Int]) -> Bool {
  every link in links { holds(link, columns) }
}

pub spec fn is_layout(links: [Link], mark_count: Int, columns: [Int]) -> Bool {
  columns.size == mark_count
    and (every mark in 0..mark_count { columns[mark] >= 0 })
    and all_hold(links, columns)
}

// The two links that keep `to` exactly `distance` columns right of `from`.
pub fn locked(from: Size, to: Size, distance: Int) -> List<Link> {
  claim every columns: List<Int> {
    if from < columns.size and to < columns.size {
      (every link in result { holds(link, columns) }) == (columns[from] + distance == columns[to])
    }
  }

  [Link { from, to, distance }, Link { from: to, to: from, distance: -distance }]
}

// Returns the layout that has every mark as far left as the links allow. They mustn't contradict
// each other, and those of a poem never do, since the poem as it was written meets them all.
pub fn tightest(links: [Link], mark_count: Size) -> List<Int> {
  claim is_layout(links, mark_count, result)
  claim every other: List<Int> {
    if is_layout(links, mark_count, other) { is_left_of(result, other) }
  }

  // This is the Bellman-Ford algorithm, for longest paths.
  var columns = List.filled(mark_count, 0)
  for _ in 0..=mark_count {
    // A mark only moves when a link forces it to, so it never passes its place in any layout.
    invariant every other: List<Int> {
      if is_layout(links, mark_count, other) { is_left_of(columns, other) }
    }

    var has_moved = false
    for link in links {
      least = columns[link.from] + link.distance
      if columns[link.to] < least {
        columns[link.to] = least
        has_moved = true
      }
    }

    if not has_moved { return columns }
  }

  panic("the links contradict each other")
}

pub spec fn is_left_of(columns: [Int], other: [Int]) -> Bool {
  columns.size == other.size and every mark in 0..columns.size { columns[mark] <= other[mark] }
}
