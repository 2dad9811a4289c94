// A relationship's span runs from its first line to its last. A cut that falls between those goes
// through it.
import ./cards { Card }
import ./fitting { Request }

// `index` is the relationship's.
pub data Span { index: Size, first: Size, last: Size }

// The spans of the relationships that count, in the reading's order.
pub fn counted(request: Request) -> List<Span> {
  var spans = List<Span>()
  for index, relationship in request.reading.relationships {
    if relationship.kind == :margin or request.stances[index] == :released { continue }

    lines = relationship.words.map(word => request.poem.words[word].line)
    (some(first), some(last)) = (lines.min(), lines.max()) else panic("it has no words")
    spans.push(Span { index, first, last })
  }

  spans
}

pub fn pinned(request: Request) -> List<Span> {
  counted(request).filter(span => request.stances[span.index] == :pinned)
}

// For each line, how many of the spans a cut there goes through.
pub fn crossings(spans: [Span], line_count: Size) -> List<Int> {
  // How many more spans begin on each line than end on it.
  var changes = List.filled(line_count, 0)
  for span in spans {
    changes[span.first] += 1
    changes[span.last] -= 1
  }

  var counts = List<Int>(), open = 0
  for change in changes {
    counts.push(open)
    open += change
  }

  counts
}

// For each card, the relationships that the cut before it goes through.
pub fn cut_before(request: Request, cards: [Card]) -> List<List<Size>> {
  var found = List.filled(cards.size, List<Size>())
  for span in counted(request) {
    from = cards.partition_point(card => card.first <= span.first)
    to = cards.partition_point(card => card.first <= span.last)
    for at in from..to { found[at].push(span.index) }
  }

  found
}
