// A relationship's span runs from its first line to its last. A cut that falls between those goes
// through it.
import ./cards { Card, are_in_order }
import ./fitting { Request }
import ./meaning

// `index` is the relationship's.
pub data Span { index: Size, first: Size, last: Size } where first <= last

// The spans of the relationships that count, in the reading's order.
pub fn counted(request: Request) -> List<Span> {
  claim are_spans_of(request, result, request.stances.size)

  var spans = List<Span>()
  for index, relationship in request.reading.relationships {
    invariant are_spans_of(request, spans, index)

    if relationship.kind == :margin or request.stances[index] == :released { continue }

    lines = relationship.words.map(word => request.poem.words[word].line)
    (some(first), some(last)) = (lines.min(), lines.max()) else panic("it has no words")
    spans.push(Span { index, first, last })
  }

  spans
}

pub fn pinned(request: Request) -> List<Span> {
  claim every line: Int { splits_a_pin(request, line) == ties(result, line) }

  counted(request).filter(span => request.stances[span.index] == :pinned)
}

// For each line, how many of the spans a cut there goes through.
pub fn crossings(spans: [Span], line_count: Size) -> List<Int> {
  claim result.size == line_count and every line in 0..line_count {
    result[line] == spans.count(span => span.first < line <= span.last)
  }

  // How many more spans begin on each line than end on it.
  var changes = List.filled(line_count, 0)
  for done, span in spans {
    invariant every line in 0..line_count {
      changes[line]
        == spans[..done].count(other => other.first == line)
          - spans[..done].count(other => other.last == line)
    }

    changes[span.first] += 1
    changes[span.last] -= 1
  }

  var counts = List<Int>(), open = 0
  for line, change in changes {
    invariant open == spans.count(span => span.first < line <= span.last)

    counts.push(open)
    open += change
  }

  counts
}

// For each card, the relationships that the cut before it goes through.
pub fn cut_before(request: Request, cards: [Card]) -> List<List<Size>> {
  proved require are_in_order(cards)

  claim are_cut_before(request, cards, result)

  var found = List.filled(cards.size, List<Size>())
  spans = counted(request)
  for done, span in spans {
    invariant every at in 0..cards.size {
      every index: Size {
        found[at].has(index) == any other in spans[..done] {
          other.index == index and other.first < cards[at].first <= other.last
        }
      }
    }

    from = cards.partition_point(card => card.first <= span.first)
    to = cards.partition_point(card => card.first <= span.last)
    for at in from..to { found[at].push(span.index) }
  }

  found
}

// Whether a cut at `line` goes through the relationship at `index`, and that one counts.
pub spec fn goes_through(request: Request, index: Int, line: Int) -> Bool {
  relationship = request.reading.relationships.get(index) else return false
  relationship.kind != :margin
    and request.stances[index] is :pinned | :held
    and (any word in relationship.words { 0 <= meaning.line(request.poem, word) < line })
    and any word in relationship.words { meaning.line(request.poem, word) >= line }
}

pub spec fn ties(spans: [Span], line: Int) -> Bool {
  any span in spans { span.first < line <= span.last }
}

pub spec fn splits_a_pin(request: Request, line: Int) -> Bool {
  any index in 0..request.stances.size {
    request.stances[index] == :pinned and goes_through(request, index, line)
  }
}

// Whether each card has just the relationships that the cut before it goes through.
pub spec fn are_cut_before(request: Request, cards: [Card], found: [List<Size>]) -> Bool {
  found.size == cards.size and every at in 0..cards.size {
    every index: Size {
      found[at].has(index) == goes_through(request, index, cards[at].first)
    }
  }
}

// Whether these stand for all that count among the first `count` relationships.
spec fn are_spans_of(request: Request, spans: [Span], count: Int) -> Bool {
  (every span in spans { span.index < count and is_span_of(request, span) })
    and every index in 0..count {
      (any span in spans { span.index == index })
        or every line: Int { not goes_through(request, index, line) }
    }
}

spec fn is_span_of(request: Request, span: Span) -> Bool {
  every line: Int {
    goes_through(request, span.index, line) == (span.first < line <= span.last)
  }
}
