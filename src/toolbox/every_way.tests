// A slow model of cutting, which tries every way. It follows README.md's words, and shares no code
// with the program's. Here, lines count from 1.
import ../fitting { Request }

// A relationship that counts, with its first line and its last.
pub data Tie { name: Text, first: Int, last: Int, is_pinned: Bool }

// `page` has the lines of the fitted poem, and `ties` are in the order that they're to be named.
pub data Job { page: List<Text>, ties: List<Tie>, own_cuts: List<Int> }

// The first line and the last of each card.
pub data Way { cards: List<(Int, Int)> }

pub fn ties_of(request: Request) -> List<Tie> {
  var ties = List<Tie>()
  for index, relationship in request.reading.relationships {
    (name, stance) = (request.reading.names[index], request.stances[index])
    if name.starts_with("margin") or stance == :released { continue }

    lines = relationship.words.map(word => request.poem.words[word].line + 1)
    is_pinned = stance == :pinned
    ties.push(Tie { name, first: lines[0], last: lines[lines.size - 1], is_pinned })
  }

  ties
}

pub fn lines_of_words(page: [Text]) -> List<Int> {
  List.filled_by(page.size, at => at + 1).filter(line => not page[line - 1].is_empty())
}

fn Job.cut_at(self, line: Int) -> List<Tie> { @ties.filter(tie => tie.first < line <= tie.last) }

fn Job.is_inside_stanza(self, line: Int) -> Bool { line > 1 and not @page[line - 2].is_empty() }

// All the ways that make the poet's cuts, and cut no pin elsewhere.
pub fn Job.ways(self) -> List<Way> {
  var ways: List<Way> = [Way { cards: [] }]
  for count, line in lines_of_words(@page) {
    is_own = @own_cuts.has(line)
    var longer = List<Way>()
    for way in ways {
      if is_own or not @cut_at(line).any(tie => tie.is_pinned) {
        longer.push(Way { cards: way.cards + [(line, line)] })
      }

      if count > 0 and not is_own {
        var same = copy way
        same.cards[way.cards.size - 1].1 = line
        longer.push(same)
      }
    }

    ways = longer
  }

  ways
}

fn Way.heights(self) -> List<Int> { @cards.map(((first, last)) => last - first + 1) }

pub fn Way.tallest(self) -> Int { @heights().max() else 0 }

// The way with the least rank is the best.
pub fn Job.rank(self, way: Way) -> List<Int> {
  cuts = way.cards.last_items(max(way.cards.size - 1, 0)).map(card => card.0)
  inside = cuts.filter(line => @is_inside_stanza(line))
  between = cuts.filter(line => not @is_inside_stanza(line))
  var rank: List<Int> = [
    inside.sum(line => @cut_at(line).size),
    inside.size,
    between.sum(line => @cut_at(line).size),
    way.cards.size,
    way.heights().sum(height => height * height),
  ]
  rank + way.heights().map(height => -height)
}

pub fn Job.printed(self, way: Way) -> Text {
  way.cards.map(((first, last)) => @page[first - 1..last].join("\n") + "\n").join("\u{c}")
}

// With --number, each of several cards ends with an empty line and then its number, flush right.
pub fn Job.numbered(self, way: Way, width: Int) -> Text {
  if way.cards.size < 2 { return @printed(way) }

  var faces = List<Text>()
  for at, (first, last) in way.cards {
    number = "{at + 1} of {way.cards.size}"
    foot: List<Text> = ["", " ".repeat(width - number.size) + number]
    faces.push((@page[first - 1..last] + foot).join("\n") + "\n")
  }

  faces.join("\u{c}")
}

pub fn Job.told(self, way: Way) -> Text {
  if way.cards.size < 2 { return "" }

  var text = "poemfit: the poem is on {way.cards.size} cards:\n"
  for at, (first, last) in way.cards {
    var parts: List<Text> = [if first == last { "line {first}" } else { "lines {first}-{last}" }]
    if @is_inside_stanza(first) { parts.push("begins inside a stanza") }
    names = @cut_at(first).map(tie => tie.name)
    if not names.is_empty() { parts.push("cuts {names.join(", ")}") }
    text.add("  card {at + 1}: {parts.join("; ")}\n")
  }

  text
}
