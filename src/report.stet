// All that the command says about a poem. Here, lines and columns count from 1.
import unicode
import ./blame { Blame, LongLine, tall_pins }
import ./cards { Card, has_words }
import ./choices { BadChoice }
import ./cutting { Wishes }
import ./fitting { Request }
import ./lists { runs }
import ./own_alignment { BadAlignment }
import ./own_cuts { BadCut }
import ./pages { Page }
import ./planning { Reason }
import ./poem { Poem, Unreadable }
import ./reading { Reading }
import ./relationship { Relationship }
import ./spacing { Changes }

pub fn unreadable(problem: Unreadable) -> Text {
  match problem {
    :not_utf8 => "the poem isn't plain text in UTF-8"
    :control_character(line, code) =>
      "line {line + 1} has a control character, U+{code.hex(4).upper_ascii()}"
  }
}

pub fn bad_choice(problem: BadChoice) -> Text {
  match problem {
    :unknown(name) => "the poem has no relationship named \"{name}\". `poemfit read` lists them"
    :both(name) => "\"{name}\" can't be both pinned and released"
  }
}

pub fn bad_alignment(written: Str, problem: BadAlignment) -> Text {
  reason = match problem {
    :malformed => "write it as LINES:COLUMN, as in 3,5-8:12"
    :no_such_line(line) => "the poem has no line {line}"
    :no_word(line) => "line {line} has no word in that column"
    :too_few_words => "it takes at least two lines with words"
  }

  "--align {written}: {reason}"
}

pub fn bad_cut(written: Str, problem: BadCut) -> Text {
  reason = match problem {
    :malformed => "give the poem's lines by number, as in 7,13"
    :no_such_line(line) => "the poem has no line {line}"
    :blank(line) => "line {line} is blank"
    :at_the_top(line) => "line {line} already begins the first card"
  }

  "--cut {written}: {reason}"
}

// The poem under a ruler, and then its relationships.
pub fn overview(poem: Poem, reading: Reading) -> Text {
  found = if reading.relationships.is_empty() {
    "No relationships were found.\n"
  } else {
    listing(poem, reading, List.filled_by(reading.relationships.size, index => Size(index)))
  }

  "{under_ruler(poem)}\n{found}"
}

// The poem as it was written, with its columns marked above it and its lines counted at the side.
fn under_ruler(poem: Poem) -> Text {
  digits = "{poem.line_count}".size
  var text = " ".repeat(digits + 2)
  for column in 1..=poem.width() {
    text.add(
      if column % 10 == 0 { "{column / 10 % 10}" } else if column % 5 == 0 { "+" } else { "." }
    )
  }

  text = "{text.trim_end()}\n"
  for index, line in poem.write(poem.columns()).split('\n').list().first_items(poem.line_count) {
    text.add("{"{index + 1}".pad_start(digits)}  {line}".trim_end() + "\n")
  }

  text
}

pub fn gave_way(request: Request, width: Int, indexes: [Size]) -> Text {
  "to fit in {width.with_noun("column")}, {indexes.size.with_noun("relationship")} gave way:\n"
    + listing(request.poem, request.reading, indexes)
    + "Nothing gives way at {fitting.width_for_everything(request)} columns."
}

pub fn spacing_changed(request: Request, width: Int, changes: Changes) -> Text {
  var rows = List<List<Text>>()
  for word in changes.pulled_apart {
    (left, right) = (request.poem.words[word - 1], request.poem.words[word])
    rows.push(["  line {right.line + 1}: \"{left.text}\" and \"{right.text}\" were pulled apart"])
  }

  for index in changes.uneven {
    lines = lines_of(request.poem, request.reading.relationships[index])
    rows.push(["  {lines}: the even steps of {request.reading.names[index]} came out uneven"])
  }

  // There's only one column, but a table makes the poem's words safe to print.
  "to fit in {width.with_noun("column")}, some spacing changed:\n"
    + unicode.format_table(rows, []).trim_end()
}

// `cut_before` has, for each card, the relationships that the cut before it goes through.
pub fn on_cards(reading: Reading, cards: [Card], cut_before: [List<Size>]) -> Text {
  var text = "the poem is on {cards.size} cards:"
  for at, card in cards {
    text.add("\n  card {at + 1}: {line_noun(card.height())} {line_range(card.first, card.last)}")
    if at > 0 and cards[at - 1].runs_into(card) { text.add("; begins inside a stanza") }
    if not cut_before[at].is_empty() {
      text.add("; cuts {cut_before[at].map(index => reading.names[index]).join(", ")}")
    }
  }

  text
}

pub fn refusal(request: Request, wishes: Wishes, reason: Reason) -> Text {
  proved require every line in wishes.own_cuts { has_words(request.poem, line) }

  match reason {
    :too_wide(page, narrowest) => too_wide(request, wishes, page, narrowest)
    :too_tall(height, shortest) => too_tall(request, wishes, height, shortest)
  }
}

fn too_wide(request: Request, wishes: Wishes, page: Page, narrowest: Int) -> Text {
  proved require every line in wishes.own_cuts { has_words(request.poem, line) }

  blame = Blame.of(request, wishes, page)
  var text = "the poem doesn't fit in {page.width.with_noun("column")}.\n"
  if page.number_width > page.width {
    text.add("The last card's number takes {page.number_width} columns.\n")
  }

  if not blame.long_lines.is_empty() {
    text.add("These lines are too wide, whatever is released:\n")
    for long_line in blame.long_lines { text.add("  {describe_long_line(long_line, blame)}\n") }
  }

  if not blame.pins.is_empty() {
    to_release = blame.to_release.map(pin => request.reading.names[pin]).join(",")
    text.add("These pins make it too wide:\n")
    text.add(listing(request.poem, request.reading, blame.pins))
    text.add("With {to_release} released, it fits in {blame.relieved_width} columns.\n")
  }

  text + "The narrowest width that works is {narrowest}."
}

fn too_tall(request: Request, wishes: Wishes, height: Int, shortest: Int) -> Text {
  var text = "the poem doesn't fit on cards of {height.with_noun("line")}.\n"
  if wishes.is_numbered {
    text.add("A card's number takes {wishes.reserved_lines()} lines.\n")
  }

  // Every card needs one line for the poem, so no pin is to blame for that one.
  pins = tall_pins(request, wishes.own_cuts, max(height - wishes.reserved_lines(), 1))
  if not pins.is_empty() {
    text.add("These pins make it too tall:\n")
    text.add(listing(request.poem, request.reading, pins))
  }

  text + "The shortest height that works is {shortest}."
}

fn describe_long_line(long_line: LongLine, blame: Blame) -> Text {
  words = "line {long_line.line + 1} needs {long_line.width.with_noun("column")} for its words"
  if long_line.indent == 0 { return words }

  // With nothing pinned, a line is indented by one column for each margin to its left.
  lines = line_list(blame.lines_by_indent[..long_line.indent].sorted())
  "{words}, and {long_line.indent} more to stay stepped in from {lines}"
}

// A table of the relationships that have these indexes.
fn listing(poem: Poem, reading: Reading, indexes: [Size]) -> Text {
  var rows = List<List<Text>>()
  for index in indexes {
    relationship = reading.relationships[index]
    lines = lines_of(poem, relationship)
    rows.push(["  {reading.names[index]}", lines, describe(poem, relationship)])
  }

  unicode.format_table(rows, [])
}

fn describe(poem: Poem, relationship: Relationship) -> Text {
  first = poem.words[relationship.words[0]]
  column = first.column + 1
  quoted = relationship.words.map(word => "\"{poem.words[word].text}\"")
  words = short_list(quoted, quoted.map(_ => 1))
  match relationship.kind {
    :own => "{words} were aligned by hand"
    :margin => "these lines begin in column {column}"
    :voices => "a parallel voice runs down column {column}: {words}"
    :align => "{words} begin in column {column}"
    :ends => "{words} end in column {first.end()}"
    :center => "these lines are centered on each other"
    :steps => {
      is_rightward = poem.words[relationship.words[1]].column > first.column
      "{words} step to the {if is_rightward { "right" } else { "left" }}"
    }
    :channel => "a white channel runs down before {words}"
  }
}

fn lines_of(poem: Poem, relationship: Relationship) -> Text {
  line_list(relationship.words.map(word => poem.words[word].line))
}

// As in "lines 1, 3 and 5-8". The lines have to be in order.
fn line_list(lines: [Size]) -> Text {
  stretches = runs(lines, (above, below) => below <= above + 1)
  ranges = stretches.map(stretch => line_range(stretch[0], stretch[stretch.size - 1]))
  "{line_noun(lines.size)} {short_list(ranges, stretches.map(stretch => stretch.size))}"
}

fn line_noun(count: Int) -> Str {
  if count == 1 { "line" } else { "lines" }
}

// As in "5-8", or "5" for one line.
fn line_range(first: Size, last: Size) -> Text {
  if first == last { "{first + 1}" } else { "{first + 1}-{last + 1}" }
}

// As in "a, b and c", or "a, b, c and 5 more". `counts` has how many things each item stands for.
fn short_list(items: [Text], counts: [Int]) -> Text {
  match items {
    [only] => only
    [_, _, _, _, _, ..] => "{items[..3].join(", ")} and {counts[3..].sum()} more"
    else => "{items[..items.size - 1].join(", ")} and {items[items.size - 1]}"
  }
}
