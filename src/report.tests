test line_list {
  [4]                => "line 5"
  [0, 1]             => "lines 1-2"
  [0, 2, 4, 5, 6]    => "lines 1, 3 and 5-7"
  [0, 2, 4, 6]       => "lines 1, 3, 5 and 7"
  [0, 2, 4, 6, 8, 9] => "lines 1, 3, 5 and 3 more"
}

// The lines that a list names, and how many more it says there are.
fn read_line_list(text: Str) -> (List<Int>, Int) {
  (_, some(items)) = text.cut(' ') else panic("there's no list")
  var named = List<Int>(), more = 0
  for item in items.replace(" and ", ", ").split_text(", ") {
    (first, last) = item.trim_suffix(" more").cut('-')
    (some(from), some(to)) = (first.to_int(), (last else first).to_int()) else panic("not a number")
    if item.ends_with(" more") {
      more = from
    } else {
      for line in from..=to { named.push(line) }
    }
  }

  (named, more)
}

test "a list names its first lines, and counts all the rest" (is_listed: [Bool; 20]) {
  lines = List.filled_by(20, line => Size(line)).filter(line => is_listed[line])
  if lines.is_empty() { return }

  (named, more) = read_line_list(line_list(lines))
  expect named == lines.first_items(named.size).map(line => Int(line) + 1)
  expect named.size + more == lines.size
}

fn overview_of(text: Str) -> Text {
  poem = Poem.read(text)
  overview(poem, Reading.of(poem))
}

test "the overview numbers the lines and columns, and lists the relationships" {
  expect overview_of("rain     falls\n\nnight    too\n") == """
       ....+....1....
    1  rain     falls
    2
    3  night    too

      margin-1  lines 1 and 3  these lines begin in column 1
      align-1   lines 1 and 3  "falls" and "too" begin in column 10

    """
  expect overview_of("") == "\n\nNo relationships were found.\n"
}
