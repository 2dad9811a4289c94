test line_list {
  [4]                => "line 5"
  [0, 1]             => "lines 1-2"
  [0, 2, 4, 5, 6]    => "lines 1, 3 and 5-7"
  [0, 2, 4, 6]       => "lines 1, 3, 5 and 7"
  [0, 2, 4, 6, 8, 9] => "lines 1, 3, 5 and 3 more"
}

fn overview_of(text: Str) -> Text {
  poem = Poem.read(text)
  overview(poem, Reading.of(poem))
}

test "the overview numbers the lines and columns, and lists the relationships" {
  expect overview_of("rain     falls\n\nnight    too\n") == """
       ....+....1....
    1  rain     falls
    2
    3  night    too

      margin-1  lines 1 and 3  these lines begin in column 1
      align-1   lines 1 and 3  "falls" and "too" begin in column 10

    """
  expect overview_of("") == "\n\nNo relationships were found.\n"
}
