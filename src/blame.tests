import ./toolbox/requests { blame_for, request_for }

fn all_pinned(lines: [Str]) -> Request { request_for(lines.join("\n"), pin: "all") }

// The pins that are blamed, and those that are enough to release.
fn blamed(request: Request, width: Int) -> (Text, Text) {
  blame = blame_for(request, width)
  names = request.reading.names
  (blame.pins.map(pin => names[pin]).join(" "), blame.to_release.map(pin => names[pin]).join(" "))
}

test "a line is too long for its words, or for the lines that it has to stay right of" {
  blame = blame_for(all_pinned(["      ab   cd", "abcdefg", "", "  a", "  abcde"]), 6)
  expect blame.long_lines
    == [LongLine { line: 0, width: 5, indent: 2 }, LongLine { line: 1, width: 7, indent: 0 }]
  expect blame.lines_by_indent == [1, 3, 0]
  expect blame.relieved_width == 7
}

test "a pin that costs nothing isn't blamed" {
  request = all_pinned(["morning   a", "i         waited", "unbroken-line", "x  y", "z  w"])
  expect blamed(request, 13) == ("align-1", "align-1")
}

test "pins that are only too wide together are all blamed, and releasing one is enough" {
  request =
    all_pinned(["aaaa  b", "c     dddd  e", "ffffffff    gggg  h", "iiiiiiiiiiii      jjjj"])
  expect blamed(request, 18) == ("align-1 align-2 align-3", "align-3")
}

// The names of the pins that are too tall, in a poem of nine lines with only these pinned.
fn too_tall(aligned: [List<Size>], own_cuts: [Size], height: Int) -> Text {
  request = request_for("a\n".repeat(9), pin: "all", own: aligned)
  tall_pins(request, Set.of(own_cuts), height).map(pin => request.reading.names[pin]).join(" ")
}

test "pins that are only too tall together are all blamed, and their neighbors aren't" {
  expect too_tall([[0, 1], [2, 4], [4, 6], [7, 8]], [], 3) == "own-2 own-3"
}

test "a pin within a longer one is only blamed if it would still be too tall" {
  expect too_tall([[0, 8], [0, 8], [1, 2], [3, 5], [5, 7]], [], 4) == "own-1 own-2 own-4 own-5"
  expect too_tall([[0, 8], [0, 8], [1, 2], [3, 5], [5, 7]], [], 5) == "own-1 own-2"
}

test "a pin isn't blamed for lines that the poet has cut it from" {
  expect too_tall([[0, 2], [2, 6], [6, 8]], [2, 7], 3) == "own-2"
}
