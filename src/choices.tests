import ./poem { Poem }

// The stances for margin-1, align-1 and align-2.
fn chosen(pin: List<Text>, release: List<Text>) -> List<Stance> {
  stances(Reading.of(Poem.read("a  b  c\nd  e  f\n")), pin, release)
}

test chosen {
  [], []                        => [:held, :held, :held]
  ["align-2"], ["margin-1"]     => [:released, :held, :pinned]
  ["margin-1, align-2"], []     => [:pinned, :held, :pinned]
  ["align-1", "margin"], []     => [:pinned, :pinned, :held]
  ["all"], ["align-1"]          => [:pinned, :released, :pinned]
  ["all", "align-2"], ["align"] => [:pinned, :released, :pinned]
}

test "a name that isn't in the poem is refused, so that a slip can't lose a pin" {
  expect chosen(["align-3"], []) fails :unknown("align-3")
  expect chosen([], [""]) fails :unknown("")
}

test "a name can't be both pinned and released" {
  expect chosen(["align"], ["align"]) fails :both("align")
}

test "the poet's own alignment is pinned, unless it's released by name" {
  reading = Reading.of(Poem.read("a\nb\n"), [[0, 1]])
  expect reading.names == ["own-1", "margin-1"]
  expect stances(reading, [], ["all"]) == [:pinned, :released]
  expect stances(reading, [], ["own-1"]) == [:released, :held]
}
