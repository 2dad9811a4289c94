fn squeezed(text: Str, pinned: List<Link> = []) -> (Text, Int) {
  poem = Poem.read(text)
  layout = narrowest(poem, Pins { links: pinned, mark_count: poem.words.size })
  (poem.write(layout.columns), layout.width)
}

test "words close up, and keep one space between them" {
  expect squeezed("   rain     on   glass\n") == ("rain on glass\n", 13)
  expect squeezed("\n") == ("\n", 0)
}

test "a line stays right of every line that began left of it, however far away" {
  expect squeezed("         c\na\n\n    b\n    long\n") == ("  c\na\n\n b\n long\n", 5)
}

test "a pin pulls its word, and the lines that began further right, along" {
  expect squeezed("one    two\n       too\n         c\n", links.locked(1, 2, 0))
    == ("one two\n    too\n     c\n", 7)
}
