// Tries the reading on random poems, for what a chance word or gap mustn't change. The other random
// tests start from the relationships that were listed, so they can't tell that one is missing.
import random
import ./poem { Poem }
import ./reading { Reading }
import ./relationship { Kind }
import ./rules { spots }

// The words of each relationship of one kind.
fn listed(kind: Kind, text: Str) -> List<List<Size>> {
  Reading.of(Poem.read(text)).relationships
    .filter(found => found.kind == kind)
    .map(found => found.words)
}

// The lines of each center, counting from `top`.
fn centers(lines: [Text], top: Int) -> List<List<Int>> {
  text = lines.join("\n")
  page = spots(text)
  listed(:center, text).map(words => words.map(word => top + page[word].line))
}

// Most lines are within a column of the middle of the page.
fn random_centered_lines(edit rng: random.Rng) -> List<Text> {
  List.filled_by(3 + rng.below(7), _ => {
    phrase = ["", "a", "ab", "abc", "long", "a long", "ab long", "a  b"][rng.below(8)]
    " ".repeat((20 + rng.below(4) - phrase.size) / 2 + rng.below(8) / 7) + phrase
  })
}

test "lines that are centered by themselves are in one center, whatever is around" (seed: u32) {
  var rng = random.new(seed)
  for _ in 0..10 {
    lines = random_centered_lines(edit rng)
    trace(lines.join("\n"))
    found = centers(lines, 0)
    var centered = Set<Int>()
    for end in 3..=lines.size {
      for top in 0..=end - 3 {
        for alone in centers(lines[top..end], top) {
          expect found.count(center => alone.all(line => center.has(line))) == 1
          if are_centered(alone.map(line => lines[line])) { centered.extend(alone) }
        }
      }
    }

    // No line is listed twice, or without some others that it's centered on.
    expect found.join([]) == centered.keys().sorted()
  }
}

// Whether each line's middle is within half a column of the first's.
fn are_centered(lines: [Text]) -> Bool {
  twice_middles = lines.map(line => 2 * line.size - line.trim().size)
  twice_middles.all(middle => (middle - twice_middles[0]).abs() <= 1)
}
