// Tries like stairs on random poems, against every page that they could be drawn on with one size
// of step.
import random
import ./fitting { Request, Stance }
import ./toolbox/measuring { spots, width_of }
import ./toolbox/requests { random_request }

// Each line begins `offset` columns after its level, which is counted in steps.
data Stair { levels: List<Int>, lengths: List<Int>, offset: Int, is_like: Bool }

fn random_stair(low: Int, stride: Int, offset: Int, edit rng: random.Rng) -> Stair {
  var levels = List.filled_by(3 + rng.below(2), at => low + at * stride)
  if rng.below(3) == 0 { levels.reverse() }
  lengths = levels.map(_ => 1 + rng.below(16))
  Stair { levels, lengths, offset, is_like: stride == 1 and offset == 0 }
}

// Each like stair begins on a margin of another. There may be one that isn't like them, too.
fn random_like_stairs(edit rng: random.Rng) -> List<Stair> {
  var stairs: List<Stair> = [random_stair(0, 1, 0, edit rng)]
  for _ in 0..1 + rng.below(3) {
    levels = stairs[rng.below(stairs.size)].levels
    stairs.push(random_stair(levels[rng.below(levels.size)], 1, 0, edit rng))
  }

  (stride, offset) = [(2, 0), (1, 1), (2, 1)][rng.below(3)]
  if rng.below(2) == 0 {
    stairs.push(random_stair(rng.below(2), stride, offset, edit rng))
  }

  rng.shuffle(edit stairs)
  stairs
}

fn drawn(stairs: [Stair], step: Int) -> Text {
  var text = ""
  for stair in stairs {
    for at, level in stair.levels {
      text.add(" ".repeat(level * step + stair.offset) + "a".repeat(stair.lengths[at]) + "\n")
    }

    text.add("\n\n")
  }

  text
}

fn holds_everything(request: Request, page: Str) -> Bool {
  now = spots(page)
  request.links_of(request.with_stance(:pinned) + request.with_stance(:held))
    .all(link => now[link.from].start + link.distance <= now[link.to].start)
}

test "like stairs stay even on any page that one size of step fits" (seed: u32) {
  var rng = random.new(seed)
  (stairs, step) = (random_like_stairs(edit rng), 3 + rng.below(8))
  text = drawn(stairs, step)
  trace(text)
  var request = random_request(text, edit rng)
  for index, relationship in request.reading.relationships {
    if relationship.kind == :steps {
      request.stances[index] = [Stance.held, :pinned][rng.below(2)]
    }
  }

  narrowest = List
      .filled_by(step - 1, at => drawn(stairs, at + 2))
      .filter(page => holds_everything(request, page))
      .map(page => width_of(page))
      .min()
    else panic("the poem as it was written holds everything")
  for width in narrowest..=width_of(text) {
    :fitted(columns, _) = fitting.fit(request, width) else panic("it fits in {width} columns")
    var first = 0
    for stair in stairs {
      sizes =
        List.filled_by(stair.levels.size - 1, at => columns[first + at + 1] - columns[first + at])
      if stair.is_like {
        expect sizes.all(size => size == sizes[0] and size.abs() <= step)
      }

      first += stair.levels.size
    }
  }
}
