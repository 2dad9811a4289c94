// Makes the requests that the tests fit and cut, and the options that ask the command for them.
import random
import ../blame { Blame }
import ../choices
import ../cutting { Wishes }
import ../fitting { Request, Stance }
import ../pages { Page }
import ../poem { Poem }
import ../reading { Reading }
import ./measuring { Spot, spots }

// `pin` and `release` are written as they are for the command, so a name that the poem doesn't have
// fails the test. Each item of `own` has the words of an --align.
pub fn request_for(text: Str, pin: Str = "", release: Str = "", own: [List<Size>] = []) -> Request {
  poem = Poem.read(text)
  reading = Reading.of(poem, own)
  Request { poem, reading, stances: choices.stances(reading, as_option(pin), as_option(release)) }
}

fn as_option(names: Str) -> List<Text> {
  if names.is_empty() { [] } else { [names] }
}

test "align-10 doesn't name align-1 too" {
  request = request_for("a  ".repeat(11).trim() + "\n" + "b  ".repeat(11), pin: "align-10")
  expect request.with_stance(:pinned).map(index => request.reading.names[index]) == ["align-10"]
}

pub fn random_request(text: Str, edit rng: random.Rng) -> Request {
  var request = request_for(text)
  for edit stance in request.stances { stance = Stance.all[rng.below(3)] }
  request
}

// Picks a column, and some of the lines on which a word covers it. Returns that as an --align, with
// the words that it means, or none if that leaves too few.
pub fn random_align(page: [Spot], edit rng: random.Rng) -> (Text, List<Size>)? {
  seen = try rng.choice(page)
  column = seen.start + rng.below(max(seen.end - seen.start, 1))
  var words = List<Size>()
  for word, spot in page {
    if spot.start <= column < spot.end and rng.below(4) > 0 { words.push(word) }
  }

  if words.size < 2 { return none }
  lines = words.reversed().map(word => "{page[word].line + 1}")
  ("{lines.join(",")}:{column + 1}", words)
}

// Some --aligns, pins and releases, and the options that ask for them.
pub fn random_choices(text: Str, edit rng: random.Rng) -> (Request, Text) {
  var own = List<List<Size>>(), options = ""
  for _ in 0..rng.below(3) {
    (written, words) = random_align(spots(text), edit rng) else continue
    own.push(words)
    options.add(" --align {written}")
  }

  var request = request_for(text, own: own)
  pin_odds = rng.below(3)
  for index, found in request.reading.relationships {
    unpinned: Stance = if rng.below(5) == 0 or found.kind == :own { :released } else { :held }
    request.stances[index] = if rng.below(4) < pin_odds { :pinned } else { unpinned }
  }

  (request, options + options_for(request))
}

// The --pin and --release options that ask for a request's stances.
pub fn options_for(request: Request) -> Text {
  pins = request.with_stance(:pinned).map(index => " --pin {request.reading.names[index]}")
  releases = request.with_stance(:released).map(index => " -r {request.reading.names[index]}")
  (pins + releases).join("")
}

// What makes a poem too wide, if it isn't cut into cards.
pub fn blame_for(request: Request, width: Int) -> Blame {
  wishes = Wishes { height: none, own_cuts: Set(), is_numbered: false }
  Blame.of(request, wishes, Page { width, number_width: 0 })
}
