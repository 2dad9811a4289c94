// The command line, the input and the output. No other module uses a port.
import cli
import io
import ./cards { are_in_order, has_words }
import ./choices
import ./cutting { Wishes }
import ./fitting { Request }
import ./numbering { numbers_fit }
import ./own_alignment
import ./own_cuts
import ./pages { Page }
import ./planning { Plan }
import ./poem { Poem }
import ./reading { Reading }
import ./report
import ./spacing { Changes }
import ./spans

// Fits a spatial poem to a narrower page, and keeps its shape.
type Command =
  | read(file: cli.File?)             // list the poem's relationships, by name
  | fit(file: cli.File?, FitOptions)  // print the poem, fitted to a width

data FitOptions {
  width: Width,         // how many columns the page has
  pin: List<Text>,      // never let these give way: a name (align-2), a kind (align) or all
  release: List<Text>,  // don't hold these
  align: List<Text>,    // pin the words in one column of some lines, as in 3,5-8:12
  height: Height?,      // cut the poem into cards of at most this many lines
  cut: List<Text>,      // begin new cards at these lines, as in 7,13
  number: Bool,         // if there are several cards, end each with its number, as in 2 of 3
}

type Width = Int where it >= 1, "has to be at least 1"
type Height = Int where it >= 1, "has to be at least 1"

Command is cli.Cli

FitOptions is cli.Cli {
  width as "-w --width COLUMNS",
  pin as "-p --pin NAMES",
  release as "-r --release NAMES",
  align as "-a --align LINES:COLUMN",
  height as "--height LINES",
  cut as "--cut LINES"
}

const no_fit: u8 = 1
const bad_request: u8 = 2
const output_lost: u8 = 3

// Ends the run with some messages for the poet.
type Stop { exit_code: u8, messages: List<Text> }

fn Stop.new(exit_code: u8, take message: Text) -> Stop { Stop { exit_code, messages: [message] } }

fn load(file: cli.File?) -> Poem {
  bytes = io.reader_or_stdin(file?.path()).read_all() catch e { fail Stop(bad_request, "{e}") }

  Poem.read(bytes) catch e { fail Stop(bad_request, report.unreadable(e)) }
}

fn print(text: Str) {
  claim if succeeds { io.printed() == text.bytes }

  io.with_stdout(add => add(text)) catch e {
    fail Stop(output_lost, "the output is incomplete: {e.text()}")
  }
}

// Messages go to standard error, so that they never end up on the card.
fn tell(message: Str) { io.print_error("poemfit: {message}") }

// Unlike `tell`, this fails if the message is lost. Any words of the poem in it must already be
// safe to print, as those in a report's table are.
fn warn(message: Str, subject: Str) {
  if Stderr.write("poemfit: {message}\n") is not :done {
    fail Stop(output_lost, "the list of {subject} is incomplete")
  }
}

// Whether all of a message has been written to standard error.
spec fn was_warned(message: Str) -> Bool {
  any Stderr.write(written) returned :done {
    written == "poemfit: ".bytes + message.bytes + "\n".bytes
  }
}

fn read(poem: Poem) { print(report.overview(poem, Reading.of(poem))) }

spec fn is_asked_for(request: Request, options: FitOptions) -> Bool {
  request.reading.is_of(request.poem)
    and choices.are_chosen(request.reading, options.pin, options.release, request.stances)
    and every written in options.align {
      any found in request.reading.relationships {
        found.kind == :own and own_alignment.are_pointed_out(request.poem, written, found.words)
      }
    }
}

fn request_for(take poem: Poem, options: FitOptions) -> Request {
  claim if succeeds { result.poem == old poem and is_asked_for(result, options) }

  var own = List<List<Size>>()
  for count, written in options.align {
    invariant own.size == count
    invariant every done in 0..count {
      own_alignment.are_pointed_out(poem, options.align[done], own[done])
    }

    words = own_alignment.words(poem, written) catch e {
      fail Stop(bad_request, report.bad_alignment(written, e))
    }

    own.push(words)
  }

  reading = Reading.of(poem, own)
  stances = choices.stances(reading, options.pin, options.release) catch e {
    fail Stop(bad_request, report.bad_choice(e))
  }

  Request { poem, reading, stances }
}

spec fn are_wished_for(wishes: Wishes, options: FitOptions) -> Bool {
  wishes.height == options.height and wishes.is_numbered == options.number and every line: Size {
    wishes.own_cuts.has(line) == any written in options.cut { own_cuts.is_named(written, line) }
  }
}

fn wishes_for(poem: Poem, options: FitOptions) -> Wishes {
  claim if succeeds { are_wished_for(result, options) }
  claim if succeeds {
    every line in result.own_cuts { has_words(poem, line) }
  }

  var cuts = Set<Size>()
  for count, written in options.cut {
    invariant every line: Size {
      cuts.has(line) == any done in options.cut[..count] { own_cuts.is_named(done, line) }
    }

    lines = own_cuts.lines(poem, written) catch e {
      fail Stop(bad_request, report.bad_cut(written, e))
    }

    cuts.extend(lines)
  }

  Wishes { height: options.height, own_cuts: cuts, is_numbered: options.number }
}

fn fit(take poem: Poem, options: FitOptions) {
  // The poem that's fitted is the poet's, with the poet's choices and width.
  claim before fitting.fit(asked, width) {
    asked.poem == old poem and is_asked_for(asked, options) and width == options.width
  }

  // It's cut as the poet asked, too. Other cuts are only tried to work out a refusal.
  claim before cutting.cut(asked, wishes) {
    cutting.cut called
      or (asked.poem == old poem
        and is_asked_for(asked, options)
        and are_wished_for(wishes, options))
  }

  claim before print(_) { cutting.cut.calls.size == 1 }

  // A page is asked for just the room that its cards' numbers take, so none runs off its edge.
  claim before Page.fit(page, _) {
    any cutting.cut(_, wishes) returned cut {
      are_wished_for(wishes, options) and page.measures_numbers_of(cut, options.number)
    }
  }

  claim before print(_) {
    after cutting.cut(_, _) returned :cut(chosen) {
      not options.number or numbers_fit(chosen.size, options.width)
    }
  }

  // A refused poem isn't printed, even in part.
  claim before print(_) { last fitting.fit returned :fitted(_, _) }
  claim before print(_) { last cutting.cut returned :whole | :cut(_) }
  claim never uses Stdout except [print]

  // What's printed is its words at the fitted columns, on any cards that were chosen, with any
  // numbers that were asked for.
  claim if succeeds {
    any fitting.fit(asked, _) returned :fitted(columns, _) {
      any cutting.cut(_, _) returned cut {
        io.printed() == cut.text(asked.poem, columns, options.number, options.width)
      }
    }
  }

  // If anything gave way, the poet is told.
  claim if succeeds {
    any fitting.fit(_, _) returned :fitted(_, gave_way) {
      gave_way.size == 0 or any report.gave_way(_, _, named) returned message {
        named == gave_way and was_warned(message)
      }
    }
  }

  // Either no spacing changed on that page, or the poet is told of all that did.
  claim if succeeds {
    any fitting.fit(asked, _) returned :fitted(columns, gave_way) {
      Changes { pulled_apart: [], uneven: [] }.are_of(asked, columns, gave_way)
        or any report.spacing_changed(_, _, changes) returned message {
          changes.are_of(asked, columns, gave_way) and was_warned(message)
        }
    }
  }

  // Nothing is said to have changed that didn't, and the message is never empty.
  claim before report.spacing_changed(described, _, changes) {
    last fitting.fit(asked, _) returned :fitted(columns, gave_way)
      and identical(described, asked)
      and changes.are_of(asked, columns, gave_way)
      and changes.pulled_apart.size + changes.uneven.size > 0
  }

  // If there's more than one card, the poet is told of each, and of all that's cut before it.
  claim if succeeds {
    after cutting.cut(asked, _) returned :cut(chosen) {
      chosen.size <= 1 or any report.on_cards(reading, listed, named) returned message {
        identical(reading, asked.reading)
          and listed == chosen
          and spans.are_cut_before(asked, chosen, named)
          and was_warned(message)
      }
    }
  }

  request = request_for(poem, options)
  wishes = wishes_for(request.poem, options)
  plan = Plan.of(request, wishes, options.width) catch refusal {
    messages = refusal.reasons.map(reason => report.refusal(request, wishes, reason))
    fail Stop { exit_code: no_fit, messages }
  }

  print(plan.text(request.poem, options.number, options.width))
  warn_of_changes(request, plan, options.width)
}

// Tells the poet what gave way, what spacing changed, and where the poem was cut.
fn warn_of_changes(request: Request, plan: Plan, width: Int) {
  proved require if plan.cards is some(chosen) { are_in_order(chosen) }

  if not plan.gave_way.is_empty() {
    warn(report.gave_way(request, width, plan.gave_way), "what gave way")
  }

  changes = Changes.of(request, plan.columns, plan.gave_way)
  if not changes.is_empty() {
    warn(report.spacing_changed(request, width, changes), "changed spacing")
  }

  if plan.cards is some(chosen) and chosen.size > 1 {
    warn(report.on_cards(request.reading, chosen, spans.cut_before(request, chosen)), "cards")
  }
}

fn run(command: Command) {
  match command {
    :read(file) => read(load(file))
    :fit(file, options) => fit(load(file), options)
  }
}

fn main() -> u8 {
  command = cli.read<Command>("poemfit") catch e { return cli.report(e) }
  run(command) catch stop {
    for message in stop.messages { tell(message) }
    return stop.exit_code
  }

  0
}
