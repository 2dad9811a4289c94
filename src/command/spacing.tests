// Keeping stairs even, and telling the poet of uneven steps and of words that were pulled apart.
import random
import server/scenarios { CommandResult, run_command }
import ../fitting { Request }
import ../main { row_named, with_tool }
import ../toolbox/measuring { Spot, spots, width_of }
import ../toolbox/random_poems { random_hanging_words, random_stairs }
import ../toolbox/requests { options_for, random_request }
import ../toolbox/sample_poems { three_stairs }

// The second stair has to begin between the first two lines of the first.
const two_stairs = """
  the night nurse
        walks the ward
              and hums an old tune

    hush
     hush
      hush

  """

test "even steps that come out uneven are named, unless they're released" with scenarios {
  stdout = "the night nurse\n    walks the ward\n      and hums an old tune\n"
    + "\n hush\n  hush\n   hush\n"
  stderr = """
    poemfit: to fit in 26 columns, some spacing changed:
      lines 1-3: the even steps of steps-1 came out uneven

    """
  with_tool(() => {
    expect run_command("fit --width 26 --pin steps-1", input: two_stairs)
      == CommandResult { stdout, stderr }
    expect run_command("fit --width 26 --release steps-1", input: two_stairs)
      == CommandResult { stdout }
  })
}

// The second stair is the first, moved one step to the right.
fn like_stairs(step: Int) -> Text {
  indent = " ".repeat(step)
  """
    the night nurse
    {indent}walks the ward
    {indent.repeat(2)}and hums

    {indent}the lamp is low
    {indent.repeat(2)}the blind is drawn
    {indent.repeat(3)}and I am still awake

    """
}

test "like stairs that share margins take a size of step that fits them both" with scenarios {
  (width, step) = each((40, 6), (28, 2))
  with_tool(() => {
    expect run_command("fit --width {width}", input: like_stairs(10))
      == CommandResult { stdout: like_stairs(step) }
  })
}

test "a stair keeps its size of step, though a smaller one would leave an unlike stair even"
    with scenarios {
  input = """
    the day is long
              and so is night
                        here


              I hear a trolley
                   go down the hall
                        and stop
                             and I am still awake

    """
  stdout = """
    the day is long
          and so is night
                here


          I hear a trolley
             go down the hall
                and stop
                  and I am still awake

    """
  stderr = """
    poemfit: to fit in 34 columns, some spacing changed:
      lines 6-9: the even steps of steps-2 came out uneven

    """
  with_tool(() => {
    expect run_command("fit --width 34 --release align", input) == CommandResult { stdout, stderr }
    expect run_command("fit --width 30 --release align", input).stderr == ""
  })
}

test "uneven steps come after what gave way, and none is named in both" with scenarios {
  stdout = """
    The nurse comes in
                     with the morning light
                                 and a paper cup.
    I had been dreaming
                     of my father's boat
                                 and its red sail.
    Drink, she says,
                     and I do,
                                 the whole grey sea.

    """
  stderr = """
    poemfit: to fit in 48 columns, 1 relationship gave way:
      steps-2  lines 4-6  "I", "of" and "and" step to the right
    Nothing gives way at 59 columns.
    poemfit: to fit in 48 columns, some spacing changed:
      lines 1-3: the even steps of steps-1 came out uneven
      lines 7-9: the even steps of steps-3 came out uneven

    """
  with_tool(() => {
    expect run_command("fit --width 48", input: three_stairs) == CommandResult { stdout, stderr }
  })
}

const window = """
                my window
  the long grey    window
                 and all the rain behind it

  """

test "words that are pulled apart are named" with scenarios {
  stdout = " my            window\nthe long grey  window\n  and all the rain behind it\n"
  stderr = """
    poemfit: to fit in 28 columns, some spacing changed:
      line 1: "my" and "window" were pulled apart

    """
  with_tool(() => {
    expect run_command("fit --width 28 --pin align", input: window)
      == CommandResult { stdout, stderr }
  })
}

test "a word can't turn the message about it back to front" with scenarios {
  with_tool(() => {
    run = run_command("fit --width 28 --pin align", input: window.replace("my", "m\u{202e}y"))
    expect run.stdout.starts_with(" m\u{202e}y  ")
    expect run.stderr.ends_with("  line 1: \"m\u{fffd}y\" and \"window\" were pulled apart\n")
  })
}

const window_and_stair: [u8] = embed "../../examples/window.txt"

test "the README's poem has both changes of spacing" with scenarios {
  stdout = """
       my          window
    the long grey  window
        and all the rain behind it


    the nurse
      walks by
         and hums

    """
  stderr = """
    poemfit: to fit in 30 columns, some spacing changed:
      line 1: "my" and "window" were pulled apart
      lines 6-8: the even steps of steps-1 came out uneven

    """
  with_tool(() => {
    expect run_command("fit --width 30 --pin align", input: window_and_stair)
      == CommandResult { stdout, stderr }
  })
}

// Whether a line that stood midway between the one above and the one below no longer does.
fn is_lopsided(first_words: [Size], was: [Spot], now: [Spot]) -> Bool {
  for at in 2..first_words.size {
    (a, b, c) = (first_words[at - 2], first_words[at - 1], first_words[at])
    was_midway = was[a].start + was[c].start == 2 * was[b].start
    if was_midway and now[a].start + now[c].start != 2 * now[b].start { return true }
  }

  false
}

// Fits a poem to every width. What the poet should be told is worked out from the page that was
// printed. Returns all the changes that there were to tell of.
fn check_spacing_is_told(input: Str, request: Request) -> Text {
  trace(input)
  overview = run_command("read", input).stdout
  var all_changes = ""
  for width in 1..=width_of(input) {
    run = run_command("fit -w {width}{options_for(request)}", input)
    if run.exit_code == 1 { continue }

    heading = "poemfit: to fit in {width} columns, some spacing changed:\n"
    (gave_way, told) = run.stderr.cut_text(heading)
    (was, now) = (spots(input), spots(run.stdout))
    var changes = ""
    for at in 1..was.size {
      (left, right) = (was[at - 1], was[at])
      if not right.is_first
          and right.start - left.end == 1
          and now[at].start - now[at - 1].end > 1 {
        pair = "\"{left.word}\" and \"{right.word}\""
        changes.add("  line {right.line + 1}: {pair} were pulled apart\n")
      }
    }

    for index, relationship in request.reading.relationships {
      name = request.reading.names[index]
      if relationship.kind == :steps
          and request.stances[index] != :released
          and row_named(name, gave_way) is none
          and is_lopsided(relationship.words, was, now) {
        row = row_named(name, overview) else panic("read doesn't list {name}")
        changes.add("  {row[1]}: the even steps of {name} came out uneven\n")
      }
    }

    expect run.exit_code == 0
    expect if changes.is_empty() { told is none } else { told == changes }
    all_changes.add(changes)
  }

  all_changes
}

test "the poet is told of just the even steps that came out uneven" (seed: u32) with scenarios {
  var rng = random.new(seed)
  with_tool(() => {
    // Not every poem has any, so go on until one has.
    loop {
      text = random_stairs(edit rng)
      if check_spacing_is_told(text, random_request(text, edit rng)).contains("uneven") { break }
    }
  })
}

test "the poet is told of just the words that were pulled apart" (seed: u32) with scenarios {
  var rng = random.new(seed)
  with_tool(() => {
    loop {
      text = (if rng.below(2) == 0 { random_stairs(edit rng) } else { "" })
        + random_hanging_words(edit rng)
      if check_spacing_is_told(text, random_request(text, edit rng)).contains("pulled") { break }
    }
  })
}
