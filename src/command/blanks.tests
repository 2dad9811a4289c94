// The Braille blank and the Hangul fillers, which count as white space.
import random
import server/scenarios { CommandResult, run_command }
import ../main { with_tool }
import ../toolbox/measuring { width_of }
import ../toolbox/random_poems { random_poem, random_unusual_poem, with_blanks }
import ../toolbox/requests { options_for, random_request }

test "a poem that's indented with Braille blanks fits as it would with spaces" with scenarios {
  blank = "\u{2800}"
  input = "the trolley\n{blank.repeat(12)}comes softly\n{blank.repeat(25)}down the hall\n"
  stdout = "the trolley\n        comes softly\n                 down the hall\n"
  gave_way = """
    poemfit: to fit in 30 columns, 1 relationship gave way:
      steps-1  lines 1-3  "the", "comes" and "down" step to the right
    Nothing gives way at 38 columns.

    """
  refusal = """
    poemfit: the poem doesn't fit in 14 columns.
    These lines are too wide, whatever is released:
      line 3 needs 13 columns for its words, and 2 more to stay stepped in from lines 1-2
    The narrowest width that works is 15.

    """
  with_tool(() => {
    expect run_command("fit --width 30", input) == CommandResult { stdout, stderr: gave_way }
    expect run_command("fit --width 14", input) == CommandResult { exit_code: 1, stderr: refusal }
  })
}

test "blank characters separate words, and are written as plain spaces" with scenarios {
  input = "rain\n\u{3164}\u{3164}\u{3164}falls\u{2800}\u{2800}\n\u{2800}\n"
    + "\u{ffa0}\u{ffa0}\u{ffa0}\u{ffa0}on\u{2800}the\u{3164}roof\n"
  with_tool(() => {
    expect run_command("fit --width 16", input)
      == CommandResult { stdout: "rain\n      falls\n\n    on the  roof\n" }
  })
}

test "blank characters get the same answers as plain spaces" (seed: u32) with scenarios {
  var rng = random.new(seed)
  plain = random_poem(edit rng) + random_unusual_poem(edit rng)
  blank = with_blanks(plain, edit rng)
  options = options_for(random_request(plain, edit rng))
  trace(blank)
  with_tool(() => {
    expect run_command("read", input: blank) == run_command("read", input: plain)
    for width in 1..=width_of(plain) {
      command = "fit -w {width}{options}"
      expect run_command(command, input: blank) == run_command(command, input: plain)
    }
  })
}
