// Numbering the cards, and the refusals that the numbers can cause.
import server/scenarios { CommandResult, run_command }
import ../main { with_tool }
import ../toolbox/sample_poems { night_ward, two_voices, two_voices_on_cards, two_voices_told }

const night_comes = """
  night comes on
      the blind is drawn

  the lamp is low
      a trolley passes

  someone is singing
      and I sleep

  """

test "each card ends with its number, at the right edge of the page" with scenarios {
  stdout = """
    night comes on
        the blind is drawn

                      1 of 3
    \u{c}the lamp is low
        a trolley passes

                      2 of 3
    \u{c}someone is singing
        and I sleep

                      3 of 3

    """
  stderr = """
    poemfit: the poem is on 3 cards:
      card 1: lines 1-2
      card 2: lines 4-5
      card 3: lines 7-8

    """
  with_tool(() => {
    expect run_command("fit --width 24 --cut 4,7 --number", input: night_comes)
      == CommandResult { stdout, stderr }
  })
}

// The same run, with each of these numbers below a card.
fn with_numbers(run: CommandResult, indent: Int, numbers: [Str]) -> CommandResult {
  faces = run.stdout.split_text("\u{c}")
  expect run.exit_code == 0 and faces.size == numbers.size

  numbered = List.filled_by(faces.size, at => "{faces[at]}\n{" ".repeat(indent)}{numbers[at]}\n")
  CommandResult { ..run, stdout: numbered.join("\u{c}") }
}

test "cards are numbered whether they come from --height, --cut or both" with scenarios {
  thirds: List<Str> = ["1 of 3", "2 of 3", "3 of 3"]
  (by_height, by_both) = ("fit -w 44 --height 8", "fit -w 38 --pin voices --height 10 --cut 9,5")
  with_tool(() => {
    expect run_command("{by_height} --number", input: night_ward)
      == with_numbers(run_command(by_height, input: night_ward), 38, thirds)
    expect run_command("{by_both} --number", input: two_voices) == with_numbers(
      CommandResult { stdout: two_voices_on_cards, stderr: two_voices_told },
      32,
      thirds,
    )
  })
}

test "numbers have no padding, and all end in the same column" with scenarios {
  input = "one for the door\ntwo for a chair\nthree cups of tea\nfour on the stair\n"
    + "five in the ward\nsix for a bell\nseven at dusk\neight and all well\nnine for the lamp\n"
    + "ten for my sleep\n"
  numbers: List<Str> = [
    " 1 of 10", " 2 of 10", " 3 of 10", " 4 of 10", " 5 of 10",
    " 6 of 10", " 7 of 10", " 8 of 10", " 9 of 10", "10 of 10",
  ]
  command = "fit --width 20 --cut 2,3,4,5,6,7,8,9,10"
  with_tool(() => {
    expect run_command("{command} --number", input)
      == with_numbers(run_command(command, input), 12, numbers)
  })
}

test "one card, no cards and no words get no number" with scenarios {
  input = "\n{night_comes}\n"
  with_tool(() => {
    expect run_command("fit --width 24 --height 12 --number", input)
      == CommandResult { stdout: night_comes }
    expect run_command("fit --width 24 --number", input) == CommandResult { stdout: input }
    expect run_command("fit --width 1 --height 1 --number", input: each("", "\n \n"))
      == CommandResult {}
  })
}

test "numbers change no column, and nothing that's said of the poem" with scenarios {
  stair = "the trolley\n            comes softly\n                         down the hall\n"
  input = "{stair}\n雨 on the roof\n"
  stdout = """
    the trolley
            comes softly
                     down the hall

                            1 of 2
    \u{c}雨 on the roof

                            2 of 2

    """
  with_tool(() => {
    stderr = run_command("fit --width 30 --cut 5", input).stderr
    expect stderr.contains("gave way:\n  steps-1  lines 1-3 ")
    expect run_command("fit --width 30 --cut 5 --number", input) == CommandResult { stdout, stderr }

    refused = run_command("fit --width 14 --cut 2 --number", input: stair)
    expect refused == run_command("fit --width 14 --cut 2", input: stair)
    expect refused.exit_code == 1 and refused.stderr.ends_with("width that works is 15.\n")
  })
}

test "a number counts in its card's height, unless the poem goes on one card" with scenarios {
  input = "a\nb\nc\nd\ne\n"
  (height, stdout) =
    each((5, "a\nb\nc\nd\ne\n"), (4, "a\nb\n\n1 of 3\n\u{c}c\nd\n\n2 of 3\n\u{c}e\n\n3 of 3\n"))
  with_tool(() => {
    expect run_command("fit -w 6 --height {height} --number", input).stdout == stdout
  })
}

test "a stanza is cut to make room for the numbers" with scenarios {
  input = "night comes\nthe lamp is low\nI wait\nsomeone sings\nmorning\n"
  stdout = """
    night comes
    the lamp is low

              1 of 3
    \u{c}I wait
    someone sings

              2 of 3
    \u{c}morning

              3 of 3

    """
  stderr = """
    poemfit: the poem is on 3 cards:
      card 1: lines 1-2
      card 2: lines 3-4; begins inside a stanza
      card 3: line 5; begins inside a stanza

    """
  with_tool(() => {
    expect run_command("fit --width 16 --height 4 --number", input)
      == CommandResult { stdout, stderr }
  })
}

test "cards with no room for a number are refused, and a lone card may be shortest" with scenarios {
  (input, options, height, shortest) = each(
    ("a\nb\nc\nd\n", "", "2 lines", 3),
    ("a\nb\n", "", "1 line", 2),
    ("a\nb\n", "--cut 2", "2 lines", 3),
    ("a\nb\nc\n", "--cut 2,3 --align 1-3:1", "1 line", 3),
  )
  stderr = """
    poemfit: the poem doesn't fit on cards of {height}.
    A card's number takes 2 lines.
    The shortest height that works is {shortest}.

    """
  command = "fit -w 6 --number {options} --height"
  with_tool(() => {
    expect run_command("{command} {height.cut(' ').0}", input)
      == CommandResult { exit_code: 1, stderr }
    expect run_command("{command} {shortest}", input).exit_code == 0
  })
}

test "a pin that leaves no room for a number is named" with scenarios {
  stderr = """
    poemfit: the poem doesn't fit on cards of 6 lines.
    A card's number takes 2 lines.
    These pins make it too tall:
      voices-1  lines 7-11  a parallel voice runs down column 37: "I", "counting", "one" and 2 more
    The shortest height that works is 7.

    """
  command = "fit --width 44 --pin all --number"
  with_tool(() => {
    expect run_command("{command} --height 6", input: night_ward)
      == CommandResult { exit_code: 1, stderr }
    expect run_command("{command} --height 7", input: night_ward).exit_code == 0
  })
}

test "a page that's too narrow for the last number is refused" with scenarios {
  (count, narrowest) = each((2, 6), (9, 6), (10, 8), (99, 8), (100, 10))
  input = "a\n".repeat(3 * count)
  stderr = """
    poemfit: the poem doesn't fit in {narrowest - 1} columns.
    The last card's number takes {narrowest} columns.
    The narrowest width that works is {narrowest}.

    """
  command = "fit --height 5 --number --width"
  with_tool(() => {
    expect run_command("{command} {narrowest - 1}", input) == CommandResult { exit_code: 1, stderr }
    expect run_command("{command} {narrowest}", input).stdout.ends_with("\n\n{count} of {count}\n")
    expect run_command("{command} 1", input: "a\nb\n") == CommandResult { stdout: "a\nb\n" }
  })
}

test "the poet's own cut can make the numbers too wide for a page that the words fit"
    with scenarios {
  stderr = """
    poemfit: the poem doesn't fit in 5 columns.
    The last card's number takes 6 columns.
    The narrowest width that works is 6.

    """
  with_tool(() => {
    expect run_command("fit --width 5 --cut 2 --number", input: "rain\nfalls\n")
      == CommandResult { exit_code: 1, stderr }
  })
}

test "the narrowest width has room for both the words and the numbers" with scenarios {
  (word, narrowest) = each(("rain", 6), ("morning", 7))
  with_tool(() => {
    expect run_command("fit -w 3 --cut 2 --number", input: "{word}\na\n").stderr == """
      poemfit: the poem doesn't fit in 3 columns.
      The last card's number takes 6 columns.
      These lines are too wide, whatever is released:
        line 1 needs {word.size} columns for its words
      The narrowest width that works is {narrowest}.

      """
  })
}

test "the width and the height of a refusal work together" with scenarios {
  input = "a\n".repeat(10)
  stderr = """
    poemfit: the poem doesn't fit in 7 columns.
    The last card's number takes 8 columns.
    The narrowest width that works is 8.
    poemfit: the poem doesn't fit on cards of 2 lines.
    A card's number takes 2 lines.
    The shortest height that works is 3.

    """
  with_tool(() => {
    expect run_command("fit -w 7 --height 2 --number", input)
      == CommandResult { exit_code: 1, stderr }
    expect run_command("fit -w 8 --height 3 --number", input).exit_code == 0
  })
}

test "a pin isn't blamed for columns that the numbers take anyway" with scenarios {
  with_tool(() => {
    run = run_command("fit -w 5 --align 1-2:5 --cut 2 --number", input: "abc d\na   bc\n")
    expect run.stderr.ends_with("takes 6 columns.\nThe narrowest width that works is 6.\n")
  })
}

test "the width that's promised for a release has room for the cards that it adds" with scenarios {
  // The pin forces a cut inside a stanza, which puts the last three stanzas on two cards.
  input = "a\nb\nc\nd\ne\nf\n\n".repeat(7) + "a\nb\nabcde f\n\ng     hi\nj\nk\n\nl\nm\nn\n"
  command = "fit --height 8 --number --release all --align 52,54:7"
  with_tool(() => {
    expect run_command("{command} -w 8", input).stderr.contains("is on 9 cards")
    expect run_command("{command} -w 7", input).stderr
      .contains("With own-1 released, it fits in 8 columns.")
    expect run_command("{command} -w 7 --release own-1", input).exit_code == 1
    expect run_command("{command} -w 8 --release own-1", input).stderr.contains("is on 10 cards")
  })
}

test "the help has --number" with scenarios {
  with_tool(() => {
    expect run_command("fit --help").stdout.contains("\n  --number  ")
  })
}
