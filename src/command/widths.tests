// Fitting a poem to a width: what gives way, pins and releases, and the refusals for width.
import server/scenarios { CommandResult, run_command }
import ../main { bad_request_result, with_tool }
import ../toolbox/sample_poems { aligned, night_ward }

test "the README's poem fits a card with its whole shape" with scenarios {
  stdout = """
    Night Ward

    the trolley
                comes softly
                             down the hall

    I am awake                I am asleep
    counting the tiles        counting the boats
    one lamp                  one moon
                              and the tide
    holds on                  lets go

    breathe in              and wait
    breathe out slowly          and wait
    again               and here is morning
                                    morning

    """
  with_tool(() => {
    expect run_command("fit --width 44", input: night_ward) == CommandResult { stdout }
  })
}

test "a poem that can't fit gets the narrowest width that works" with scenarios {
  stderr = """
    poemfit: the poem doesn't fit in 3 columns.
    These lines are too wide, whatever is released:
      line 1 needs 4 columns for its words
      line 2 needs 5 columns for its words, and 1 more to stay stepped in from line 1
    The narrowest width that works is 6.

    """
  gave_way = """
    poemfit: to fit in 6 columns, 1 relationship gave way:
      steps-1  lines 1-2  "rain" and "falls" step to the right
    Nothing gives way at 10 columns.

    """
  with_tool(() => {
    expect run_command("fit poem.txt -w 3") == CommandResult { exit_code: 1, stderr }
    expect run_command("fit poem.txt -w 5").exit_code == 1
    expect run_command("fit poem.txt -w 6")
      == CommandResult { stdout: "rain\n falls\n", stderr: gave_way }
  })
}

test "what gave way is named, apart from the poem" with scenarios {
  stderr = """
    poemfit: to fit in 10 columns, 1 relationship gave way:
      align-1  lines 1-2  "a" and "waited" begin in column 15
    Nothing gives way at 14 columns.

    """
  with_tool(() => {
    expect run_command("fit -w 10", input: aligned)
      == CommandResult { stdout: "morning  a\ni   waited\n", stderr }
  })
}

test "the poet can pin and release relationships" with scenarios {
  with_tool(() => {
    expect run_command("fit -w 10 --pin align-1", input: aligned).exit_code == 1
    expect run_command("fit -w 10 --pin all --release align-1", input: aligned)
      == CommandResult { stdout: "morning  a\ni   waited\n" }
    expect run_command("fit -w {each(10, 14)} --pin align-2", input: aligned) == bad_request_result(
      "the poem has no relationship named \"align-2\". `poemfit read` lists them"
    )
    expect run_command("fit -w 10 -p all -r all", input: aligned)
      == bad_request_result("\"all\" can't be both pinned and released")
  })
}

test "a refusal names the pins that make the poem too wide" with scenarios {
  stderr = """
    poemfit: the poem doesn't fit in 10 columns.
    These pins make it too wide:
      align-1  lines 1-2  "a" and "waited" begin in column 15
    With align-1 released, it fits in 10 columns.
    The narrowest width that works is 14.

    """
  with_tool(() => {
    expect run_command("fit -w 10 --pin all", input: aligned)
      == CommandResult { exit_code: 1, stderr }
  })
}

test "the poet can pin an alignment that wasn't found" with scenarios {
  mesostic = "so   warM air\n        Old\n    the Night\n"
  with_tool(() => {
    expect run_command("fit -w 11 --release all --align 1-3:9", input: mesostic)
      == CommandResult { stdout: "so warM air\n      Old\n  the Night\n" }
    expect run_command("fit -w 11 -a 1-3:4", input: mesostic)
      == bad_request_result("--align 1-3:4: line 1 has no word in that column")
  })
}

test "the width has to be given, and be positive" with scenarios {
  with_tool(() => {
    expect run_command("fit poem.txt").exit_code == 2
    expect run_command("fit poem.txt -w 0")
      == bad_request_result("--width: has to be at least 1 (see --help)")
  })
}

test "a mesostic keeps its spine while a gap in it closes" with scenarios {
  input = """
                  the nuRse comes in
       with a        papEr cup
                        Softly
               and I waiT

    """
  stdout = """
        the nuRse comes in
    with a papEr cup
              Softly
     and I waiT

    """
  with_tool(() => {
    expect run_command("fit --width 22 --align 1-4:21", input) == CommandResult { stdout }
  })
}
