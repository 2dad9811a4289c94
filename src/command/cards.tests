// Cutting a poem into cards, the list of them, and the refusals for height.
import server/scenarios { CommandResult, run_command }
import ../main { bad_request_result, with_tool }
import ../toolbox/sample_poems {
  aligned, night_ward, three_stairs, two_voices, two_voices_on_cards, two_voices_told,
}

test "the poet's own cuts begin cards, in any order, even through a pin" with scenarios {
  cuts = each("--cut 9,5", "--cut 5 --cut 9,5")
  with_tool(() => {
    expect run_command("fit --width 38 --pin voices {cuts}", input: two_voices)
      == CommandResult { stdout: two_voices_on_cards, stderr: two_voices_told }
  })
}

test "blank lines are dropped from the ends of a card, and stay inside it" with scenarios {
  with_tool(() => {
    expect run_command("fit -w 9 --cut 7", input: "\na\n\nb\n\n\nc\n\n").stdout
      == "a\n\nb\n\u{c}c\n"
  })
}

test "a cut that can't begin a card is refused, even if the poem is too wide" with scenarios {
  (cut, reason) = each(
    ("4", "line 4 is blank"),
    ("5,12", "the poem has no line 12"),
    ("1", "line 1 already begins the first card"),
    ("5-9", "give the poem's lines by number, as in 7,13"),
  )
  with_tool(() => {
    expect run_command("fit --width {each(38, 5)} --cut {cut}", input: two_voices)
      == bad_request_result("--cut {cut}: {reason}")
  })
}

test "a card's row names what's cut, the poet's alignments first, and no margin" with scenarios {
  input = "Title\n\n{two_voices}"
  (options, names) = each(
    ("--pin margin --align 3-4:1", "own-1, voices-1"),
    ("--align 3-4:1 --release own", "voices-1"),
    ("--align 3-4:1 --release all", "own-1"),
  )
  with_tool(() => {
    expect run_command("fit -w 50 --cut 3,4 {options}", input).stderr == """
      poemfit: the poem is on 3 cards:
        card 1: line 1
        card 2: line 3
        card 3: lines 4-13; begins inside a stanza; cuts {names}

      """
  })
}

test "the list of cards comes last, and names a relationship that gave way" with scenarios {
  cards_told = """
    poemfit: the poem is on 2 cards:
      card 1: lines 1-4
      card 2: lines 5-9; begins inside a stanza; cuts steps-2

    """
  with_tool(() => {
    others = run_command("fit -w 48", input: three_stairs).stderr
    expect others.contains("gave way:\n  steps-2 ") and others.contains("some spacing changed")
    expect run_command("fit -w 48 --cut 5", input: three_stairs).stderr == others + cards_told
  })
}

test "the README's poem is cut between its stanzas" with scenarios {
  stderr = """
    poemfit: the poem is on 3 cards:
      card 1: lines 1-5
      card 2: lines 7-11
      card 3: lines 13-16

    """
  with_tool(() => {
    page = run_command("fit --width 44", input: night_ward).stdout
    stdout = page.replace("hall\n\n", "hall\n\u{c}").replace("go\n\n", "go\n\u{c}")
    expect run_command("fit --width 44 --height 8", input: night_ward)
      == CommandResult { stdout, stderr }
  })
}

test "a stanza is cut between its stairs, unless they're released" with scenarios {
  between_stairs = """
    poemfit: the poem is on 3 cards:
      card 1: lines 1-3
      card 2: lines 4-6; begins inside a stanza
      card 3: lines 7-9; begins inside a stanza

    """
  in_halves = """
    poemfit: the poem is on 2 cards:
      card 1: lines 1-5
      card 2: lines 6-9; begins inside a stanza

    """
  with_tool(() => {
    expect run_command("fit --width 59 --height 5", input: three_stairs) == CommandResult {
      stdout: three_stairs.replace("I had", "\u{c}I had").replace("Drink", "\u{c}Drink"),
      stderr: between_stairs,
    }

    expect run_command("fit --width 59 --release steps --height 5", input: three_stairs)
      == CommandResult { stdout: three_stairs.replace("boat\n", "boat\n\u{c}"), stderr: in_halves }
  })
}

test "a voice is cut between stanzas, even if that takes more cards" with scenarios {
  with_tool(() => {
    expect run_command("fit --width 38 --height 6", input: two_voices)
      == CommandResult { stdout: two_voices_on_cards, stderr: two_voices_told }
  })
}

test "a pinned margin may be cut, and a title isn't left alone for nothing" with scenarios {
  top = """
    Morning

    Someone opens the blind.
    A cart goes by with cups.
    My neighbor asks what day it is,

    """
  bottom = """
    and nobody is sure.
    We settle on Thursday.
    Light climbs the wall.
    I eat all of my toast.

    """
  stderr = """
    poemfit: the poem is on 2 cards:
      card 1: lines 2-6
      card 2: lines 7-10; begins inside a stanza

    """
  with_tool(() => {
    expect run_command("fit --width 32 --pin margin --height 6", input: "\n{top}{bottom}\n")
      == CommandResult { stdout: "{top}\u{c}{bottom}", stderr }
  })
}

test "one card has no blank ends and no message, and no words print nothing" with scenarios {
  command = "fit -w 9 --height {each(3, Int.max_value())}"
  with_tool(() => {
    expect run_command(command, input: "\n\na\n\nb\n\n") == CommandResult { stdout: "a\n\nb\n" }
    expect run_command(command, input: each("", "\n \n")) == CommandResult {}
  })
}

test "the height has to be a whole number, and positive" with scenarios {
  with_tool(() => {
    expect run_command("fit poem.txt -w 40 --height 1.5").exit_code == 2
    expect run_command("fit poem.txt -w 40 --height 0")
      == bad_request_result("--height: has to be at least 1 (see --help)")
  })
}

test "the shortest height that works allows for the poet's own cuts" with scenarios {
  stderr = """
    poemfit: the poem doesn't fit on cards of 6 lines.
    These pins make it too tall:
      voices-1  lines 1-3, 5-7 and 9-11  a parallel voice runs down column 27: "I", "each", "I" and 6 more
    The shortest height that works is 7.

    """
  command = "fit --width 38 --pin voices --cut 5"
  with_tool(() => {
    expect run_command("{command} --height 6", input: two_voices)
      == CommandResult { exit_code: 1, stderr }
    expect run_command("{command} --height 7", input: two_voices).exit_code == 0
  })
}

test "a poem that's too wide and too tall gets both refusals" with scenarios {
  with_tool(() => {
    too_wide = run_command("fit -w 10 --pin all", input: aligned)
    too_tall = run_command("fit -w 14 --pin all --height 1", input: aligned)
    expect too_tall.exit_code == 1
    expect run_command("fit -w 10 --pin all --height 2", input: aligned) == too_wide
    expect run_command("fit -w 10 --pin all --height 1", input: aligned)
      == CommandResult { exit_code: 1, stderr: too_wide.stderr + too_tall.stderr }
    expect run_command("fit --width 12 --height 1 --pin all", input: aligned) == CommandResult {
      exit_code: 1,
      stderr: too_wide.stderr.replace("10 columns", "12 columns") + too_tall.stderr,
    }
  })
}
