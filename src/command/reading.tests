// What `read` lists, the shapes that a chance word mustn't hide, and README.md's advice on misses.
import server/scenarios { CommandResult, run_command }
import ../main { with_tool }
import ../toolbox/measuring { width_of }

test "read lists the relationships" with scenarios {
  with_tool(() => {
    expect run_command("read", input: "a\nb\n") == CommandResult {
      stdout: "   .\n1  a\n2  b\n\n  margin-1  lines 1-2  these lines begin in column 1\n",
    }
  })
}

test "read lists ends, centers and steps, in that order" with scenarios {
  input = "the lamp is low\n      a trolley\n         passes\n\n\n"
    + "     and I count\n every tile above me\n    until morning\n"
  stdout = """
       ....+....1....+....2
    1  the lamp is low
    2        a trolley
    3           passes
    4
    5
    6       and I count
    7   every tile above me
    8      until morning

      ends-1    lines 1-3  "low", "trolley" and "passes" end in column 15
      center-1  lines 6-8  these lines are centered on each other
      steps-1   lines 1-3  "the", "a" and "passes" step to the right

    """
  with_tool(() => {
    expect run_command("read", input) == CommandResult { stdout }
  })
}

test "--pin all doesn't hold a refrain that the reading misses, and --align does" with scenarios {
  (between, gap) = ("\n".repeat(5), " ".repeat(10))
  input = "the ward is dark{gap}hush\n\n\nlamp{gap}            and so\n{between}"
    + "morning{gap}         hush\n"
  above = "the ward is dark  hush\n\n\nlamp              and so\n{between}"
  with_tool(() => {
    expect run_command("fit -w 24 --pin all", input)
      == CommandResult { stdout: "{above}morning            hush\n" }
    expect run_command("fit -w 24 --pin all --align 1,10:27", input)
      == CommandResult { stdout: "{above}morning           hush\n" }
  })
}

test "--align holds the shapes that README.md says it does" with scenarios {
  steps_in_a_voice = """
    I am awake      the boats
    counting tiles      go out
    one lamp                on the tide

    """
  repeated_word = "all of us wait for morning,\n         and still morning\n"
  centered_gap = "the lamp is low in my room\n     a cart.  I wait\n          listen\n"
  pause = "the lamp is low    a trolley\nsomeone is singing in the hall\n"
  (page, aligns) = each(
    (steps_in_a_voice, "--align 1,2:27 --align 2,3:31"),
    (repeated_word, "--align 1,2:26"),
    (centered_gap, "--align 1-3:17 --align 1-3:21"),
    (pause, "--align 1,2:19 --align 1,2:26"),
  )

  // The shape only just fits, and a word far to its right competes for the free space.
  input = page.lines().map(line => "      {line}\n").join("") + "\n\n{" ".repeat(60)}x\n"
  command = "fit --width {width_of(page)} --pin all"
  with_tool(() => {
    (unaided, aligned_by_hand) =
      (run_command(command, input), run_command("{command} {aligns}", input))
    expect unaided.exit_code == 0 and not unaided.stdout.starts_with(page)
    expect aligned_by_hand.exit_code == 0 and aligned_by_hand.stdout.starts_with(page)
  })
}

test "a stanza stays centered under a title that's half a column off" with scenarios {
  input = "{" ".repeat(38)}Night\n\n{" ".repeat(27)}the lamp is low in my room\n"
    + "{" ".repeat(32)}a trolley waits\n{" ".repeat(37)}listen\n"
  stdout = """
               Night

    the lamp is low in my room
         a trolley waits
              listen

    """
  with_tool(() => {
    expect run_command("fit --width 26 --pin all", input) == CommandResult { stdout }
  })
}

// "night" and "day" happen to stand over the indented lines.
const ballad = """
  The night is long upon the ward,
      the lamps are low,
  Nobody speaks a single word
      as trolleys go.

  I count the tiles above my bed,
      I count them one by one,
  Hearing the nurse's tread
      before the sun.

  The day will come and find me here,
      light on the floor,
  Everyone that I hold most dear
      at the door.

  """

test "a ballad goes on cards by the quatrain, unless the poet aligns them" with scenarios {
  stderr = """
    poemfit: the poem is on 3 cards:
      card 1: lines 1-4
      card 2: lines 6-9
      card 3: lines 11-14

    """
  with_tool(() => {
    expect run_command("fit --width 40 --height 6 --pin all", input: ballad)
      == CommandResult { stdout: ballad.replace("\n\n", "\n\u{c}"), stderr }

    aligned_by_hand = run_command("fit --width 40 --height 6 --align 4,7,12:5", input: ballad)
    expect aligned_by_hand.exit_code == 1
    expect aligned_by_hand.stderr.ends_with("The shortest height that works is 9.\n")
  })
}

test "a ballad's alignments each stay within a quatrain" with scenarios {
  listing = """
      margin-1  lines 1, 3, 6 and 3 more  these lines begin in column 1
      margin-2  lines 2, 4, 7 and 3 more  these lines begin in column 5
      align-1   lines 1-2 and 4           "night", "the" and "as" begin in column 5
      align-2   lines 11-12 and 14        "day", "light" and "at" begin in column 5

    """
  with_tool(() => {
    expect run_command("read", input: ballad).stdout.cut_text("\n\n").1 == listing
  })
}

test "a channel is pinned, whatever other gaps are near it" with scenarios {
  beside_a_gap = """
    I wait                          for the morning
    the nurse          comes      and goes
    and the long night ends     in rain

    """
  after_a_full_stop = """
    Oh.  It is dark outside            now
              a trolley passes      in the hall
    I                                sleep

    """
  (input, width, words, narrowest) = each(
    (beside_a_gap, 36, `"for", "and" and "in"`, 40),
    (after_a_full_stop, 30, `"now", "in" and "sleep"`, 35),
  )
  stderr = """
    poemfit: the poem doesn't fit in {width} columns.
    These pins make it too wide:
      channel-1  lines 1-3  a white channel runs down before {words}
    With channel-1 released, it fits in {width} columns.
    The narrowest width that works is {narrowest}.

    """
  with_tool(() => {
    expect run_command("fit --width {width} --pin all", input)
      == CommandResult { exit_code: 1, stderr }
  })
}

test "releasing a voice frees it, though a word stands over it" with scenarios {
  input = """
    the long night is ended now
    I am awake              I am asleep
    counting the tiles      counting the boats
    one lamp                one moon

    """
  stdout = """
    the long night is ended now
    I am awake              I am asleep
    counting the tiles  counting the boats
    one lamp              one moon

    """
  with_tool(() => {
    expect run_command("fit --width 38 --release voices-1 --pin all", input)
      == CommandResult { stdout }
  })
}
