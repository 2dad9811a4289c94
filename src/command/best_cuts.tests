// Compares the cards of random poems, at every height, with a model that tries every way.
import random
import server/scenarios { CommandResult, run_command }
import ../fitting
import ../main { row_named, with_tool }
import ../toolbox/every_way { Job, Way, lines_of_words, ties_of }
import ../toolbox/measuring { width_of }
import ../toolbox/random_poems { random_narrow_poem, random_stanzas }
import ../toolbox/requests { random_choices }

// `command` fits a poem to `width` with the job's own cuts, and `uncut` is its run without those.
// `ways` has every way of cutting the poem, with the best first.
data Trial { command: Text, width: Int, uncut: CommandResult, job: Job, ways: List<Way> }

// The page has fewer than `spare` columns to spare, and about one line in `cut_odds` gets a --cut.
fn random_trial(input: Str, spare: Int, cut_odds: Int, edit rng: random.Rng) -> Trial {
  (request, choices) = random_choices(input, edit rng)
  narrowest = if fitting.fit(request, 0) is :too_wide(least) { least } else { 1 }
  width = narrowest + rng.below(spare)
  fit_command = "fit -w {width}{choices}"
  trace((input, fit_command))

  uncut = run_command(fit_command, input)
  page = uncut.stdout.lines().map(line => Text(line))
  lines = lines_of_words(page)
  var own_cuts = lines.filter(line => line != lines[0] and rng.below(cut_odds) == 0)
  rng.shuffle(edit own_cuts)

  command = fit_command + own_cuts.map(line => " --cut {line}").join("")
  job = Job { page, ties: ties_of(request), own_cuts }
  Trial { command, width, uncut, job, ways: job.ways().sorted_by(way => job.rank(way)) }
}

// A refusal gives the shortest height, and releasing the pins that it names is enough.
fn check_too_tall(job: Job, run: CommandResult, height: Int, shortest: Int) {
  expect run.exit_code == 1 and run.stdout == ""
  expect run.stderr.ends_with("\nThe shortest height that works is {shortest}.\n")

  named = job.ties.filter(tie => row_named(tie.name, run.stderr) is not none)
  relieved = Job { ..job, ties: job.ties.filter(tie => not named.has(tie)) }
  expect named.all(tie => tie.is_pinned) and relieved.ways().any(way => way.tallest() <= height)
}

test "a poem is cut in the best of all the ways, at every height" (seed: u32) with scenarios {
  var rng = random.new(seed)
  input = random_stanzas(edit rng) + "\n".repeat(rng.below(2))
  with_tool(() => {
    Trial { command, uncut, job, ways, .. } = random_trial(input, spare: 10, cut_odds: 10, edit rng)
    shortest = ways.map(way => way.tallest()).min() else panic("there's no way to cut it")
    for height in 1..=job.page.size + 1 {
      run = run_command("{command} --height {height}", input)
      if ways.first_where(way => way.tallest() <= height) is some(best) {
        stderr = uncut.stderr + job.told(best)
        expect run == CommandResult { stdout: job.printed(best), stderr }
      } else {
        check_too_tall(job, run, height, shortest)
      }
    }

    if not job.own_cuts.is_empty() {
      by_hand =
        ways.first_where(way => way.cards.size == job.own_cuts.size + 1) else panic("there's none")
      expect run_command(command, input)
        == CommandResult { stdout: job.printed(by_hand), stderr: uncut.stderr + job.told(by_hand) }
    }
  })
}

// The height of the tallest card that was printed.
fn height_of(printed: Str) -> Int {
  printed.split_text("\u{c}").map(face => face.count("\n")).max() else 0
}

test "numbered cards are the best that fit, as they're measured on the page" (seed: u32)
    with scenarios {
  var rng = random.new(seed)
  input = if rng.below(2) == 0 { random_stanzas(edit rng) } else { random_narrow_poem(edit rng) }
  with_tool(() => {
    Trial { command, width, uncut, job, ways } =
      random_trial(input, spare: 7, cut_odds: 15, edit rng)
    printouts = ways.map(way => job.numbered(way, width))
    heights = printouts.map(printed => height_of(printed))
    shortest = heights.min() else panic("there's no way to cut it")
    for height in 1..=job.page.size + 3 {
      run = run_command("{command} --number --height {height}", input)
      best = heights.find_where(tall => tall <= max(height, shortest)) else panic("none fits")
      needed = width_of(printouts[best].replace("\u{c}", ""))
      if shortest <= height and needed <= width {
        stderr = uncut.stderr + job.told(ways[best])
        expect run == CommandResult { stdout: printouts[best], stderr }
        continue
      }

      expect run.exit_code == 1 and run.stdout == ""
      expect run.stderr.lines().filter(line => line.contains(" that works is ")).join("")
        == (if needed > width { "The narrowest width that works is {needed}." } else { "" })
          + (if shortest > height { "The shortest height that works is {shortest}." } else { "" })

      // Unless the card is too short for any number, releasing the pins that are named is enough.
      if 3 <= height < shortest {
        unnamed = job.ties.filter(tie => row_named(tie.name, run.stderr) is none)
        relieved = Job { ..job, ties: unnamed }
        expect relieved.ways().any(way => height_of(job.numbered(way, width)) <= height)
      }
    }
  })
}
