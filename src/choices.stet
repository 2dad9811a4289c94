// Turns the names that the poet gave to --pin and --release into a stance for each relationship.
import ./fitting { Stance }
import ./reading { Reading }
import ./relationship { Kind }

pub type BadChoice = unknown(Text) | both(Text)

// A name is a relationship's own, or its kind's, or "all", and the most specific one decides. Each
// argument may hold several names, with commas between them. The poet's own alignments start out
// pinned, whatever is said of "all".
pub fn stances(reading: Reading, pin: [Text], release: [Text]) -> List<Stance> {
  (pinned, released) = (names_in(pin), names_in(release))
  known = Set.of(reading.names + Kind.all.map(kind => Text(kind.name)) + ["all"])
  for name in pinned.union(released) {
    if not known.has(name) { fail BadChoice.unknown(name) }
    if pinned.has(name) and released.has(name) { fail BadChoice.both(name) }
  }

  general = stance_of("all", pinned, released) else :held
  var chosen = List<Stance>()
  for index, relationship in reading.relationships {
    var stance = if relationship.kind == :own { Stance.pinned } else { general }
    for name in [relationship.kind.name, reading.names[index]] {
      stance = stance_of(name, pinned, released) else stance
    }

    chosen.push(stance)
  }

  chosen
}

fn stance_of(name: Str, pinned: Set<Text>, released: Set<Text>) -> Stance? {
  if pinned.has(name) { :pinned } else if released.has(name) { :released } else { none }
}

fn names_in(arguments: [Text]) -> Set<Text> {
  Set.of(arguments.flat_map(argument => argument.split(',').map(name => Text(name.trim()))))
}
