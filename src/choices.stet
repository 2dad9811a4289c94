// Turns the names that the poet gave to --pin and --release into a stance for each relationship.
import ./fitting { Stance }
import ./reading { Reading }
import ./relationship { Kind }

pub type BadChoice = unknown(Text) | both(Text)

// A name is a relationship's own, or its kind's, or "all", and the most specific one decides. Each
// argument may hold several names, with commas between them.
pub fn stances(reading: Reading, pin: [Text], release: [Text]) -> List<Stance> {
  (pinned, released) = (names_in(pin), names_in(release))
  known = Set.of(reading.names + Kind.all.map(kind => Text(kind.name)) + ["all"])
  for name in pinned.union(released) {
    if not known.has(name) { fail BadChoice.unknown(name) }
    if pinned.has(name) and released.has(name) { fail BadChoice.both(name) }
  }

  var chosen = List<Stance>()
  for index, relationship in reading.relationships {
    var stance = Stance.held
    for name in ["all", relationship.kind.name, reading.names[index]] {
      if pinned.has(name) { stance = :pinned }
      if released.has(name) { stance = :released }
    }

    chosen.push(stance)
  }

  chosen
}

fn names_in(arguments: [Text]) -> Set<Text> {
  Set.of(arguments.flat_map(argument => argument.split(',').map(name => Text(name.trim()))))
}
