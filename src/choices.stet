// Turns the names that the poet gave to --pin and --release into a stance for each relationship.
import ./fitting { Stance }
import ./reading { Reading }
import ./relationship { Kind }

pub type BadChoice = unknown(Text) | both(Text)

// A name is a relationship's own, or its kind's, or "all", and the most specific one decides. Each
// argument may hold several names, with commas between them. The poet's own alignments start out
// pinned, whatever is said of "all".
pub fn stances(reading: Reading, pin: [Text], release: [Text]) -> List<Stance> {
  claim if succeeds { are_chosen(reading, pin, release, result) }

  // A slip in a name is never passed over, and nothing else is refused.
  claim fails == any name in listed(pin) + listed(release) {
    not is_known(reading, name) or (listed(pin).has(name) and listed(release).has(name))
  }

  (pinned, released) = (names_in(pin), names_in(release))
  known = Set.of(reading.names + Kind.all.map(kind => Text(kind.name)) + ["all"])
  for name in pinned.union(released) {
    if not known.has(name) { fail BadChoice.unknown(name) }
    if pinned.has(name) and released.has(name) { fail BadChoice.both(name) }
  }

  prove every name in pinned { is_known(reading, name.bytes) and not released.has(name) }
  prove every name in released { is_known(reading, name.bytes) }
  general = stance_of("all", pinned, released) else :held
  var chosen = List<Stance>()
  for index, relationship in reading.relationships {
    invariant chosen.size == index
    invariant every done in 0..index { chosen[done] == asked_for(reading, pin, release, done) }

    unnamed = if relationship.kind == :own { Stance.pinned } else { general }
    by_kind = stance_of(relationship.kind.name, pinned, released) else unnamed
    chosen.push(stance_of(reading.names[index], pinned, released) else by_kind)
  }

  chosen
}

fn stance_of(name: Str, pinned: Set<Text>, released: Set<Text>) -> Stance? {
  if pinned.has(name) { :pinned } else if released.has(name) { :released } else { none }
}

fn names_in(arguments: [Text]) -> Set<Text> {
  claim every name: Text { result.has(name) == listed(arguments).has(name.bytes) }
  claim every name in listed(arguments) {
    any found in result { found.bytes == name }
  }

  Set.of(arguments.flat_map(argument => argument.split(',').map(name => Text(name.trim()))))
}

pub spec fn are_chosen(reading: Reading, pin: [Text], release: [Text], chosen: [Stance]) -> Bool {
  chosen.size == reading.relationships.size
    and every index, stance in chosen { stance == asked_for(reading, pin, release, index) }
}

// The stance that README.md gives the relationship at `index`.
spec fn asked_for(reading: Reading, pin: [Text], release: [Text], index: Int) -> Stance {
  relationship = reading.relationships.get(index) else return :held
  name = reading.names.get(index) else return :held
  if listed(pin).has(name.bytes) { return :pinned }
  if listed(release).has(name.bytes) { return :released }
  if listed(pin).has(relationship.kind.name.bytes) { return :pinned }
  if listed(release).has(relationship.kind.name.bytes) { return :released }
  if relationship.kind == :own or listed(pin).has("all".bytes) { return :pinned }
  if listed(release).has("all".bytes) { :released } else { :held }
}

spec fn listed(arguments: [Text]) -> List<List<u8>> {
  arguments.flat_map(argument => argument.parts(',').map(name => name.trim()))
}

spec fn is_known(reading: Reading, name: [u8]) -> Bool {
  name == "all".bytes
    or (any kind in Kind.all { kind.name.bytes == name })
    or any own in reading.names { own.bytes == name }
}
