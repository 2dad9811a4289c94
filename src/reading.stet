// Reads a poem for all its relationships, and names them.
import ./alignments
import ./channels
import ./poem { Poem }
import ./relationship { Relationship }
import ./steps
import ./voices

// The relationships are in order of kind, and then of where they begin. `names` has one for each,
// such as align-2. Their links join `mark_count` marks, of which the first are the poem's words.
pub data Reading { relationships: List<Relationship>, names: List<Text>, mark_count: Size }

// Each item of `own` has the words of an alignment that the poet has pointed out.
pub fn Reading.of(poem: Poem, own: [List<Size>] = []) -> Reading {
  var mark_count: Size = poem.words.size
  voices_found = voices.find(poem)
  flights = steps.find(poem)
  on_even_stairs = Set.of(flights.flat_map(flight => steps.even_stairs(poem, flight).join([])))
  var relationships = alignments.margins(poem)
    + voices_found
    + apart_from(voices_found, alignments.aligned_starts(poem, on_even_stairs) + flights)
    + alignments.aligned_ends(poem)
    + alignments.centered_lines(poem)
    + channels.find(poem, voices_found, edit mark_count)
  relationships.append(own.map(words => Relationship.rigid(:own, poem, words)))
  relationships.sort_by(found => (Int(found.kind), found.words[0]))
  Reading { relationships, names: names_of(relationships), mark_count }
}

// Leaves out what only describes part of a voice again, so that releasing the voice frees its
// words.
fn apart_from(voices_found: [Relationship], others: [Relationship]) -> List<Relationship> {
  var voice_of = Map<Size, Size>()
  for index, voice in voices_found {
    for word in voice.words { voice_of[word] = index }
  }

  others.filter(other => {
    // One step into a voice is just that voice taking its turn.
    words = if other.kind == :steps { other.words[1..] } else { other.words[..] }
    voice = voice_of.get(words[0])
    voice is none or words.any(word => voice_of.get(word) != voice)
  })
}

fn names_of(relationships: [Relationship]) -> List<Text> {
  var names = List<Text>()
  for same_kind in relationships.chunks_by(relationship => relationship.kind) {
    for index, relationship in same_kind { names.push("{relationship.kind.name}-{index + 1}") }
  }

  names
}
