// Reads a poem for all its relationships, and names them.
import ./alignments
import ./centers
import ./channels
import ./meaning { are_faithful, has_words_as_written, written }
import ./poem { Poem }
import ./relationship { Relationship }
import ./steps
import ./voices

// The relationships are in order of kind, and then of where they begin. `names` has one for each,
// such as align-2. Their links join the poem's words and some guides, and `as_written` has the
// column that each of those marks began in.
pub data Reading { relationships: List<Relationship>, names: List<Text>, as_written: List<Int> }

pub fn Reading.mark_count(self) -> Size { @as_written.size }

// The poem as it was written holds all the links, and each relationship is kept if its own hold.
pub spec fn Reading.is_of(self, poem: Poem) -> Bool {
  has_words_as_written(poem, @as_written) and are_faithful(poem, @relationships, @as_written)
}

// Each item of `own` has the words of an alignment that the poet has pointed out.
pub fn Reading.of(poem: Poem, own: [List<Size>] = []) -> Reading {
  claim result.is_of(poem)
  claim every words in own {
    any found in result.relationships { found.kind == :own and found.words == words }
  }

  var as_written = poem.columns()
  voices_found = voices.find(poem)
  voice_of = voices_by_word(voices_found)
  flights = steps.find(poem)
  on_even_stairs = Set.of(flights.flat_map(flight => steps.even_stairs(poem, flight).join([])))
  var relationships = alignments.margins(poem)
    + voices_found
    + alignments.aligned_starts(poem, on_even_stairs, voice_of)
    + flights.filter(flight => not is_a_turn(poem, voices_found, voice_of, flight))
    + alignments.aligned_ends(poem)
    + centers.find(poem)
    + own.map(words => Relationship.rigid(:own, poem, words))
  prove are_faithful(poem, relationships, written(poem))
  relationships.append(channels.find(poem, voices_found, edit as_written))
  relationships.sort_by(found => (Int(found.kind), found.words[0]))
  Reading { relationships, names: names_of(relationships), as_written }
}

// For each word that's in a voice, that voice's index.
fn voices_by_word(voices_found: [Relationship]) -> Map<Size, Size> {
  var voice_of = Map<Size, Size>()
  for index, voice in voices_found {
    for word in voice.words { voice_of[word] = index }
  }

  voice_of
}

// One step across a voice's gutter is just that voice taking its turn. It's left out, so that
// releasing the voice frees its words.
fn is_a_turn(
  poem: Poem,
  voices_found: [Relationship],
  voice_of: Map<Size, Size>,
  flight: Relationship,
) -> Bool {
  [_, last] = flight.words else return false
  voice = voice_of.get(last) else return false
  voices.has_gutter_above(poem, voices_found[voice], last)
}

fn names_of(relationships: [Relationship]) -> List<Text> {
  var names = List<Text>()
  for same_kind in relationships.chunks_by(relationship => relationship.kind) {
    for index, relationship in same_kind { names.push("{relationship.kind.name}-{index + 1}") }
  }

  names
}
