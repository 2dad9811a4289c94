// Reads a poem for all its relationships, and names them.
import ./alignments
import ./poem { Poem }
import ./relationship { Relationship }

// The relationships are in order of kind, and then of where they begin. `names` has one for each,
// such as align-2. Their links join `mark_count` marks, of which the first are the poem's words.
pub data Reading { relationships: List<Relationship>, names: List<Text>, mark_count: Size }

pub fn Reading.of(poem: Poem) -> Reading {
  var relationships = alignments.margins(poem) + alignments.aligned_starts(poem)
  relationships.sort_by(found => (Int(found.kind), found.words[0]))
  Reading { relationships, names: names_of(relationships), mark_count: poem.words.size }
}

fn names_of(relationships: [Relationship]) -> List<Text> {
  var names = List<Text>()
  for same_kind in relationships.chunks_by(relationship => relationship.kind) {
    for index, relationship in same_kind { names.push("{relationship.kind.name}-{index + 1}") }
  }

  names
}
