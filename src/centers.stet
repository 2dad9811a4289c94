// Finds lines that are centered on each other.
import ./lists { runs }
import ./meaning { are_faithful, is_faithful, written }
import ./nearness { are_near }
import ./poem { Poem, Row }
import ./relationship { Relationship, rigid_links }

// Two lines often share a middle by chance.
const least_lines = 3

// Lines of one phrase each that begin in different columns, and have the same middle. Centering has
// to round, so the middles may differ by half a column.
pub fn find(poem: Poem) -> List<Relationship> {
  claim are_faithful(poem, result, written(poem))

  phrases = poem.phrase_columns()
  passages = runs(poem.rows(), (above, below) => {
    are_near(poem, above.first, below.first)
      and [above, below].all(row => phrases[row.last] == phrases[row.first])
  })

  var found = List<Relationship>()
  for rows in passages {
    for run in centered_runs(poem, rows) { found.push(centered(poem, rows[run.start..run.end])) }
  }

  found
}

// The rows from `start` up to, but not including, `end`.
data Run { start: Size, end: Size }

// Any row may begin a run, since the one above it may be a title that's a little off. Runs that
// share a row are joined.
fn centered_runs(poem: Poem, rows: [Row]) -> List<Run> {
  var found = List<Run>(), end_by_middle = Map<Int, Size>()
  for start, top in rows {
    // This would only find the rest of an earlier run, and take as long to do it.
    middle = twice_middle(poem, top)
    if end_by_middle.get(middle) is some(reached) and start < reached { continue }

    var end = start + 1
    while end < rows.size and (twice_middle(poem, rows[end]) - middle).abs() <= 1 { end += 1 }
    end_by_middle[middle] = end

    indent = poem.words[top.first].column
    is_flush_left = rows[start..end].all(row => poem.words[row.first].column == indent)
    if end - start < least_lines or is_flush_left { continue }

    if edit found.last() is some(above) and start < above.end {
      above.end = max(above.end, end)
    } else {
      found.push(Run { start, end })
    }
  }

  found
}

fn twice_middle(poem: Poem, row: Row) -> Int {
  poem.words[row.first].column + poem.words[row.last].end()
}

fn centered(poem: Poem, rows: [Row]) -> Relationship {
  require rows.size > 0
  proved require poem.has_rows(rows)

  claim is_faithful(poem, result, written(poem))

  // Each line moves whole, so that neither of its ends leaves the other behind.
  words = words_of(rows)
  prove every row in rows {
    every word in 0..poem.words.size {
      if poem.words[word].line == poem.words[row.first].line { words.has(word) }
    }
  }

  prove words.has(rows[0].first)
  links = rigid_links(poem, words)
  Relationship { kind: :center, words: rows.map(row => row.first), links }
}

fn words_of(rows: [Row]) -> List<Size> {
  claim every row in rows {
    every word in row.first..=row.last { result.has(word) }
  }

  claim every word in result {
    any row in rows { row.first <= word <= row.last }
  }

  rows.flat_map(row => List.filled_by(row.last - row.first + 1, at => Size(row.first + at)))
}
