// Ways to divide a list.

// Gathers the items that have the same key, in the order that the keys first appear.
pub fn grouped<T: Copy>(items: [T], key: fn(T) -> Int) -> List<List<T>> {
  items.group_by(key).values()
}

// Cuts the list between each pair of neighbors that don't belong together.
pub fn runs<T: Copy>(items: [T], belong_together: fn(T, T) -> Bool) -> List<List<T>> {
  claim every run in result {
    every item in run {
      any given in items { identical(item, given) }
    }
  }

  var found = List<List<T>>(), start = 0
  for end in 1..=items.size {
    if end == items.size or not belong_together(items[end - 1], items[end]) {
      found.push(items[start..end])
      start = end
    }
  }

  found
}

expect runs([1, 2, 4, 7, 8], (a, b) => b == a + 1) == [[1, 2], [4], [7, 8]]
