// A stack of links, which can also be looked up by the mark that they start from.
import ./links { Link }

pub type LinkTable {
  pub readonly links: List<Link>,
  pub readonly starting_at: List<List<Size>>,  // for each mark, some indexes of `links`
}
  claim every index, link in @links {
    link.from < @starting_at.size and @starting_at[link.from].has(index)
  }

  claim every mark, indexes in @starting_at {
    is_rising(indexes)
      and every index in indexes { index < @links.size and @links[index].from == mark }
  }

spec fn is_rising(indexes: [Size]) -> Bool {
  every j in 0..indexes.size {
    every i in 0..j { indexes[i] < indexes[j] }
  }
}

pub fn LinkTable.new(mark_count: Size) -> LinkTable {
  claim result.links == [] and result.starting_at.size == mark_count

  LinkTable { links: [], starting_at: List.filled(mark_count, List<Size>()) }
}

pub fn LinkTable.push(edit self, link: Link) {
  claim @links == old @links + [link] and @starting_at.size == old @starting_at.size

  @starting_at[link.from].push(@links.size)
  @links.push(link)
}

// Keeps just the first `count` links.
pub fn LinkTable.truncate(edit self, count: Size) {
  require count <= @links.size

  claim @links == (old @links)[..count] and @starting_at.size == old @starting_at.size

  while @links.size > count { @pop() }
}

fn LinkTable.pop(edit self) {
  require @links.size > 0

  claim @links == (old @links)[..old @links.size - 1] and @starting_at.size == old @starting_at.size

  link = @links.remove(@links.size - 1)
  _ = @starting_at[link.from].pop()
}

pub fn LinkTable.set_distance(edit self, index: Size, distance: Int) {
  claim @links == (old @links).with_item_at(index, Link { ..(old @links)[index], distance })
  claim @starting_at.size == old @starting_at.size

  @links[index].distance = distance
}
