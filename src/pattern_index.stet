// Finds the few patterns among many that may match a name: first by how they start and end, and
// then by a piece from between their stars.
import ./pattern { Pattern }

// Patterns that start and end alike.
type Group { middle_sizes: Set<Size> = Set(), by_middle: Map<List<u8>, List<Size>> = Map() }

fn Group.add(edit self, middle: [u8], number: Size) {
  @middle_sizes.add(middle.size)
  @by_middle.get_or_insert(middle, []).push(number)
}

fn Group.collect(self, name: [u8], edit found: List<Size>) {
  for size in @middle_sizes {
    places = if size == 0 { 1 } else { name.size - size + 1 }
    for at in 0..places {
      if @by_middle.get(name[at..at + size]) is some(numbers) { found.extend(numbers) }
    }
  }
}

pub type PatternIndex {
  end_sizes: Set<(Size, Size)> = Set(),  // of each pattern's prefix and suffix
  by_ends: Map<List<u8>, Group> = Map(),
}

pub fn PatternIndex.new() -> PatternIndex { PatternIndex {} }

pub fn PatternIndex.add(edit self, pattern: Pattern, number: Size) {
  @end_sizes.add((pattern.prefix().size, pattern.suffix().size))
  ends = pattern.prefix().bytes + pattern.suffix().bytes
  @by_ends.get_or_insert(ends, Group {}).add(pattern.middle(), number)
}

// The numbers of all the patterns that match the name, and perhaps of others. They may repeat.
pub fn PatternIndex.candidates(self, name: [u8]) -> List<Size> {
  var found = List<Size>()
  for (prefix_size, suffix_size) in @end_sizes {
    if max(prefix_size, suffix_size) > name.size { continue }
    ends = name[..prefix_size] + name[name.size - suffix_size..]
    if @by_ends.get(ends) is some(group) { group.collect(name, edit found) }
  }

  found
}
