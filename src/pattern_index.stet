// Finds the few patterns among many that may match a name, by how they start and end.
import ./pattern { Pattern }

pub type PatternIndex {
  end_sizes: Set<(Size, Size)> = Set(),  // of each pattern's prefix and suffix
  by_ends: Map<List<u8>, List<Size>> = Map(),
}

pub fn PatternIndex.new() -> PatternIndex { PatternIndex {} }

pub fn PatternIndex.add(edit self, pattern: Pattern, number: Size) {
  @end_sizes.add((pattern.prefix().size, pattern.suffix().size))
  @by_ends.get_or_insert(pattern.prefix().bytes + pattern.suffix().bytes, []).push(number)
}

// The numbers of all the patterns that match the name, and perhaps of others. They may repeat.
pub fn PatternIndex.candidates(self, name: [u8]) -> List<Size> {
  var found = List<Size>()
  for (prefix_size, suffix_size) in @end_sizes {
    if max(prefix_size, suffix_size) > name.size { continue }
    ends = name[..prefix_size] + name[name.size - suffix_size..]
    if @by_ends.get(ends) is some(numbers) { found.extend(numbers) }
  }

  found
}
