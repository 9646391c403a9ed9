// Finds the few patterns among many that may match a name: first by how they start and end, and
// then by a piece from between their stars.
import ./pattern { Pattern }

// Patterns that start and end alike.
type Group { middle_sizes: Set<Size> = Set(), by_middle: Map<List<u8>, List<Size>> = Map() }

spec fn Group.has(self, middle: [u8], number: Int) -> Bool {
  @middle_sizes.has(middle.size) and @by_middle.get(middle) is some(numbers) and numbers.has(number)
}

fn Group.add(edit self, middle: [u8], number: Size) {
  claim @has(middle, number)
  claim every other: List<u8>, earlier: Size {
    if (old self).has(other, earlier) { @has(other, earlier) }
  }

  @middle_sizes.add(middle.size)
  @by_middle.get_or_insert(middle, []).push(number)
}

fn Group.collect(self, name: [u8], edit found: List<Size>) {
  claim every number in old found { found.has(number) }
  claim every middle: List<u8>, number: Size, at: Int {
    if @has(middle, number) and appears_at(name, middle, at) { found.has(number) }
  }

  for size in @middle_sizes {
    invariant every middle: List<u8>, number: Size, at: Int {
      if @has(middle, number) and appears_at(name, middle, at) {
        found.has(number) or _rest.has(middle.size)
      }
    }

    places = if size == 0 { 1 } else { name.size - size + 1 }
    for at in 0..places {
      invariant every middle: List<u8>, number: Size, earlier: Int {
        if @has(middle, number)
            and middle.size == size
            and earlier < at
            and appears_at(name, middle, earlier) {
          found.has(number)
        }
      }

      if @by_middle.get(name[at..at + size]) is some(numbers) { found.extend(numbers) }
    }
  }
}

pub type PatternIndex {
  end_sizes: Set<(Size, Size)> = Set(),  // of each pattern's prefix and suffix
  by_ends: Map<List<u8>, Group> = Map(),
}

pub fn PatternIndex.new() -> PatternIndex { PatternIndex {} }

pub spec fn PatternIndex.has(self, pattern: Pattern, number: Int) -> Bool {
  @end_sizes.has((pattern.prefix().size, pattern.suffix().size))
    and @by_ends.get(pattern.prefix().bytes + pattern.suffix().bytes) is some(group)
    and group.has(pattern.middle(), number)
}

pub fn PatternIndex.add(edit self, pattern: Pattern, number: Size) {
  claim @has(pattern, number)
  claim every other: Pattern, earlier: Size {
    if (old self).has(other, earlier) { @has(other, earlier) }
  }

  @end_sizes.add((pattern.prefix().size, pattern.suffix().size))
  ends = pattern.prefix().bytes + pattern.suffix().bytes
  @by_ends.get_or_insert(ends, Group {}).add(pattern.middle(), number)
}

// The numbers of all the patterns that match the name, and perhaps of others. They may repeat.
pub fn PatternIndex.candidates(self, name: [u8]) -> List<Size> {
  claim every pattern: Pattern, number: Size {
    if @has(pattern, number) and pattern.may_match(name) { result.has(number) }
  }

  var found = List<Size>()
  for (prefix_size, suffix_size) in @end_sizes {
    invariant every pattern: Pattern, number: Size {
      if @has(pattern, number) and pattern.may_match(name) {
        found.has(number) or _rest.has((pattern.prefix().size, pattern.suffix().size))
      }
    }

    if max(prefix_size, suffix_size) > name.size { continue }
    ends = name[..prefix_size] + name[name.size - suffix_size..]

    if @by_ends.get(ends) is some(group) { group.collect(name, edit found) }
  }

  found
}
