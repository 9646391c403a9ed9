// The rules that say which files a mirror carries. Each line is `include PACKAGE [FILE]`,
// `exclude PACKAGE [FILE]` or `drop-withdrawn`.
import ./journal { Event }
import ./listing { Entry, FileId }
import ./pattern { Pattern }
import ./pattern_index { PatternIndex }
import ./words

pub type Verb = include | exclude
pub data Filter { line_number: Int, verb: Verb, package: Pattern, file: Pattern? }

pub Filter is Shown {
  fn text(self) -> Text {
    start = "line {@line_number}: {@verb.name} {@package}"
    if @file is some(file) { "{start} {file}" } else { start }
  }
}

spec fn Filter.describes(self, id: FileId) -> Bool {
  @package.describes(id.package) and if @file is some(file) { file.describes(id.name) }
}

fn Filter.matches(self, id: FileId) -> Bool {
  claim result == @describes(id)

  @package.matches(id.package) and (@file?.matches(id.name) else true)
}

pub type Rules {
  pub readonly filters: List<Filter> = [],
  pub readonly drops_withdrawn: Bool = false,

  // These hold indexes into `filters`, so that a file needn't be tried against each one.
  by_package: Map<Text, PatternIndex> = Map(),
  with_starred_package: List<Size> = [],
}
  claim every index, filter in @filters {
    if filter.package.has_star() {
      @with_starred_package.has(index)
    } else {
      @by_package.get(filter.package.prefix()) is some(files)
        and files.has(filter.file else Pattern.star(), index)
    }
  }

pub fn Rules.new() -> Rules { Rules {} }

pub fn Rules.is_empty(self) -> Bool { @filters.is_empty() and not @drops_withdrawn }

pub table Problem | message: Str {
  unknown_rule    | "expected include, exclude or drop-withdrawn"
  bad_filter      | "expected PACKAGE, and then FILE or nothing, after include or exclude"
  bad_drop        | "expected nothing after drop-withdrawn"
}

spec fn spells(parts: [List<u8>], filter: Filter) -> Bool {
  parts.size == if filter.file is none { 2 } else { 3 }
    and parts[0] == filter.verb.name.bytes
    and filter.package.is_spelled(parts[1])
    and if filter.file is some(file) { file.is_spelled(parts[2]) }
}

pub fn Rules.add_line(edit self, line_number: Int, line: [u8]) {
  spec is_drop = line.word_list().size == 1 and line.word_list()[0] == "drop-withdrawn".bytes

  // Each line that isn't blank adds just the rule that it spells, or is refused.
  claim @drops_withdrawn == (old @drops_withdrawn or succeeds and is_drop)
  claim if fails or line.word_list().is_empty() or is_drop {
    @filters == old @filters
  } else {
    @filters.last() is some(filter)
      and @filters == old @filters + [filter]
      and filter.line_number == line_number
      and spells(line.word_list(), filter)
  }

  parts = words.of(line)
  first = parts.first() else return
  if first == "drop-withdrawn" {
    if parts.size > 1 { fail Problem.bad_drop }
    @drops_withdrawn = true
    return
  }

  verb = Verb.from_name(first) else fail Problem.unknown_rule
  if parts.size is not 2 | 3 { fail Problem.bad_filter }

  file = parts.get(2).map(word => Pattern(word))
  @add_filter(Filter { line_number, verb, package: Pattern(parts[1]), file })
}

fn Rules.add_filter(edit self, take filter: Filter) {
  index = @filters.size
  if filter.package.has_star() {
    @with_starred_package.push(index)
  } else {
    edit files = @by_package.get_or_insert(filter.package.prefix(), PatternIndex())
    files.add(filter.file else Pattern.star(), index)
  }

  @filters.push(filter)
}

// The indexes of the filters that match the file, in any order. They may repeat.
fn Rules.matching(self, id: FileId) -> List<Size> {
  claim every index in result { index < @filters.size }
  claim every index, filter in @filters { result.has(index) == filter.describes(id) }

  prove every filter in @filters {
    if filter.describes(id) { (filter.file else Pattern.star()).may_match(id.name) }
  } by {
    pattern.match_is_possible(filter.file else Pattern.star(), id.name)
  }

  var found = @by_package.get(id.package)?.candidates(id.name) else []
  found.extend(@with_starred_package)
  found.retain(index => @filters[index].matches(id))
  found
}

// Why a mirror with these rules shouldn't have an entry.
pub type Exclusion = excluded(line_number: Int) | not_included | dropped

// This is the last filter that matches the file.
spec fn Rules.is_deciding(self, index: Int, id: FileId) -> Bool {
  0 <= index < @filters.size
    and @filters[index].describes(id)
    and every later in index + 1..@filters.size { not @filters[later].describes(id) }
}

spec fn Rules.leaves_out(self, id: FileId, exclusion: Exclusion) -> Bool {
  match exclusion {
    :excluded(line_number) => any index, filter in @filters {
      @is_deciding(index, id) and filter.verb is :exclude and filter.line_number == line_number
    }
    :not_included => @filters.first()?.verb == :include
      and every filter in @filters { not filter.describes(id) }
    :dropped => false
  }
}

pub spec fn Rules.carries(self, id: FileId) -> Bool {
  opaque
  every exclusion: Exclusion { not @leaves_out(id, exclusion) }
}

pub fn Rules.file_exclusion(self, id: FileId) -> Exclusion? {
  claim (result is none) == @carries(id)
  claim if result is some(exclusion) { @leaves_out(id, exclusion) }

  last = @matching(id).max() else {
    return if @filters.first()?.verb == :include { :not_included } else { none }
  }

  match @filters[last].verb {
    :include => none
    :exclude => :excluded(@filters[last].line_number)
  }
}

pub spec fn Rules.carries_entry(self, id: FileId, entry: Entry) -> Bool {
  @carries(id) and not (@drops_withdrawn and entry.is_withdrawn)
}

pub fn Rules.entry_exclusion(self, id: FileId, entry: Entry) -> Exclusion? {
  claim (result is none) == @carries_entry(id, entry)

  if @file_exclusion(id) is some(exclusion) { return exclusion }
  if @drops_withdrawn and entry.is_withdrawn { :dropped } else { none }
}

spec fn Filter.matches_a_publication(self, events: [Event]) -> Bool {
  any event in events { event.action is :publish(id, _) and @describes(id) }
}

// The filters that match no file that was ever published, in order.
pub fn Rules.unmatched(self, events: [Event]) -> List<Filter> {
  claim every filter: Filter {
    result.has(filter) == (@filters.has(filter) and not filter.matches_a_publication(events))
  }

  var is_matched = List.filled(@filters.size, false)
  for done, event in events {
    invariant every index, filter in @filters {
      is_matched[index] == filter.matches_a_publication(events[..done])
    }

    :publish(id, _) = event.action else continue
    spec before = is_matched
    matching = @matching(id)
    for marked, index in matching {
      invariant every other in 0..@filters.size {
        is_matched[other] == (before[other] or matching[..marked].has(other))
      }

      is_matched[index] = true
    }
  }

  var found = List<Filter>()
  for index, filter in @filters {
    if not is_matched[index] { found.push(filter) }
  }

  found
}
