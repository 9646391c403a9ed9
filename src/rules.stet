// The rules that say which files a mirror carries. Each line is `include PACKAGE [FILE]`,
// `exclude PACKAGE [FILE]` or `drop-withdrawn`.
import ./journal { Event }
import ./listing { Entry, FileId }
import ./pattern { Pattern }
import ./pattern_index { PatternIndex }
import ./words

pub type Verb = include | exclude
pub data Filter { line_number: Int, verb: Verb, package: Pattern, file: Pattern? }

pub Filter is Shown {
  fn text(self) -> Text {
    start = "line {@line_number}: {@verb.name} {@package}"
    if @file is some(file) { "{start} {file}" } else { start }
  }
}

fn Filter.matches(self, id: FileId) -> Bool {
  @package.matches(id.package) and (@file?.matches(id.name) else true)
}

pub type Rules {
  pub readonly filters: List<Filter> = [],
  pub readonly drops_withdrawn: Bool = false,

  // These hold indexes into `filters`, so that a file needn't be tried against each one.
  by_package: Map<Text, PatternIndex> = Map(),
  with_starred_package: List<Size> = [],
}

pub fn Rules.new() -> Rules { Rules {} }

pub fn Rules.is_empty(self) -> Bool { @filters.is_empty() and not @drops_withdrawn }

pub table Problem | message: Str {
  unknown_rule    | "expected include, exclude or drop-withdrawn"
  bad_filter      | "expected PACKAGE, and then FILE or nothing, after include or exclude"
  bad_drop        | "expected nothing after drop-withdrawn"
}

pub fn Rules.add_line(edit self, line_number: Int, line: [u8]) {
  parts = words.of(line)
  first = parts.first() else return
  if first == "drop-withdrawn" {
    if parts.size > 1 { fail Problem.bad_drop }
    @drops_withdrawn = true
    return
  }

  verb = Verb.from_name(first) else fail Problem.unknown_rule
  if parts.size is not 2 | 3 { fail Problem.bad_filter }

  file = parts.get(2).map(word => Pattern(word))
  @add_filter(Filter { line_number, verb, package: Pattern(parts[1]), file })
}

fn Rules.add_filter(edit self, take filter: Filter) {
  index = @filters.size
  if filter.package.has_star() {
    @with_starred_package.push(index)
  } else {
    edit files = @by_package.get_or_insert(filter.package.prefix(), PatternIndex())
    files.add(filter.file else Pattern("*"), index)
  }

  @filters.push(filter)
}

// The indexes of the filters that match the file, in any order. They may repeat.
fn Rules.matching(self, id: FileId) -> List<Size> {
  var found = @by_package.get(id.package)?.candidates(id.name) else []
  found.extend(@with_starred_package)
  found.retain(index => @filters[index].matches(id))
  found
}

// Why a mirror with these rules shouldn't have an entry.
pub type Exclusion = excluded(line_number: Int) | not_included | dropped

// This is none if the file is carried.
pub fn Rules.file_exclusion(self, id: FileId) -> Exclusion? {
  last = @matching(id).max() else {
    return if @filters.first()?.verb == :include { :not_included } else { none }
  }

  match @filters[last].verb {
    :include => none
    :exclude => :excluded(@filters[last].line_number)
  }
}

pub fn Rules.entry_exclusion(self, id: FileId, entry: Entry) -> Exclusion? {
  if @file_exclusion(id) is some(exclusion) { return exclusion }
  if @drops_withdrawn and entry.is_withdrawn { :dropped } else { none }
}

// The filters that match no file that was ever published, in order.
pub fn Rules.unmatched(self, events: [Event]) -> List<Filter> {
  var is_matched = List.filled(@filters.size, false)
  for event in events {
    :publish(id, _) = event.action else continue
    for index in @matching(id) { is_matched[index] = true }
  }

  var found = List<Filter>()
  for index, filter in @filters {
    if not is_matched[index] { found.push(filter) }
  }

  found
}
