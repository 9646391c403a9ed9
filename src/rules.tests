import ./samples { events_of, file, rules_of }

// What the rules say of the file `pad 1.0`.
fn exclusion_by(text: Str) -> Exclusion? { rules_of(text).file_exclusion(file("pad", "1.0")) }

test "the last line that matches decides, and blank lines are counted" {
  expect exclusion_by("exclude pad\ninclude p* 1.*\nexclude pad 2.0") is none
  expect exclusion_by("include pad 1.0\nexclude pad\n\nexclude * *.0\ninclude zip") == :excluded(4)
}

test "a file that no line matches is carried, unless the first filter is an include" {
  start = each("", "\n", "drop-withdrawn\n")
  expect exclusion_by(start) is none
  expect exclusion_by("{start}exclude zip\ninclude left") is none
  expect exclusion_by("{start}include left\nexclude zip") == :not_included
}

test "a withdrawn entry is dropped, if nothing else leaves it out" {
  id = file("pad", "1.0")
  withdrawn = Entry { checksum: "aa", is_withdrawn: true }
  expect rules_of("include pad").entry_exclusion(id, withdrawn) is none
  expect rules_of("include pad\ndrop-withdrawn").entry_exclusion(id, withdrawn) == :dropped
  expect rules_of("exclude pad\ndrop-withdrawn").entry_exclusion(id, withdrawn) == :excluded(1)
  expect rules_of("include zip\ndrop-withdrawn").entry_exclusion(id, withdrawn) == :not_included
  expect rules_of("drop-withdrawn").entry_exclusion(id, Entry { checksum: "aa" }) is none
}

test "a line with the wrong words is refused" {
  expect rules_of(each("pad", "Include pad", "# include pad")) fails Problem.unknown_rule
  expect rules_of(each("include", "exclude", "include pad 1.0 aa")) fails Problem.bad_filter
  expect rules_of("drop-withdrawn pad") fails Problem.bad_drop
}

test "a filter matches something just if it matches a publication, whichever line decides" {
  events = events_of("1 publish pad 1 aa\n2 remove-package pad\n3 remove zip 1")
  rules = rules_of("include zip\ninclude pad 1\ndrop-withdrawn\nexclude\tpad  **2\nexclude *")
  expect rules.unmatched(events).map(filter => "{filter}")
    == ["line 1: include zip", "line 4: exclude pad **2"]
}

table Symbol | text: Str {
  a          | "a"
  b          | "b"
  star       | "*"
}

type Word = List<Symbol> where 1 <= it.size <= 6

fn spelled(word: Word) -> Text { word.map(symbol => symbol.text).join("") }

test "the index finds the same filters as trying each one" (
  lines: List<(Word, Word?)>,
  name: Word,
) {
  rules = rules_of(
    lines
      .map(
        ((
          package,
          files,
        )) => "include {spelled(package)} {files.map(word => spelled(word)) else ""}"
      )
      .join("\n")
  )
  for (package, _) in lines {
    id = file(spelled(package), spelled(name))
    found = rules.matching(id)
    for index, filter in rules.filters { expect found.has(index) == filter.matches(id) }
  }
}
