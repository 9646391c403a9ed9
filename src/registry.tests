import ./samples { events_of, file }

fn current(journal: Str, package: Str, name: Str) -> Entry? {
  registry = replay(events_of(journal))
  registry.past_entry(registry.head(), file(package, name))
}

const published = "1 publish pad 1 aa\n2 publish pad 2 bb\n3 publish pad2 1 cc\n"

test "a withdrawn file stays listed, with a mark, until it's restored" {
  expect current("{published}4 withdraw pad 1", "pad", "1")
    == Entry { checksum: "aa", is_withdrawn: true }
  expect current("{published}4 withdraw pad 1\n5 restore pad 1", "pad", "1")
    == Entry { checksum: "aa" }
}

test "removing a file leaves the rest of its package" {
  expect current("{published}4 remove pad 1", "pad", "1") is none
  expect current("{published}4 remove pad 1", "pad", "2") is not none
}

test "removing a package takes all of its files, and no others" {
  expect current("{published}4 remove-package pad", "pad", each("1", "2")) is none
  expect current("{published}4 remove-package pad", "pad2", "1") is not none
}

test "publishing again replaces the file, and clears its mark" {
  before = each("withdraw pad 1", "remove pad 1", "remove-package pad")
  expect current("{published}4 {before}\n5 publish pad 1 dd", "pad", "1")
    == Entry { checksum: "dd" }
}

test "removing what isn't there changes nothing" {
  expect current("1 remove pad 1\n2 remove-package pad", "pad", "1") is none
}

test "a file that isn't there can't be restored or withdrawn" {
  before = each("", "{published}4 remove pad 1\n", "{published}4 remove-package pad\n")
  expect replay(events_of("{before}5 {each("restore", "withdraw")} pad 1")) fails NoSuchFile {
    event: Event { serial: 5, .. },
  }
}

test "an entry has a span for each time that it was correct" {
  registry = replay(events_of("""
    1 publish pad 2 bb
    2 publish pad 1 aa
    3 restore pad 1
    4 withdraw pad 1
    5 restore pad 1
    6 remove-package pad
    """))
  id = file("pad", "1")
  expect registry.spans_of(id, Entry { checksum: "aa" })
    == [Span { first: 2, last: 3 }, Span { first: 5, last: 5 }]
  expect registry.spans_of(id, Entry { checksum: "aa", is_withdrawn: true })
    == [Span { first: 4, last: 4 }]
  expect registry.spans_of(id, none) == [Span { first: 0, last: 1 }, Span { first: 6, last: 6 }]
  expect registry.spans_of(each(id, file("zip", "1")), Entry { checksum: "bb" }).is_empty()
}
