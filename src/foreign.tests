import ./samples { events_of, file }

test "a foreign checksum is unknown, the file's own, or else the first file's that had it" {
  events = events_of("1 publish p 1 a\n2 publish p 2 a\n3 remove p 1")
  entries: List<(FileId, Entry)> = [
    (file("p", "1"), Entry { checksum: "f" }),
    (file("p", "2"), Entry { checksum: "a", is_withdrawn: true }),
    (file("q", "1"), Entry { checksum: "a" }),
  ]

  expect explain(events, entries).map(found => found.reason)
    == [:unknown_checksum, :never_withdrawn, :belongs_to(file("p", "1"))]
}
