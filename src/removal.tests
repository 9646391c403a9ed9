import ./registry { replay }
import ./samples { events_of, file }

const published = "1 publish pad 1 aa\n2 publish pad 2 bb\n3 publish pad2 1 cc\n"

test "a checksum stays removed just if its file was removed since it was last published" {
  removal = each("remove pad 1", "remove-package pad")
  (later, expected) = each(
    ("4 withdraw pad 1", false),
    ("4 publish pad 1 dd", false),
    ("4 remove pad 2\n5 remove-package pad2", false),
    ("4 REMOVAL", true),
    ("4 REMOVAL\n5 publish pad 1 dd", true),
    ("4 publish pad 1 dd\n5 REMOVAL\n6 publish pad 1 dd", true),
    ("4 REMOVAL\n5 publish pad 1 aa", false),
    ("4 REMOVAL\n5 publish pad 1 aa\n6 publish pad 1 dd", false),
    ("4 REMOVAL\n5 publish pad 1 aa\n6 REMOVAL", true),
  )
  registry = replay(events_of(published + later.replace("REMOVAL", removal)))
  expect stays_removed(registry, file("pad", "1"), "aa") == expected
}
