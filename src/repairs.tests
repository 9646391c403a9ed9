import ./registry { replay }
import ./samples { events_of, listing_of }

fn repair_lines(journal: Str, mirror: Str, position: Size? = none) -> List<Text> {
  registry = replay(events_of(journal))
  target = Target { registry, followed: registry, position: position else registry.head() }
  plan(target, listing_of(mirror)).map(repair => "{repair}")
}

test "each difference gets one step, with deletions first and then by name" {
  journal = """
    1 publish pad 5 ee
    2 publish pad 4 dd
    3 publish pad 3 cc
    4 publish pad 2 bb
    5 publish pad 1 aa
    6 withdraw pad 2
    7 withdraw pad 3
    """
  mirror = "pad 5 ee\npad 4 dd withdrawn\npad 3 cc\npad 1 ff\nzip 1 99"
  expect repair_lines(journal, mirror) == [
    "delete zip 1",
    "fetch pad 1 aa",
    "fetch pad 2 bb withdrawn",
    "withdraw pad 3",
    "restore pad 4",
  ]
}

test "a removed file is deleted if the mirror has it, and otherwise never mentioned" {
  removal = each("remove bad 1", "remove-package bad")
  journal = "1 publish bad 1 aa\n2 withdraw bad 1\n3 restore bad 1\n4 {removal}"
  expect repair_lines(journal, "").is_empty()
  expect repair_lines(journal, "bad 1 aa withdrawn") == ["delete bad 1"]
}

test "a package's new owner doesn't bring back its old files" {
  journal = "1 publish bad 1 aa\n2 remove-package bad\n3 publish bad 2 bb"
  expect repair_lines(journal, "bad 1 aa") == ["delete bad 1", "fetch bad 2 bb"]
}

test "a mirror that's past the position is taken back" {
  journal = """
    1 publish pad 1 aa
    2 publish pad 2 bb
    3 publish pad 3 cc
    4 withdraw pad 3
    5 publish pad 1 ff
    6 withdraw pad 2
    7 restore pad 3
    8 publish pad 4 dd
    """
  mirror = "pad 1 ff\npad 2 bb withdrawn\npad 3 cc\npad 4 dd"
  expect repair_lines(journal, mirror, position: 4)
    == ["delete pad 4", "fetch pad 1 aa", "restore pad 2", "withdraw pad 3"]
}

test "a file that was removed after the position isn't brought back, even if its name is reused" {
  removal = each("remove bad 1", "remove-package bad")
  journal = "1 publish bad 1 aa\n2 publish abc 1 cc\n3 {removal}\n{each("", "4 publish bad 1 bb")}"
  expect repair_lines(journal, each("", "bad 1 aa"), position: 2) == ["fetch abc 1 cc"]
  expect repair_lines(journal, each("bad 1 aa withdrawn", "bad 1 bb"), position: 2)
    == ["delete bad 1", "fetch abc 1 cc"]
}

test "a removed file is fetched once the registry has published the same checksum again" {
  journal = "1 publish pad 1 aa\n2 remove pad 1\n3 publish pad 1 aa"
  expect repair_lines(journal, "", position: 1) == ["fetch pad 1 aa"]
  expect repair_lines(journal, "pad 1 aa", position: 2) == ["delete pad 1"]
}
