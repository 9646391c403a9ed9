import ./registry
import ./samples { events_of, listing_of }

fn repair_lines(journal: Str, mirror: Str) -> List<Text> {
  plan(registry.replay(events_of(journal)), listing_of(mirror)).map(repair => "{repair}")
}

test "each difference gets one step, with deletions first and then by name" {
  journal = """
    1 publish pad 5 ee
    2 publish pad 4 dd
    3 publish pad 3 cc
    4 publish pad 2 bb
    5 publish pad 1 aa
    6 withdraw pad 2
    7 withdraw pad 3
    """
  mirror = "pad 5 ee\npad 4 dd withdrawn\npad 3 cc\npad 1 ff\nzip 1 99"
  expect repair_lines(journal, mirror) == [
    "delete zip 1",
    "fetch pad 1 aa",
    "fetch pad 2 bb withdrawn",
    "withdraw pad 3",
    "restore pad 4",
  ]
}

test "a removed file is deleted if the mirror has it, and otherwise never mentioned" {
  removal = each("remove bad 1", "remove-package bad")
  journal = "1 publish bad 1 aa\n2 withdraw bad 1\n3 restore bad 1\n4 {removal}"
  expect repair_lines(journal, "").is_empty()
  expect repair_lines(journal, "bad 1 aa withdrawn") == ["delete bad 1"]
}

test "a package's new owner doesn't bring back its old files" {
  journal = "1 publish bad 1 aa\n2 remove-package bad\n3 publish bad 2 bb"
  expect repair_lines(journal, "bad 1 aa") == ["delete bad 1", "fetch bad 2 bb"]
}
