import ./samples { events_of, rules_of }

fn carried_journal(journal: Str, rules: Str) -> List<Text> {
  part = Part(registry.replay(events_of(journal)), rules_of(rules))
  part.followed.events.map(event => "{event}")
}

test "an event about a file that isn't carried keeps its position, and does nothing" {
  journal = """
    10 publish p 1 a
    20 publish p 2 b
    30 withdraw p 1
    40 {each("withdraw", "restore", "remove")} p 2
    50 remove-package p
    """
  expect carried_journal(journal, "exclude p 2")
    == ["10 publish p 1 a", "20 nothing", "30 withdraw p 1", "40 nothing", "50 remove-package p"]
}

test "if withdrawn files are dropped, any restoration publishes the checksum of its time" {
  journal = "1 publish p 1 a\n2 withdraw p 1\n3 restore p 1\n4 publish p 1 b\n5 restore p 1"
  expect carried_journal(journal, "drop-withdrawn")
    == ["1 publish p 1 a", "2 remove p 1", "3 publish p 1 a", "4 publish p 1 b", "5 publish p 1 b"]
}
