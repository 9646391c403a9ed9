import ./registry { replay }
import ./samples { events_of, listing_of, rules_of }

const six_events = """
  1 publish p 1 a
  2 publish p 2 b
  3 withdraw p 1
  4 publish p 3 c
  5 remove p 2
  6 publish p 4 d
  """

fn diagnosis_of(journal: Str, mirror: Str) -> Diagnosis {
  diagnose(replay(events_of(journal)), listing_of(mirror))
}

fn causes(journal: Str, mirror: Str) -> List<Text> {
  diagnosis_of(journal, mirror).faults.map(fault => "{fault.id} {fault.cause.name}")
}

test "a copy of a past state is merely behind, even with a file that has since been removed" {
  mirror = each("", "p 1 a", "p 1 a\np 2 b", "p 1 a withdrawn\np 2 b", "p 1 a withdrawn\np 3 c")
  expect diagnosis_of(six_events, mirror) is Diagnosis { verdict: :behind, faults: [], .. }
}

test "a copy of the present is current" {
  expect diagnosis_of(six_events, "p 4 d\np 3 c\np 1 a withdrawn").verdict == :current
  expect diagnosis_of("", "").verdict == :current
}

test "a skipped publication, withdrawal or removal leaves a stale file" {
  expect causes(
    "{six_events}\n7 publish p 5 e\n8 publish p 6 f",
    "p 6 f\np 5 e\np 4 d\np 2 b\np 1 a",
  ) == ["p 1 stale", "p 2 stale", "p 3 stale"]
}

test "an entry that the registry never listed is foreign" {
  expect causes(six_events, "p 1 a\np 2 {each("f", "a", "b withdrawn")}") == ["p 2 foreign"]
  expect causes(each("", six_events), "q 1 f") == ["q 1 foreign"]
  expect diagnosis_of(six_events, "q 1 f").verdict == :broken
}

test "an entry from after the mirror's position is ahead" {
  expect causes(six_events, "p 4 d\np 2 b\np 1 a") == ["p 4 ahead"]
}

fn diagnosis_under(rules: Str, mirror: Str) -> Diagnosis {
  registry = replay(events_of(six_events))
  diagnose_part(registry, Part(registry, rules_of(rules)), listing_of(mirror))
}

test "a copy of the carried part of a state is behind or current" {
  rules = "exclude p 3\ndrop-withdrawn"
  expect diagnosis_under(rules, each("", "p 1 a", "p 1 a\np 2 b", "p 2 b")).verdict == :behind
  expect diagnosis_under(rules, "p 4 d").verdict == :current
}

test "an entry that isn't carried is outside the rules, unless it's foreign" {
  found = diagnosis_under(
    "exclude p 3\nexclude p 4\ndrop-withdrawn",
    "p 1 a withdrawn\np 2 b withdrawn\np 3 c\np 4 f",
  )
  expect found.faults.map(fault => fault.cause) == [:outside, :foreign, :outside, :foreign]
}
