import ./registry { replay }
import ./samples { events_of, listing_of }

// Numbers the actions from 1, and finds what a mirror skipped, if it's `lag` events from the last.
fn skips_at(actions: Str, mirror: Str, lag: Size = 0) -> Skips {
  var journal = ""
  for index, action in actions.split(',').list() { journal.add("{index + 1} {action}\n") }
  registry = replay(events_of(journal))
  find(registry, listing_of(mirror), registry.head() - lag)
}

// The same, for a mirror with one more file, which shows that it went past all of the actions.
fn skips_of(actions: Str, mirror: Str, lag: Size = 0) -> Skips {
  skips_at("{actions}, publish last 1 f", "{mirror}\nlast 1 f", lag + 1)
}

fn runs_of(actions: Str, mirror: Str) -> Text { "{skips_of(actions, mirror).runs}" }

test "an applied event ends a run" {
  expect runs_of("publish p 1 a, publish p 2 b, publish p 3 c, publish p 4 d", "p 3 c")
    == "[[1, 2], [4]]"
}

test "each kind of event can be missed" {
  actions = """
    publish p 1 a, publish p 2 b, publish p 3 c, publish q 1 d, publish q 2 e, withdraw p 2,
    withdraw p 1, restore p 2, remove p 3, remove-package q, publish p 4 f
    """
  expect runs_of(actions.replace("\n", " "), "p 1 a\np 2 b withdrawn\np 3 c\nq 1 d\nq 2 e")
    == "[[7, 8, 9, 10, 11]]"
}

test "a run carries on across events that undo each other" {
  between = each("publish q 1 x, remove q 1", "withdraw p 1, restore p 1")
  expect runs_of("publish p 1 a, publish p 2 b, {between}, publish p 3 c", "p 1 a") == "[[2, 5]]"
}

test "a removal that was applied ends a run" {
  actions = "publish p 1 a, publish p 2 b, publish p 3 c, remove p 1, publish p 4 d"
  expect runs_of(actions, "p 2 b") == "[[3], [5]]"
}

test "a package's removal ends a run, though its file was published twice" {
  actions = "publish q 1 a, publish q 1 a, publish p 1 b, publish p 2 c, remove-package q"
  expect runs_of("{actions}, publish p 3 d", "p 1 b") == "[[4], [6]]"
}

test "one file is enough to show that a package's removal was applied" {
  actions = "publish q 1 a, publish p 1 b, publish p 2 c, publish q 2 d, remove-package q"
  expect runs_of("{actions}, publish p 3 e", "p 1 b") == "[[3], [6]]"
}

test "a publication that was applied ends a run, though the file was withdrawn later" {
  actions = "publish p 1 a, publish p 2 b, publish p 3 c, withdraw p 2"
  expect runs_of(actions, "p 2 b withdrawn") == "[[1], [3]]"
}

test "a withdrawal isn't blamed if the mirror never had the file" {
  expect runs_of("publish p 1 a, publish p 2 b, withdraw p 1", "p 2 b") == "[[1]]"
}

test "a package that was only partly removed counts as missed" {
  expect runs_of("publish p 1 a, publish p 2 b, remove-package p", each("p 1 a", "p 2 b"))
    == "[[3]]"
}

test "a foreign file isn't blamed on an event" {
  expect runs_of("publish p 1 a, publish p 2 b", "p 1 f\np 2 b") == "[]"
}

test "a package's removal doesn't end a run if a later one would have done its work" {
  actions = "publish q 1 a, publish p 1 b, publish p 2 c, remove-package q, publish p 3 d"
  expect runs_of(actions, "p 1 b") == "[[3], [5]]"
  expect runs_of("{actions}, remove-package q", "p 1 b") == "[[3, 5]]"
}

test "an event is in doubt if one from after the position could have undone it" {
  (actions, mirror) = each(
    ("publish q 1 b, publish p 1 a, remove p 1", "q 1 b"),
    ("publish q 1 b, publish p 1 a, remove-package p", "q 1 b"),
    ("publish p 1 a, publish p 1 b, publish p 1 a", "p 1 a"),
    ("publish p 1 a, remove p 1, publish p 1 a", "p 1 a"),
    ("publish p 1 a, withdraw p 1, restore p 1", "p 1 a"),
  )
  expect skips_of(actions, mirror, lag: 1) == Skips { runs: [], doubtful: [2] }
}

test "an event can be in doubt though the file is never right again" {
  actions = "publish p 1 a, withdraw p 1, publish p 1 b, publish p 1 a, publish p 1 c, withdraw p 1"
  expect skips_of(actions, "p 1 a withdrawn", lag: 3)
    == Skips { runs: [], doubtful: [3], in_lag: [5] }
}

test "a later event that couldn't have undone it leaves no doubt" {
  later = each("withdraw p 1", "publish p 1 c", "remove p 1", "publish p 2 a")
  expect skips_of("publish p 1 a, publish p 1 b, {later}", "p 1 a", lag: 1)
    == Skips { runs: [[2]], doubtful: [], in_lag: [3] }
}

test "one file is enough to show that a package's removal was missed" {
  actions = "publish p 1 a, publish p 2 b, remove-package p, publish p {each("1 a", "2 b")}"
  expect skips_of(actions, "p 1 a\np 2 b", lag: 1) == Skips { runs: [[3]], doubtful: [] }
}

test "a later publication or withdrawal shows that the mirror went past an event" {
  (later, mirror) = each(("publish q 1 c", "q 1 c"), ("withdraw q 1", "q 1 b withdrawn"))
  expect skips_at("publish q 1 b, publish p 1 a, {later}", mirror)
    == Skips { runs: [[2]], doubtful: [] }
}

test "an entry that's foreign, or that the mirror could have had earlier, doesn't show that" {
  (later, mirror) = each(
    ("publish q 1 b", "q 1 b"),
    ("withdraw q 1, restore q 1", "q 1 b"),
    ("remove q 1", ""),
    ("publish q 1 c", "q 1 c withdrawn"),
  )
  expect skips_at("publish q 1 b, publish p 1 a, {later}", mirror)
    == Skips { runs: [], doubtful: [2] }
}

test "later events leave doubt only if they'd give the checksum and then the mark" {
  actions = "publish p 1 a, withdraw p 1, publish p 1 b"
  expect skips_of("{actions}, publish p 1 a, withdraw p 1", "p 1 a withdrawn", lag: 2)
    == Skips { runs: [], doubtful: [3] }
  expect skips_of("{actions}, withdraw p 1, publish p 1 a", "p 1 a withdrawn", lag: 2)
    == Skips { runs: [[3]], doubtful: [], in_lag: [5] }
}

test "a restoration that changed nothing in the registry may have undone a withdrawal" {
  expect skips_of("publish p 1 a, withdraw p 1, publish p 1 b, restore p 1", "p 1 a", lag: 2)
    == Skips { runs: [], doubtful: [2], in_lag: [3] }
}

test "each removal of a package is missed, back to its oldest file that the mirror kept" {
  (first, second) = each(("p 1 a", "p 2 b"), ("p 2 b", "p 1 a"))
  actions = "publish p 1 c, publish {first}, remove-package p, remove-package p, publish {second}"
  expect runs_of("{actions}, remove-package p", "p 1 a\np 2 b") == "[[3, 4], [6]]"
}

test "a run can take in some of the events that could have given an entry, but not all" {
  (twice, mirror) = each(("publish p 1 b", "p 1 b"), ("withdraw p 1", "p 1 a withdrawn"))
  expect runs_of("publish p 1 a, publish q 1 c, {twice}, {twice}, publish q 2 d", mirror)
    == "[[2], [5]]"
  expect runs_of("publish p 1 a, {twice}, publish q 1 c, {twice}, publish q 2 d", mirror)
    == "[[3, 5]]"
  expect runs_of("publish p 1 a, publish q 1 c, {twice}, publish q 2 d, {twice}", mirror)
    == "[[2, 4]]"
}

test "a withdrawn entry needs a publication and then a withdrawal, in that order" {
  late = "publish q 1 c, publish p 1 a, publish q 2 d, withdraw p 1, publish p 1 a"
  expect runs_of(late, "p 1 a withdrawn") == "[[1], [3], [5]]"

  early = "publish p 1 b, withdraw p 1, publish p 1 a, publish q 1 c, withdraw p 1, remove p 1"
  expect runs_of(early, "p 1 a withdrawn") == "[[4], [6]]"
}
