import ./registry
import ./samples { events_of, listing_of }

const four_files = "1 publish p 1 a\n2 publish p 2 b\n3 publish p 3 c\n4 publish p 4 d\n"

fn fit_of(journal: Str, mirror: Str) -> Fit {
  best(registry.replay(events_of(journal)), listing_of(mirror))
}

test "a copy is placed where it stopped, though its entries stay correct" {
  expect fit_of(four_files, "p 1 a\np 2 b") == Fit { position: 2, earliest: 2, explained: 2 }
}

test "an empty mirror is at the start" {
  expect fit_of(each("", four_files), "") == Fit { position: 0, earliest: 0, explained: 0 }
}

test "a long gap doesn't hide how far the mirror got" {
  expect fit_of(four_files, "p 4 d") == Fit { position: 4, earliest: 4, explained: 1 }
}

test "of states that are the same, the latest is chosen" {
  journal = "1 publish p 1 a\n2 withdraw p 1\n3 restore p 1\n4 publish p 2 b"
  expect fit_of(journal, "p 1 a") == Fit { position: 3, earliest: 1, explained: 1 }
}

test "one new file doesn't outweigh two that were removed before it" {
  journal = "1 publish p 1 a\n2 publish p 2 b\n3 remove-package p\n4 publish q 1 c"
  expect fit_of(journal, "p 1 a\np 2 b\nq 1 c") == Fit { position: 2, earliest: 2, explained: 2 }
}
