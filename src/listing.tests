import ./samples { file, listing_of }

test "reads entries, and passes over blank lines" {
  expect listing_of("pad 1.0 AA\n\n  pad\t1.1 bb withdrawn") == Map.of_pairs([
    (file("pad", "1.0"), Entry { checksum: "aa" }),
    (file("pad", "1.1"), Entry { checksum: "bb", is_withdrawn: true }),
  ])
}

test "a line with the wrong words is refused" {
  line = each("pad", "pad 1.0", "pad 1.0 aa yanked", "pad 1.0 aa withdrawn x")
  expect listing_of(line) fails Problem.malformed
}

test "a file may be listed twice only if both lines agree" {
  expect listing_of("pad 1.0 aa\npad 1.0 AA").size == 1
  expect listing_of("pad 1.0 aa\npad 1.0 {each("bb", "aa withdrawn")}") fails Problem.conflicting
}

test "a mirror can't hide a file in a comment" { expect listing_of("#pad 1.0 aa").size == 1 }
