fn is_match(pattern: Str, name: Str) -> Bool { Pattern(pattern).matches(name) }

test is_match {
  "left", "left"              => true
  "left", "left-pad"          => false
  "left", "Left"              => false
  "left*", "left"             => true
  "left*", "cleft"            => false
  "*-win*", "1.0-win.zip"     => true
  "ab*ba", "aba"              => false
  "1.?", "1.0"                => false
  "[ab]", "a"                 => false
  `?[a]\*`, `?[a]\b`          => true
  "*\u{e9}*", "caf\u{e9}-bar" => true
  "*\u{e9}*", "caf\u{e8}-bar" => false
}

fn matches_slowly(pattern: [Char], name: [Char]) -> Bool {
  first = pattern.first() else return name.is_empty()
  if first != '*' {
    return name.first() == first and matches_slowly(pattern[1..], name[1..])
  }

  matches_slowly(pattern[1..], name) or not name.is_empty() and matches_slowly(pattern, name[1..])
}

fn words_up_to(length: Int, alphabet: [Char]) -> List<Text> {
  if length == 0 { return [""] }
  [""] + words_up_to(length - 1, alphabet).flat_map(word => alphabet.map(char => "{word}{char}"))
}

test "every short pattern matches the names that trying each run of characters finds" {
  names = words_up_to(5, ['a', '\u{e9}'])
  for pattern in words_up_to(6, ['a', '\u{e9}', '*']) {
    expect "{Pattern(pattern)}" == pattern
    for name in names {
      expect is_match(pattern, name) == matches_slowly(pattern.char_list(), name.char_list())
    }
  }
}

test "many stars don't make a near miss slow" {
  expect not is_match("{"*a".repeat(100)}*b*", "a".repeat(10_000))
}
