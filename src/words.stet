// What the journal, the listing and the rules have in common: each line is a list of words. The
// first two also spell checksums alike.

pub table Problem | message: Str {
  not_utf8        | "the line isn't UTF-8"
  unsafe_to_print | "the line has a control character"
}

spec fn is_safe(text: Str) -> Bool {
  every char in text.chars { char == '\t' or not char.is_unsafe_to_print() }
}

pub spec fn is_printable(line: [u8]) -> Bool { line.utf8() is some(text) and is_safe(text) }

// The words end up in a report on the operator's terminal, and a mirror isn't trusted, so a line
// with anything that could move the cursor or reorder text is refused. Invisible characters aren't.
pub fn of(line: [u8]) -> List<Str> {
  claim succeeds == is_printable(line)
  claim if succeeds {
    result.size == line.word_list().size
      and every index, word in result { word.bytes == line.word_list()[index] }
  }

  text = line.utf8() else fail Problem.not_utf8
  for char in text.chars {
    invariant is_safe(text) == is_safe(_rest)

    if char != '\t' and char.is_unsafe_to_print() { fail Problem.unsafe_to_print }
  }

  text.words().list()
}

// One or more hex digits, alone or after a prefix such as "sha256:".
pub spec fn is_hex(word: [u8]) -> Bool {
  any start in 0..word.size {
    (start == 0 or word[start - 1] == ':')
      and every at in start..word.size { word[at] is '0'..='9' | 'a'..='f' | 'A'..='F' }
  }
}

// What a word stands for as a checksum.
pub spec fn normalized(word: [u8]) -> [u8] {
  if is_hex(word) { word.map(byte => byte.lower_ascii()) } else { word }
}

// Tools disagree on the case of hex digits, but case matters in base64. So only a digest that's all
// hex is put in lower case, along with any prefix such as "sha256:".
pub fn checksum(word: Str) -> Text {
  claim result.bytes == normalized(word)

  (before, after) = word.cut_last(':')
  digest = after else before
  if not digest.is_empty() and digest.bytes.all(byte => byte.to_digit(16) is not none) {
    word.lower_ascii()
  } else {
    word
  }
}

// A mirror's bad checksum can't pass for a good one that's spelled otherwise, except by the case of
// a hex one.
pub proof fn checksums_stay_apart(a: Str, b: Str) {
  claim (checksum(a) == checksum(b))
    == (a == b or is_hex(a) and is_hex(b) and a.lower_ascii() == b.lower_ascii())
}

expect of(" a\tb  c ") == ["a", "b", "c"]
expect of("").is_empty()
expect of([0xff]) fails Problem.not_utf8
expect of("a \u{1b}[2J") fails Problem.unsafe_to_print
expect of("a\u{202e}b") fails Problem.unsafe_to_print

expect checksum("AB12") == "ab12"
expect checksum("SHA256:AB12") == "sha256:ab12"
expect checksum("sha512-Zm9vYg==") == "sha512-Zm9vYg=="
expect checksum("Zm9v:") == "Zm9v:"
expect checksum("AB:Zm9v") == "AB:Zm9v"
