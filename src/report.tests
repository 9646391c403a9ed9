import ./registry { replay }
import ./samples { events_of, listing_of }
import ./sections { lines_under }

fn report_on(journal: Str, listing: Str) -> Text {
  render(:report, Comparison(replay(events_of(journal)), listing_of(listing)))
}

const spelled_title = "Repairs with characters outside ASCII:"

// Turns each `\u{…}` back into its character, and checks that it's in its one right form.
fn read_back(spelled: Str) -> Text {
  parts = spelled.split_text(`\u{`).list()
  var line: Text = parts[0]
  for part in parts[1..] {
    (digits, some(rest)) = part.cut('}') else panic("no closing brace: {spelled}")
    code = digits.parse_digits(16) else panic("not hex: {spelled}")
    expect code > 127 and digits == digits.lower_ascii() and not digits.starts_with("0")
    line.push_char(Char.of(u32(code)) else panic("not a character: {spelled}"))
    line.add(rest)
  }

  line
}

// Any word that an input may have, but for a backslash, which couldn't be read back.
fn word_of(chars: [Char]) -> Text {
  allowed = chars.filter(char => not char.is_unsafe_to_print() and char is not ' ' | '\\')
  "x" + allowed.map(char => "{char}").join("")
}

test "just the repairs that aren't ASCII are spelled out, in ASCII and in order" (
  files: List<(List<Char>, List<Char>, List<Char>, Bool)>,
) {
  var journal = "1 remove-package x\n", listing = ""
  for index, (package, name, checksum, is_published) in files {
    line = "{word_of(package)} {index}{word_of(name)} {word_of(checksum)}\n"
    if is_published { journal.add("{index + 2} publish {line}") } else { listing.add(line) }
  }

  text = report_on(journal, listing)
  spelled = lines_under(text, spelled_title)
  expect spelled.all(line => line.bytes.is_ascii())
  expect spelled.map(line => read_back(line))
    == lines_under(text, "Repairs:").filter(line => not line.bytes.is_ascii())
}

test "ASCII is left as it is, up to its last printable character" {
  expect lines_under(report_on("1 publish \\~\u{a0} \u{10ffff} aa", ""), spelled_title)
    == [`fetch \~\u{a0} \u{10ffff} aa`]
}
