// The forms of input that the command accepts.
import server/scenarios { run_command }
import ../main { printed, two_files, with_files }

test "the listing comes from a file or from standard input" with scenarios {
  with_files("1 publish pad 1 aa\r\n2 publish pad 2 bb\n", "pad 1 aa\r\n", () => {
    expected = printed(0, """
      BEHIND: the mirror is a faithful copy of a past state.
      Position: 1, which explains 1 of 1 entry.
      Lag: 1 event (2), which alone leaves 1 file out of date.

      Repairs:
        fetch pad 2 bb
      """)
    expect run_command("journal mirror") == expected
    expect run_command("journal -", input: "pad 1 aa\n") == expected
  })
}

test "an empty listing is merely behind" with scenarios {
  with_files(two_files, "", () => {
    expect run_command(each("journal mirror", "journal -")) == printed(0, """
      BEHIND: the mirror is a faithful copy of a past state.
      Position: 0, which explains 0 of 0 entries.
      Lag: 2 events (1-2), which alone leaves 2 files out of date.

      Repairs:
        fetch left 1.0 aa11
        fetch left-pad 1.0 bb22
      """)
  })
}

test "a line that ends in CRLF is whole" with scenarios {
  journal = "{two_files}3 remove-package left-pad\n".replace("\n", "\r\n")
  with_files(journal, "left 1.0 aa11\r\n", () => {
    expect run_command("journal mirror") == printed(0, """
      CURRENT: the mirror matches the registry.
      Position: 3, which explains 1 of 1 entry. The earliest that fits as well is 1.
      Lag: none.
      """)
  })
}

test "a byte-order mark is dropped, but only at an input's start" with scenarios {
  with_files("\u{feff}1 publish pad 1 aa\n", "\u{feff}pad 1 aa\n\u{feff}pad 1 aa\n", () => {
    expect run_command("journal mirror --show repairs") == printed(1, "delete \u{feff}pad 1")
  })
}

test "a very long line is read whole" with scenarios {
  long = "x".repeat(100_000)
  with_files("1 publish pad 1 {long}a\n", "pad 1 {long}b\n", () => {
    expect run_command("journal mirror --show repairs") == printed(1, "fetch pad 1 {long}a")
  })
}

test "only the case of a hex checksum is ignored" with scenarios {
  (published, held, is_same) = each(
    ("ab12", "AB12", true),
    ("SHA256:Ab12", "sha256:aB12", true),
    ("Zm9v:", "Zm9v:", true),
    ("Zm9v:", "zm9v:", false),
    ("Zm9v", "zm9v", false),
    ("AB:Zm9v", "ab:Zm9v", false),
    ("sha256:ab12", "ab12", false),
    ("0ab12", "ab12", false),
  )
  with_files("1 publish pad 1 {published}\n", "pad 1 {held}\n", () => {
    outcome = run_command("journal mirror")
    expect outcome.exit_code == if is_same { 0 } else { 1 }
    expect outcome.stdout.contains("pad 1 {held}: the journal never had this checksum") != is_same
  })
}

test "a line may be repeated in another case, and hex is printed in lower case" with scenarios {
  journal = "1 publish left 1.0 SHA256:AB12\n2 publish left 1.1 Zm9v\n3 publish zip 1.0 cc33\n"
  mirror = "left 1.0 sha256:ab12\nleft 1.1 zm9v\nzip 1.0 CC33 withdrawn\nleft 1.0 Sha256:aB12\n"
  with_files(journal, "", () => {
    expect run_command("journal -", input: mirror) == printed(1, """
      BROKEN: delay can't explain 2 files.
      Position: 3, which explains 1 of 3 entries. The earliest that fits as well is 1.
      Lag: none.

      Foreign entries:
        left 1.1 zm9v: the journal never had this checksum
        zip 1.0 cc33 withdrawn: the file was never withdrawn with this checksum

      Repairs:
        fetch left 1.1 Zm9v
        restore zip 1.0
      """)
  })
}
