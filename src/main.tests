// These tests run the real main on a simulated machine.
import server/scenarios { CommandResult, run_command, start_command }
import ./model { History, RuleList, Step }

pub const example_journal = embed "../example/journal.txt"
pub const example_mirror = embed "../example/mirror.txt"
pub const example_rules = embed "../example/carried.txt"

pub const two_files = "1 publish left 1.0 aa11\n2 publish left-pad 1.0 bb22\n"

pub const five_events = """
  1 publish left 1.0 aa11
  2 publish zip 1.0 cc33
  3 publish left 1.1 aa12
  4 withdraw zip 1.0
  5 publish zip 1.1 cc34
  """

// Runs the scene on a machine with the files `journal` and `mirror`. A multi-line string has no
// final newline, so the journal is given one. A test that needs it cut off writes the file itself.
pub fn with_files(journal: Str, mirror: Str, scene: fn()) {
  ending = if journal.is_empty() or journal.ends_with("\n") { "" } else { "\n" }
  ended = journal + ending
  scenarios.run(main, autostart: false, files: [("journal", ended), ("mirror", mirror)], scene)
}

// The same, with the file `rules` too.
pub fn with_rules(journal: Str, mirror: Str, rules: [u8], scene: fn()) {
  with_files(journal, mirror, () => {
    scenarios.write_file("rules", rules)
    scene()
  })
}

pub fn with_example(scene: fn()) {
  with_files(example_journal.utf8_lossy(), example_mirror.utf8_lossy(), scene)
}

pub fn printed(exit_code: u8, lines: Str) -> CommandResult {
  CommandResult { exit_code, stdout: "{lines}\n" }
}

pub fn refused(message: Str) -> CommandResult {
  CommandResult { exit_code: 2, stderr: "mirrorcheck: {message}\n" }
}

pub fn cut_off(name: Str, line_number: Int) -> CommandResult {
  refused("{name}:{line_number}: the last line has no newline, so the input may have been cut off")
}

pub const no_events = "journal: the journal has no events, so there's nothing to compare with"

// What the command should give for a case of the model.
pub fn outcome_of(case: model.Case) -> CommandResult {
  if case.journal.is_empty() { return refused(no_events) }
  exit_code: u8 = if case.report.starts_with("BROKEN") { 1 } else { 0 }
  CommandResult { exit_code, stdout: case.report }
}

test "the listing comes from a file or from standard input" with scenarios {
  with_files("1 publish pad 1 aa\r\n2 publish pad 2 bb\n", "pad 1 aa\r\n", () => {
    expected = printed(0, """
      BEHIND: the mirror is a faithful copy of a past state.
      Position: 1, which explains 1 of 1 entry.
      Lag: 1 event (2), which alone leaves 1 file out of date.

      Repairs:
        fetch pad 2 bb
      """)
    expect run_command("journal mirror") == expected
    expect run_command("journal -", input: "pad 1 aa\n") == expected
  })
}

test "a byte-order mark is dropped, but only at an input's start" with scenarios {
  with_files("\u{feff}1 publish pad 1 aa\n", "\u{feff}pad 1 aa\n\u{feff}pad 1 aa\n", () => {
    expect run_command("journal mirror --show repairs") == printed(1, "delete \u{feff}pad 1")
  })
}

test "a current mirror needs no repairs" with scenarios {
  with_files("5 publish pad 1 aa\n7 withdraw pad 1\n9 restore pad 1\n", "pad 1 AA\n", () => {
    expect run_command("journal mirror") == printed(0, """
      CURRENT: the mirror matches the registry.
      Position: 9, which explains 1 of 1 entry. The earliest that fits as well is 5.
      Lag: none.
      """)
  })
}

test "the example has lag, a skipped run and a foreign entry" with scenarios {
  with_example(() => {
    expect run_command("journal mirror") == printed(1, """
      BROKEN: delay can't explain 3 files.
      Position: 110, which explains 4 of 6 entries.
      Lag: 2 events (111-112), which alone leaves 2 files out of date.

      Skipped runs of events:
        104-107 (4 events, 2 plainly missed)
          104 remove-package lef-pad
          107 publish parser 2.1 c2c1

      Files that those left wrong:
        lef-pad 1.0 bad0: correct at 103
        parser 2.1 is missing: correct at 0-106

      Foreign entries:
        zip 3.0 ffff: the journal never had this checksum

      Repairs:
        delete lef-pad 1.0
        withdraw left-pad 1.1
        fetch parser 2.1 c2c1
        fetch parser 2.3 c2c3
        fetch zip 3.0 d3d0
      """)
  })
}

test "the repair list or the spans can be printed alone, with the same exit code" with scenarios {
  with_example(() => {
    expect run_command("journal mirror --show repairs") == printed(1, """
      delete lef-pad 1.0
      withdraw left-pad 1.1
      fetch parser 2.1 c2c1
      fetch parser 2.3 c2c3
      fetch zip 3.0 d3d0
      """)
    expect run_command("journal mirror --show spans") == printed(1, """
      lef-pad 1.0 bad0: correct at 103
      left-pad 1.0 a1a0: correct at 101-112
      left-pad 1.1 a1a1: correct at 108-110
      parser 2.0 c2c0: correct at 102-104, 106-112
      parser 2.2 c2c2: correct at 110-112
      zip 3.0 ffff: never correct
      """)
  })
}

test "says why an entry is foreign, and when one that's ahead is correct" with scenarios {
  journal = """
    10 publish p 1 a
    20 publish p 2 b
    30 publish p 3 c
    40 remove-package p
    50 publish q 1 d
    60 withdraw q 1
    70 restore q 1
    """
  with_files(journal, "p 1 a\np 2 b\np 3 c withdrawn\nq 1 d\nr 1 b\n", () => {
    expect run_command("journal mirror") == printed(1, """
      BROKEN: delay can't explain 3 files.
      Position: 30, which explains 2 of 5 entries. The earliest that fits as well is 20.
      Lag: 4 events (40-70), which alone leaves 2 files out of date.

      Events in the lag that were plainly missed:
        40 remove-package p

      Entries ahead of the position:
        q 1 d: correct at 50, 70

      Foreign entries:
        p 3 c withdrawn: the file was never withdrawn with this checksum
        r 1 b: this checksum belongs to p 2

      Repairs:
        delete p 1
        delete p 2
        delete p 3
        delete r 1
      """)
  })
}

// This mirror may have missed only event 4, and applied both 1 and 5.
test "an event that a later one may have undone isn't called plainly missed" with scenarios {
  journal = """
    1 publish p 1 a1
    2 publish s 1 b1
    3 publish s 2 b2
    4 remove-package s
    5 remove p 1
    6 publish q 1 c1
    """
  with_files(journal, "s 1 b1\ns 2 b2\nq 1 c1\n", () => {
    expect run_command("journal mirror") == printed(1, """
      BROKEN: delay can't explain 2 files.
      Position: 3, which explains 2 of 3 entries.
      Lag: 3 events (4-6), which alone leaves 2 files out of date.

      Events that may have been skipped:
        1 publish p 1 a1

      Files that those left wrong:
        p 1 is missing: correct at 0, 5-6

      Events in the lag that were plainly missed:
        4 remove-package s

      Entries ahead of the position:
        q 1 c1: correct at 6

      Repairs:
        delete s 1
        delete s 2
      """)
  })
}

// This mirror skipped event 2, applied event 3, and hasn't reached event 4 yet.
test "an event that the mirror may not have reached isn't called plainly missed" with scenarios {
  journal = "1 publish p 1 aa\n2 withdraw p 1\n3 publish q 1 bb\n4 remove p 1\n"
  with_files(journal, "p 1 aa\nq 1 bb\n", () => {
    text = run_command("journal mirror").stdout
    expect not text.contains("plainly missed)\n    4 remove p 1\n")
    expect text.contains("Events that may have been skipped:\n  4 remove p 1\n")
  })
}

// This mirror skipped the withdrawal, and no later event could have undone it.
test "a later event about the same file doesn't hide a skip" with scenarios {
  later = each("4 publish q 2 cc\n5 publish p 1 dd", "4 remove p 1", "4 withdraw p 1")
  journal = "1 publish p 1 aa\n2 withdraw p 1\n3 publish q 1 bb\n{later}\n"
  with_files(journal, "p 1 aa\nq 1 bb\n", () => {
    expect run_command("journal mirror").stdout
      .contains("Skipped runs of events:\n  2 (1 event, 1 plainly missed)\n    2 withdraw p 1\n")
  })
}

test "a skipped removal doesn't pass for ordinary lag" with scenarios {
  journal = "1 publish bad 1 aa\n2 publish bad 2 bb\n3 remove-package bad\n4 publish q 1 cc\n"
  with_files(journal, "bad 1 aa\nbad 2 bb\nq 1 cc\n", () => {
    expect run_command("journal mirror").stdout
      .contains("Events in the lag that were plainly missed:\n  3 remove-package bad\n\n")
  })
}

// The mirror has p 1, so it applied event 2.
test "two gaps aren't joined across a publication that the mirror has" with scenarios {
  journal = "1 publish q 1 aa\n2 publish p 1 bb\n3 remove p 1\n4 publish q 2 cc\n"
  with_files(journal, "p 1 bb\nq 2 cc\n", () => {
    expect run_command("journal mirror").stdout.contains("""
      Skipped runs of events:
        1 (1 event, 1 plainly missed)
          1 publish q 1 aa
        3 (1 event, 1 plainly missed)
          3 remove p 1
      """)
  })
}

test "only the case of a hex checksum is ignored" with scenarios {
  (published, held, is_same) = each(
    ("ab12", "AB12", true),
    ("SHA256:Ab12", "sha256:aB12", true),
    ("Zm9v:", "Zm9v:", true),
    ("Zm9v:", "zm9v:", false),
    ("Zm9v", "zm9v", false),
    ("AB:Zm9v", "ab:Zm9v", false),
    ("sha256:ab12", "ab12", false),
    ("0ab12", "ab12", false),
  )
  with_files("1 publish pad 1 {published}\n", "pad 1 {held}\n", () => {
    outcome = run_command("journal mirror")
    expect outcome.exit_code == if is_same { 0 } else { 1 }
    expect outcome.stdout.contains("pad 1 {held}: the journal never had this checksum") != is_same
  })
}

test "a very long line is read whole" with scenarios {
  long = "x".repeat(100_000)
  with_files("1 publish pad 1 {long}a\n", "pad 1 {long}b\n", () => {
    expect run_command("journal mirror --show repairs") == printed(1, "fetch pad 1 {long}a")
  })
}

test "the command's report and exit code are the model's" (
  history: History,
  stop: u8,
  damage: List<Step>,
) with scenarios {
  case = model.case_of(history, stop, damage)
  with_files(case.journal, case.listing, () => {
    expect run_command("journal mirror") == outcome_of(case)
  })
}

test "a line that ends in CRLF is whole" with scenarios {
  journal = "{two_files}3 remove-package left-pad\n".replace("\n", "\r\n")
  with_files(journal, "left 1.0 aa11\r\n", () => {
    expect run_command("journal mirror") == printed(0, """
      CURRENT: the mirror matches the registry.
      Position: 3, which explains 1 of 1 entry. The earliest that fits as well is 1.
      Lag: none.
      """)
  })
}

test "an empty listing is merely behind" with scenarios {
  with_files(two_files, "", () => {
    expect run_command(each("journal mirror", "journal -")) == printed(0, """
      BEHIND: the mirror is a faithful copy of a past state.
      Position: 0, which explains 0 of 0 entries.
      Lag: 2 events (1-2), which alone leaves 2 files out of date.

      Repairs:
        fetch left 1.0 aa11
        fetch left-pad 1.0 bb22
      """)
  })
}

test "the deletion of a name with an invisible character is spelled out" with scenarios {
  with_files("1 publish left 1.0 aa11\n", "left 1.0 aa11\nle\u{200b}ft 1.0 ffff\n", () => {
    expect run_command("journal mirror") == printed(1, """
      BROKEN: delay can't explain 1 file.
      Position: 1, which explains 1 of 2 entries.
      Lag: none.

      Foreign entries:
        le\u{200b}ft 1.0 ffff: the journal never had this checksum

      Repairs with characters outside ASCII:
        delete le\\u\{200b}ft 1.0

      Repairs:
        delete le\u{200b}ft 1.0
      """)
  })
}

test "a look-alike name is spelled out in the report, and exact in the other views" with scenarios {
  journal = """
    1 publish left 1.0 aa11
    2 publish l\u{435}ft 1.0 bad0
    3 remove-package l\u{435}ft
    4 publish zip 1.0 cc33
    5 publish caf\u{e9} 2.0-\u{1f4e6} dd44
    """
  with_files(journal, "left 1.0 aa11\nl\u{435}ft 1.0 bad0\n", () => {
    expect run_command("journal mirror") == printed(0, """
      BEHIND: the mirror is a faithful copy of a past state.
      Position: 2, which explains 2 of 2 entries.
      Lag: 3 events (3-5), which alone leaves 3 files out of date.

      Repairs with characters outside ASCII:
        delete l\\u\{435}ft 1.0
        fetch caf\\u\{e9} 2.0-\\u\{1f4e6} dd44

      Repairs:
        delete l\u{435}ft 1.0
        fetch caf\u{e9} 2.0-\u{1f4e6} dd44
        fetch zip 1.0 cc33
      """)
    expect run_command("journal mirror --show repairs") == printed(0, """
      delete l\u{435}ft 1.0
      fetch caf\u{e9} 2.0-\u{1f4e6} dd44
      fetch zip 1.0 cc33
      """)
    expect run_command("journal mirror --show spans") == printed(0, """
      left 1.0 aa11: correct at 1-5
      l\u{435}ft 1.0 bad0: correct at 2
      """)
  })
}

test "lost output has its own exit code" with scenarios {
  with_files("1 publish pad 1 aa\n", "", () => {
    process = start_command("journal mirror")
    process.close_output()
    expect process.wait_for_exit(1m) == 3
  })
}
