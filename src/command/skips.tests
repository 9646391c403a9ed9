// What the report says about events that the mirror skipped.
import server/scenarios { run_command }
import ../main { printed, with_files }

// This mirror may have missed only event 4, and applied both 1 and 5.
test "an event that a later one may have undone isn't called plainly missed" with scenarios {
  journal = """
    1 publish p 1 a1
    2 publish s 1 b1
    3 publish s 2 b2
    4 remove-package s
    5 remove p 1
    6 publish q 1 c1
    """
  with_files(journal, "s 1 b1\ns 2 b2\nq 1 c1\n", () => {
    expect run_command("journal mirror") == printed(1, """
      BROKEN: delay can't explain 2 files.
      Position: 3, which explains 2 of 3 entries.
      Lag: 3 events (4-6), which alone leaves 2 files out of date.

      Events that may have been skipped:
        1 publish p 1 a1

      Files that those left wrong:
        p 1 is missing: correct at 0, 5-6

      Events in the lag that were plainly missed:
        4 remove-package s

      Entries ahead of the position:
        q 1 c1: correct at 6

      Repairs:
        delete s 1
        delete s 2
      """)
  })
}

// This mirror skipped event 2, applied event 3, and hasn't reached event 4 yet.
test "an event that the mirror may not have reached isn't called plainly missed" with scenarios {
  journal = "1 publish p 1 aa\n2 withdraw p 1\n3 publish q 1 bb\n4 remove p 1\n"
  with_files(journal, "p 1 aa\nq 1 bb\n", () => {
    text = run_command("journal mirror").stdout
    expect not text.contains("plainly missed)\n    4 remove p 1\n")
    expect text.contains("Events that may have been skipped:\n  4 remove p 1\n")
  })
}

// This mirror skipped the withdrawal, and no later event could have undone it.
test "a later event about the same file doesn't hide a skip" with scenarios {
  later = each("4 publish q 2 cc\n5 publish p 1 dd", "4 remove p 1", "4 withdraw p 1")
  journal = "1 publish p 1 aa\n2 withdraw p 1\n3 publish q 1 bb\n{later}\n"
  with_files(journal, "p 1 aa\nq 1 bb\n", () => {
    expect run_command("journal mirror").stdout
      .contains("Skipped runs of events:\n  2 (1 event, 1 plainly missed)\n    2 withdraw p 1\n")
  })
}

test "a skipped removal doesn't pass for ordinary lag" with scenarios {
  journal = "1 publish bad 1 aa\n2 publish bad 2 bb\n3 remove-package bad\n4 publish q 1 cc\n"
  with_files(journal, "bad 1 aa\nbad 2 bb\nq 1 cc\n", () => {
    expect run_command("journal mirror").stdout
      .contains("Events in the lag that were plainly missed:\n  3 remove-package bad\n\n")
  })
}

// The mirror has p 1, so it applied event 2.
test "two gaps aren't joined across a publication that the mirror has" with scenarios {
  journal = "1 publish q 1 aa\n2 publish p 1 bb\n3 remove p 1\n4 publish q 2 cc\n"
  with_files(journal, "p 1 bb\nq 2 cc\n", () => {
    expect run_command("journal mirror").stdout.contains("""
      Skipped runs of events:
        1 (1 event, 1 plainly missed)
          1 publish q 1 aa
        3 (1 event, 1 plainly missed)
          3 remove p 1
      """)
  })
}
