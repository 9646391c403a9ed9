// The three views and the exit codes, for a mirror with no rules and no serial to stop at.
import server/scenarios { run_command, start_command }
import ../main { outcome_of, printed, with_example, with_files }
import ../model/drawn { History, Step }
import ../model/slow

test "the example has lag, a skipped run and a foreign entry" with scenarios {
  with_example(() => {
    expect run_command("journal mirror") == printed(1, """
      BROKEN: delay can't explain 3 files.
      Position: 110, which explains 4 of 6 entries.
      Lag: 2 events (111-112), which alone leaves 2 files out of date.

      Skipped runs of events:
        104-107 (4 events, 2 plainly missed)
          104 remove-package lef-pad
          107 publish parser 2.1 c2c1

      Files that those left wrong:
        lef-pad 1.0 bad0: correct at 103
        parser 2.1 is missing: correct at 0-106

      Foreign entries:
        zip 3.0 ffff: the journal never had this checksum

      Repairs:
        delete lef-pad 1.0
        withdraw left-pad 1.1
        fetch parser 2.1 c2c1
        fetch parser 2.3 c2c3
        fetch zip 3.0 d3d0
      """)
  })
}

test "the repair list or the spans can be printed alone, with the same exit code" with scenarios {
  with_example(() => {
    expect run_command("journal mirror --show repairs") == printed(1, """
      delete lef-pad 1.0
      withdraw left-pad 1.1
      fetch parser 2.1 c2c1
      fetch parser 2.3 c2c3
      fetch zip 3.0 d3d0
      """)
    expect run_command("journal mirror --show spans") == printed(1, """
      lef-pad 1.0 bad0: correct at 103
      left-pad 1.0 a1a0: correct at 101-112
      left-pad 1.1 a1a1: correct at 108-110
      parser 2.0 c2c0: correct at 102-104, 106-112
      parser 2.2 c2c2: correct at 110-112
      zip 3.0 ffff: never correct
      """)
  })
}

test "a current mirror needs no repairs" with scenarios {
  with_files("5 publish pad 1 aa\n7 withdraw pad 1\n9 restore pad 1\n", "pad 1 AA\n", () => {
    expect run_command("journal mirror") == printed(0, """
      CURRENT: the mirror matches the registry.
      Position: 9, which explains 1 of 1 entry. The earliest that fits as well is 5.
      Lag: none.
      """)
  })
}

test "says why an entry is foreign, and when one that's ahead is correct" with scenarios {
  journal = """
    10 publish p 1 a
    20 publish p 2 b
    30 publish p 3 c
    40 remove-package p
    50 publish q 1 d
    60 withdraw q 1
    70 restore q 1
    """
  with_files(journal, "p 1 a\np 2 b\np 3 c withdrawn\nq 1 d\nr 1 b\n", () => {
    expect run_command("journal mirror") == printed(1, """
      BROKEN: delay can't explain 3 files.
      Position: 30, which explains 2 of 5 entries. The earliest that fits as well is 20.
      Lag: 4 events (40-70), which alone leaves 2 files out of date.

      Events in the lag that were plainly missed:
        40 remove-package p

      Entries ahead of the position:
        q 1 d: correct at 50, 70

      Foreign entries:
        p 3 c withdrawn: the file was never withdrawn with this checksum
        r 1 b: this checksum belongs to p 2

      Repairs:
        delete p 1
        delete p 2
        delete p 3
        delete r 1
      """)
  })
}

test "the deletion of a name with an invisible character is spelled out" with scenarios {
  with_files("1 publish left 1.0 aa11\n", "left 1.0 aa11\nle\u{200b}ft 1.0 ffff\n", () => {
    expect run_command("journal mirror") == printed(1, """
      BROKEN: delay can't explain 1 file.
      Position: 1, which explains 1 of 2 entries.
      Lag: none.

      Foreign entries:
        le\u{200b}ft 1.0 ffff: the journal never had this checksum

      Repairs with characters outside ASCII:
        delete le\\u\{200b}ft 1.0

      Repairs:
        delete le\u{200b}ft 1.0
      """)
  })
}

test "a look-alike name is spelled out in the report, and exact in the other views" with scenarios {
  journal = """
    1 publish left 1.0 aa11
    2 publish l\u{435}ft 1.0 bad0
    3 remove-package l\u{435}ft
    4 publish zip 1.0 cc33
    5 publish caf\u{e9} 2.0-\u{1f4e6} dd44
    """
  with_files(journal, "left 1.0 aa11\nl\u{435}ft 1.0 bad0\n", () => {
    expect run_command("journal mirror") == printed(0, """
      BEHIND: the mirror is a faithful copy of a past state.
      Position: 2, which explains 2 of 2 entries.
      Lag: 3 events (3-5), which alone leaves 3 files out of date.

      Repairs with characters outside ASCII:
        delete l\\u\{435}ft 1.0
        fetch caf\\u\{e9} 2.0-\\u\{1f4e6} dd44

      Repairs:
        delete l\u{435}ft 1.0
        fetch caf\u{e9} 2.0-\u{1f4e6} dd44
        fetch zip 1.0 cc33
      """)
    expect run_command("journal mirror --show repairs") == printed(0, """
      delete l\u{435}ft 1.0
      fetch caf\u{e9} 2.0-\u{1f4e6} dd44
      fetch zip 1.0 cc33
      """)
    expect run_command("journal mirror --show spans") == printed(0, """
      left 1.0 aa11: correct at 1-5
      l\u{435}ft 1.0 bad0: correct at 2
      """)
  })
}

test "the command's report and exit code are the model's" (
  history: History,
  stop: u8,
  damage: List<Step>,
) with scenarios {
  case = slow.case_of(history, stop, damage)
  with_files(case.journal, case.listing, () => {
    expect run_command("journal mirror") == outcome_of(case)
  })
}

test "lost output has its own exit code" with scenarios {
  with_files("1 publish pad 1 aa\n", "", () => {
    process = start_command("journal mirror")
    process.close_output()
    expect process.wait_for_exit(1m) == 3
  })
}
