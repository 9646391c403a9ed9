// A mirror that holds releases back, with `--up-to`.
import server/scenarios { CommandResult, run_command }
import ../main { five_events, printed, two_files, with_files, with_rules }

// The repairs

test "the repairs up to a serial leave out later releases" with scenarios {
  with_files(five_events, "left 1.0 aa11\n", () => {
    expect run_command("journal mirror --up-to {each("4", "04", "+4")} --show repairs")
      == printed(0, "fetch left 1.1 aa12\nfetch zip 1.0 cc33 withdrawn")
  })
}

test "a serial in a gap is in the heading as it was given" with scenarios {
  journal = """
    5 publish left 1.0 aa11
    10 publish parser 2.0 bb20
    15 publish zip 1.0 cc33
    20 publish left 1.1 aa12
    30 publish parser 2.1 bb21
    40 publish zip 1.1 cc34
    """
  with_files(journal, "left 1.0 aa11\nleft 1.1 aa12\nzip 1.0 cc33\nzpi 1.0 ffff\n", () => {
    expect run_command("journal mirror --up-to 25") == printed(1, """
      BROKEN: delay can't explain 2 files.
      Position: 20, which explains 3 of 4 entries.
      Lag: 2 events (30-40), which alone leaves 2 files out of date.

      Skipped runs of events:
        10 (1 event, 1 plainly missed)
          10 publish parser 2.0 bb20

      Files that those left wrong:
        parser 2.0 is missing: correct at 0-5

      Foreign entries:
        zpi 1.0 ffff: the journal never had this checksum

      Repairs up to 25:
        delete zpi 1.0
        fetch parser 2.0 bb20
      """)
  })
}

test "a current mirror is taken back to the serial, and is still called current" with scenarios {
  journal = """
    1 publish left 1.0 aa11
    2 publish parser 2.0 bb20
    3 withdraw left 1.0
    4 publish parser 2.0 bb99
    5 publish zip 1.0 cc33
    """
  with_files(journal, "left 1.0 aa11 withdrawn\nparser 2.0 bb99\nzip 1.0 cc33\n", () => {
    expect run_command("journal mirror --up-to 2") == printed(0, """
      CURRENT: the mirror matches the registry.
      Position: 5, which explains 3 of 3 entries.
      Lag: none.

      Removed, replaced or withdrawn since 2:
        left 1.0 aa11: now withdrawn
        parser 2.0 bb20: replaced by bb99

      Repairs up to 2:
        delete zip 1.0
        restore left 1.0
        fetch parser 2.0 bb20
      """)
  })
}

test "a mirror that's at the serial has no repairs, and all of its lag" with scenarios {
  with_files(five_events, "left 1.0 aa11\nzip 1.0 cc33\n", () => {
    expect run_command("journal mirror --up-to 2") == printed(0, """
      BEHIND: the mirror is a faithful copy of a past state.
      Position: 2, which explains 2 of 2 entries.
      Lag: 3 events (3-5), which alone leaves 3 files out of date.

      Removed, replaced or withdrawn since 2:
        zip 1.0 cc33: now withdrawn
      """)
  })
}

test "repairs up to a serial are spelled out under the usual heading" with scenarios {
  journal = "7 publish caf\u{e9} 1.0 dd44\n8 publish left 1.0 aa11\n"
  with_files(journal, "caf\u{e9} 1.0 dd44\n", () => {
    expect run_command("journal mirror --up-to 0") == printed(0, """
      BEHIND: the mirror is a faithful copy of a past state.
      Position: 7, which explains 1 of 1 entry.
      Lag: 1 event (8), which alone leaves 1 file out of date.

      Repairs with characters outside ASCII:
        delete caf\\u\{e9} 1.0

      Repairs up to 0:
        delete caf\u{e9} 1.0
      """)
  })
}

test "with rules, the repairs aim at the part that was carried at the serial" with scenarios {
  journal = """
    1 publish left 1.0 aa11
    2 publish zip 1.0 cc33
    3 publish left 1.1 aa12
    4 withdraw left 1.0
    5 restore left 1.0
    6 publish left 1.2 aa13
    """
  with_rules(journal, "left 1.0 aa11\n", "include left\ndrop-withdrawn\n", () => {
    expect run_command("journal mirror --carries rules --up-to 4 --show repairs")
      == printed(0, "delete left 1.0\nfetch left 1.1 aa12")
  })
}

test "a later removal stops a fetch, and a later withdrawal doesn't" with scenarios {
  journal = "{two_files}3 withdraw left 1.0\n4 remove-package left-pad\n"
  with_rules(journal, "", "drop-withdrawn\n", () => {
    expect run_command("journal mirror --up-to 2 --show repairs {each("", "--carries rules")}")
      == CommandResult {
        stdout: "fetch left 1.0 aa11\n",
        stderr: "\nRemoved, replaced or withdrawn since 2:\n"
          + "  left 1.0 aa11: now withdrawn\n"
          + "  left-pad 1.0 bb22: removed, so the repairs leave it out\n",
      }
  })
}

test "under drop-withdrawn, a mark is restored and a later withdrawal is fetched" with scenarios {
  journal = """
    1 publish left 1.0 aa10
    2 publish left 1.1 aa11
    3 withdraw left 1.1
    4 restore left 1.1
    5 withdraw left 1.0
    """
  with_rules(journal, "left 1.1 aa11 withdrawn\n", "drop-withdrawn\n", () => {
    expect run_command("journal mirror --carries rules --up-to 4 --show repairs") == CommandResult {
      exit_code: 1,
      stdout: "fetch left 1.0 aa10\nrestore left 1.1\n",
      stderr: "\nRemoved, replaced or withdrawn since 4:\n  left 1.0 aa10: now withdrawn\n",
    }
  })
}

// The section on what was removed, replaced or withdrawn since

test "a removed package that the mirror keeps is named, though it has no repair" with scenarios {
  journal = "1 publish bad 1 aa\n2 publish ok 1 bb\n3 remove-package bad\n"
  with_files(journal, "bad 1 aa\nok 1 bb\n", () => {
    expect run_command("journal mirror --up-to 2") == printed(0, """
      BEHIND: the mirror is a faithful copy of a past state.
      Position: 2, which explains 2 of 2 entries.
      Lag: 1 event (3), which alone leaves 1 file out of date.

      Removed, replaced or withdrawn since 2:
        bad 1 aa: removed, but the mirror keeps it
      """)
  })
}

test "a later replacement or withdrawal is named, and a restoration isn't" with scenarios {
  journal = """
    1 publish caf\u{e9} 1.0 bad0
    2 publish left 1.0 aa10
    3 publish left 1.1 aa11
    4 publish zip 1.0 cc10
    5 withdraw zip 1.0
    10 publish caf\u{e9} 1.0 dd44
    11 withdraw caf\u{e9} 1.0
    12 withdraw left 1.0
    13 restore left 1.0
    14 withdraw left 1.1
    15 restore zip 1.0
    """
  mirror = "caf\u{e9} 1.0 dd44 withdrawn\nleft 1.0 aa10\nleft 1.1 aa11 withdrawn\nzip 1.0 cc10\n"
  with_files(journal, mirror, () => {
    expect run_command("journal mirror --up-to 07") == printed(0, """
      CURRENT: the mirror matches the registry.
      Position: 15, which explains 4 of 4 entries.
      Lag: none.

      Removed, replaced or withdrawn since 7:
        caf\u{e9} 1.0 bad0: replaced by dd44
        left 1.1 aa11: now withdrawn

      Repairs with characters outside ASCII:
        fetch caf\\u\{e9} 1.0 bad0

      Repairs up to 7:
        fetch caf\u{e9} 1.0 bad0
        restore left 1.1
        withdraw zip 1.0
      """)
  })
}

test "a removed file that the repairs leave out is named, even if its name is back" with scenarios {
  journal = """
    1 publish p 1 aa
    2 publish p 2 cc
    3 publish p 3 dd
    4 publish p 4 ee
    5 withdraw p 4
    6 remove-package p
    7 publish p 1 bb
    8 publish p 2 cc
    9 publish p 3 dd
    10 publish p 3 ff
    """
  with_files(journal, "p 1 bb\np 2 cc\np 3 ff\n", () => {
    expect run_command("journal mirror --up-to 5") == printed(0, """
      CURRENT: the mirror matches the registry.
      Position: 10, which explains 3 of 3 entries.
      Lag: none.

      Removed, replaced or withdrawn since 5:
        p 1 aa: removed, so the repairs leave it out
        p 3 dd: replaced by ff
        p 4 ee withdrawn: removed, so the repairs leave it out

      Repairs up to 5:
        delete p 1
        fetch p 3 dd
      """)
  })
}

test "only what was carried is named, and a dropped file isn't called removed" with scenarios {
  journal = """
    1 publish left 1.0 aa10
    2 publish zip 1.0 cc10
    3 publish left 1.1 aa11
    4 publish left 1.2 aa12
    5 withdraw left 1.2
    6 remove-package zip
    7 withdraw left 1.1
    8 remove left 1.2
    """
  mirror = "left 1.0 aa10\nleft 1.1 aa11\nleft 1.2 aa12\n"
  with_rules(journal, mirror, "include left\ndrop-withdrawn\n", () => {
    expect run_command("journal mirror --carries rules --up-to 5") == printed(0, """
      BEHIND: the mirror is a faithful copy of a past state.
      Position: 4, which explains 3 of 3 entries.
      Lag: 4 events (5-8), which alone leaves 2 files out of date.
      Carries: 1 of the registry's 2 files.

      Removed, replaced or withdrawn since 5:
        left 1.1 aa11: now withdrawn

      Repairs up to 5:
        delete left 1.2
      """)
  })
}

test "removed files are named after the skips, which heed no serial" with scenarios {
  journal = """
    1 publish left 1.0 aa10
    2 publish spam 1.0 bb10
    3 publish spam 1.1 bb11
    4 remove-package spam
    5 remove left 1.0
    6 publish zip 1.0 cc10
    """
  with_files(journal, "spam 1.0 bb10\nspam 1.1 bb11\nzip 1.0 cc10\n", () => {
    expect run_command("journal mirror --up-to 3") == printed(1, """
      BROKEN: delay can't explain 2 files.
      Position: 3, which explains 2 of 3 entries.
      Lag: 3 events (4-6), which alone leaves 2 files out of date.

      Events that may have been skipped:
        1 publish left 1.0 aa10

      Files that those left wrong:
        left 1.0 is missing: correct at 0, 5-6

      Events in the lag that were plainly missed:
        4 remove-package spam

      Entries ahead of the position:
        zip 1.0 cc10: correct at 6

      Removed, replaced or withdrawn since 3:
        left 1.0 aa10: removed, so the repairs leave it out
        spam 1.0 bb10: removed, but the mirror keeps it
        spam 1.1 bb11: removed, but the mirror keeps it

      Repairs up to 3:
        delete zip 1.0
      """)
  })
}
