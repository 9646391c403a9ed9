// A mirror that carries only part of the registry, with `--carries`.
import server/scenarios { run_command }
import ../main { example_rules, outcome_of, printed, two_files, with_example, with_rules }
import ../model/drawn { History, RuleList, Step }
import ../model/slow

test "the example's rules account for its skipped run" with scenarios {
  with_example(() => {
    scenarios.write_file("rules", example_rules)
    expect run_command("journal mirror --carries rules") == printed(1, """
      BROKEN: delay can't explain 2 files.
      Position: 110, which explains 4 of 6 entries.
      Lag: 2 events (111-112), which alone leaves 2 files out of date.
      Carries: 4 of the registry's 7 files.

      Rules that match nothing:
        line 4: include zpi

      Foreign entries:
        zip 3.0 ffff: the journal never had this checksum

      Entries outside the rules:
        lef-pad 1.0 bad0: no line includes it

      Repairs:
        delete lef-pad 1.0
        delete left-pad 1.1
        delete zip 3.0
        fetch parser 2.3 c2c3
      """)
  })
}

test "a mirror that has all that it carries is current" with scenarios {
  journal = """
    1 publish left 1.0 aa11
    2 publish zip 1.0 cc33
    3 publish left-pad 1.0 bb22
    4 publish cleft 1.0 dd44
    5 publish Left 1.0 ee55
    """
  mirror = "left 1.0 aa11\nleft-pad 1.0 bb22\n"
  with_rules(journal, mirror, "include left*\n", () => {
    expect run_command("journal mirror --carries rules") == printed(0, """
      CURRENT: the mirror matches the registry.
      Position: 5, which explains 2 of 2 entries. The earliest that fits as well is 3.
      Lag: none.
      Carries: 2 of the registry's 5 files.
      """)
  })
}

test "a run carries on across events that concern no carried file" with scenarios {
  journal = """
    1 publish left 1.0 aa10
    2 publish big 1.0 bb10
    3 publish left 1.1 aa11
    4 publish big 1.1 bb11
    5 remove-package big
    6 publish left 1.2 aa12
    7 publish big 2.0 bb20
    8 publish left 1.3 aa13
    """
  mirror = "left 1.0 aa10\nleft 1.3 aa13\n"
  with_rules(journal, mirror, "exclude big\n", () => {
    expect run_command("journal mirror --carries rules") == printed(1, """
      BROKEN: delay can't explain 2 files.
      Position: 8, which explains 2 of 2 entries.
      Lag: none.
      Carries: 4 of the registry's 5 files.

      Skipped runs of events:
        3-6 (4 events, 2 plainly missed)
          3 publish left 1.1 aa11
          6 publish left 1.2 aa12

      Files that those left wrong:
        left 1.1 is missing: correct at 0-2
        left 1.2 is missing: correct at 0-5

      Repairs:
        fetch left 1.1 aa11
        fetch left 1.2 aa12
      """)
  })
}

test "the repairs drop a withdrawn file, and fetch a restored one" with scenarios {
  journal = """
    1 publish left 1.0 aa10
    2 withdraw left 1.0
    3 publish left 1.1 aa11
    4 restore left 1.0
    5 withdraw left 1.1
    6 publish left 1.2 aa12
    7 withdraw left 1.2
    8 publish zip 1.0 cc10
    """
  mirror = "left 1.1 aa11\n"
  with_rules(journal, mirror, "drop-withdrawn\ninclude left\n", () => {
    expect run_command("journal mirror --carries rules --show repairs") == printed(0, """
      delete left 1.1
      fetch left 1.0 aa10
      """)
  })
}

test "a missed withdrawal or restoration is printed as the journal has it" with scenarios {
  journal = """
    1 publish left 1.0 aa10
    2 publish left 1.1 aa11
    3 withdraw left 1.1
    4 publish zip 1.0 cc10
    5 withdraw zip 1.0
    6 withdraw left 1.0
    7 restore left 1.1
    8 publish left 1.2 aa12
    9 publish left 1.3 aa13
    """
  mirror = "left 1.0 aa10\nleft 1.2 aa12\nleft 1.3 aa13\nzip 1.0 cc10 withdrawn\n"
  with_rules(journal, mirror, "drop-withdrawn\n", () => {
    expect run_command("journal mirror --carries rules") == printed(1, """
      BROKEN: delay can't explain 3 files.
      Position: 9, which explains 2 of 4 entries.
      Lag: none.
      Carries: 3 of the registry's 5 files.

      Skipped runs of events:
        6-7 (2 events, 2 plainly missed)
          6 withdraw left 1.0
          7 restore left 1.1

      Files that those left wrong:
        left 1.0 aa10: correct at 1-5
        left 1.1 is missing: correct at 0-1, 3-6

      Entries outside the rules:
        zip 1.0 cc10 withdrawn: withdrawn files are dropped

      Repairs:
        delete left 1.0
        delete zip 1.0
        fetch left 1.1 aa11
      """)
  })
}

test "the spans are the whole registry's, and the exit code follows the rules" with scenarios {
  with_rules(two_files, "left 1.0 aa11\n", "\u{feff}exclude left\n", () => {
    expect run_command("journal mirror --carries rules --show spans")
      == printed(1, "left 1.0 aa11: correct at 1-2")
  })
}

test "a rule that matches nothing is listed, and doesn't change the verdict" with scenarios {
  journal = """
    10 publish left 1.0 aa11
    20 publish left 1.0-win.zip aa12
    30 publish zip 1.0-win.zip cc33
    40 publish left 2.0-win.zip aa22
    50 publish left 2.0 aa21
    """
  mirror = "left 1.0 aa11\n"
  rules = "exclude * *-win*\r\n\r\ninclude zip\r\nexclude  torch\t*\r\n"
  with_rules(journal, mirror, rules, () => {
    expect run_command("journal mirror --carries rules") == printed(0, """
      BEHIND: the mirror is a faithful copy of a past state.
      Position: 20, which explains 1 of 1 entry. The earliest that fits as well is 10.
      Lag: 3 events (30-50), which alone leaves 2 files out of date.
      Carries: 3 of the registry's 5 files.

      Rules that match nothing:
        line 4: exclude torch *

      Repairs:
        fetch left 2.0 aa21
        fetch zip 1.0-win.zip cc33
      """)
  })
}

test "a misspelled rule is listed before the entries that it leaves out" with scenarios {
  journal = """
    1 publish left 1.0 aa10
    2 publish left 2.0-rc1 aa20
    3 publish requests 1.0 bb10
    4 publish zip 1.0 cc10
    """
  mirror = "zip 1.0 ffff\nrequests 1.0 bb10\nleft 2.0-rc1 aa20\nleft 1.0 aa10\nleft 9.0 cc10\n"
  with_rules(journal, mirror, "include left\nexclude * *-rc*\ninclude reqests\n", () => {
    expect run_command("journal mirror --carries rules") == printed(1, """
      BROKEN: delay can't explain 4 files.
      Position: 4, which explains 1 of 5 entries. The earliest that fits as well is 1.
      Lag: none.
      Carries: 1 of the registry's 4 files.

      Rules that match nothing:
        line 3: include reqests

      Foreign entries:
        left 9.0 cc10: this checksum belongs to zip 1.0
        zip 1.0 ffff: the journal never had this checksum

      Entries outside the rules:
        left 2.0-rc1 aa20: excluded by line 2
        requests 1.0 bb10: no line includes it

      Repairs:
        delete left 2.0-rc1
        delete left 9.0
        delete requests 1.0
        delete zip 1.0
      """)
  })
}

test "with rules, the command's report and exit code are the model's" (
  history: History,
  stop: u8,
  damage: List<Step>,
  lines: RuleList,
) with scenarios {
  case = slow.case_of(history, stop, damage, lines)
  with_rules(case.journal, case.listing, case.rules, () => {
    expect run_command("journal mirror --carries rules") == outcome_of(case)
  })
}
