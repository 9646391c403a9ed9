// What `--show repairs` writes to standard error.
import server/scenarios { CommandResult, run_command, start_command }
import ../main { outcome_of, printed, two_files, with_files, with_rules }
import ../model/drawn { History, RuleList, Step }
import ../model/slow
import ../sections { section_of }

test "the repair list alone comes with a warning of a misspelled rule" with scenarios {
  journal = "1 publish left 1.0 aa11\n2 publish requests 1.0 bb22\n"
  mirror = "left 1.0 aa11\nrequests 1.0 bb22\n"
  with_rules(journal, mirror, "include left\ninclude reqests\n", () => {
    expect run_command("journal mirror --carries rules --show repairs") == CommandResult {
      exit_code: 1,
      stdout: "delete requests 1.0\n",
      stderr: "\nRules that match nothing:\n  line 2: include reqests\n",
    }
  })
}

test "the repair list alone comes with a warning of a removed file that's kept" with scenarios {
  journal = "1 publish bad 1 aa\n2 publish ok 1 bb\n3 remove-package bad\n"
  with_files(journal, "bad 1 aa\n", () => {
    expect run_command("journal mirror --up-to 2 --show repairs") == CommandResult {
      stdout: "fetch ok 1 bb\n",
      stderr: "\nRemoved, replaced or withdrawn since 2:\n"
        + "  bad 1 aa: removed, but the mirror keeps it\n",
    }
  })
}

test "the repair list has the report's warnings on standard error, and no other view has any" (
  history: History,
  stop: u8,
  damage: List<Step>,
  lines: RuleList?,
  choice: u8,
) with scenarios {
  case = slow.case_of(history, stop, damage, lines)
  events = case.journal.lines()
  if events.is_empty() { return }

  serial = events[Int(choice) % events.size].cut(' ').0
  carries = if lines is none { "" } else { "--carries rules" }
  command = "journal mirror {carries} {each("", "--up-to {serial}")}"
  with_rules(case.journal, case.listing, case.rules, () => {
    full = run_command(command)
    alone = run_command("{command} --show repairs")
    expect alone.stderr
      == section_of(full.stdout, "Rules that match nothing") + section_of(full.stdout, "Removed")
    expect alone.exit_code == outcome_of(case).exit_code
    expect full.stderr.is_empty() and run_command("{command} --show spans").stderr.is_empty()
  })
}

test "the warnings are written even if the repair list is lost" with scenarios {
  with_rules(two_files, "left 1.0 aa11\n", "include lfet\n", () => {
    process = start_command("journal mirror --carries rules --show repairs")
    process.close_output()
    expect process.wait_for_exit(1m) == 3
    expect process.stderr().starts_with("\nRules that match nothing:\n  line 1: include lfet\n")
  })
}

test "the spans come with no warning, and heed neither the rules nor the serial" with scenarios {
  journal = """
    10 publish left 1.0 AA11
    20 publish zip 1.0 cc33
    30 withdraw left 1.0
    40 restore left 1.0
    50 remove zip 1.0
    """
  mirror = "zip 1.0 cc33\nleft 1.0 aa11\nleft 2.0 ffff\n"
  with_rules(journal, mirror, "include left\ninclude lfet\n", () => {
    expect run_command("journal mirror --carries rules --up-to 20 --show spans") == printed(1, """
      left 1.0 aa11: correct at 10-20, 40-50
      left 2.0 ffff: never correct
      zip 1.0 cc33: correct at 20-40
      """)
  })
}
