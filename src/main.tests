// Runs the real main on a simulated machine. The tests that use this are in src/command/, with a
// file for each subject.
import server/scenarios { CommandResult }
import ./model/slow { Case }

pub const example_journal = embed "../example/journal.txt"
pub const example_mirror = embed "../example/mirror.txt"
pub const example_rules = embed "../example/carried.txt"

pub const two_files = "1 publish left 1.0 aa11\n2 publish left-pad 1.0 bb22\n"

pub const five_events = """
  1 publish left 1.0 aa11
  2 publish zip 1.0 cc33
  3 publish left 1.1 aa12
  4 withdraw zip 1.0
  5 publish zip 1.1 cc34
  """

// Runs the scene on a machine with the files `journal` and `mirror`. A multi-line string has no
// final newline, so the journal is given one. A test that needs it cut off writes the file itself.
pub fn with_files(journal: Str, mirror: Str, scene: fn()) {
  ending = if journal.is_empty() or journal.ends_with("\n") { "" } else { "\n" }
  ended = journal + ending
  scenarios.run(main, autostart: false, files: [("journal", ended), ("mirror", mirror)], scene)
}

// The same, with the file `rules` too.
pub fn with_rules(journal: Str, mirror: Str, rules: [u8], scene: fn()) {
  with_files(journal, mirror, () => {
    scenarios.write_file("rules", rules)
    scene()
  })
}

pub fn with_example(scene: fn()) {
  with_files(example_journal.utf8_lossy(), example_mirror.utf8_lossy(), scene)
}

pub fn printed(exit_code: u8, lines: Str) -> CommandResult {
  CommandResult { exit_code, stdout: "{lines}\n" }
}

pub fn refused(message: Str) -> CommandResult {
  CommandResult { exit_code: 2, stderr: "mirrorcheck: {message}\n" }
}

pub fn cut_off(name: Str, line_number: Int) -> CommandResult {
  refused("{name}:{line_number}: the last line has no newline, so the input may have been cut off")
}

pub const no_events = "journal: the journal has no events, so there's nothing to compare with"

// What the command should give for a case of the model.
pub fn outcome_of(case: Case) -> CommandResult {
  if case.journal.is_empty() { return refused(no_events) }
  exit_code: u8 = if case.report.starts_with("BROKEN") { 1 } else { 0 }
  CommandResult { exit_code, stdout: case.report }
}
