// All that the command refuses: bad command lines, bad lines and events, and incomplete inputs.
import server/scenarios { CommandResult, run_command }
import ../main {
  cut_off, example_journal, example_mirror, example_rules, five_events, no_events, refused,
  two_files, with_example, with_files, with_rules,
}
import ../report

const left_and_zip = "1 publish left 1.0 aa11\n2 publish zip 1.0 cc33\n"

fn expect_given_twice(option: Str, outcome: CommandResult) {
  expect outcome.exit_code == 2 and outcome.stdout.is_empty()
  expect outcome.stderr.starts_with("mirrorcheck: {option} was given twice")
}

type Source = journal_file | listing_file | standard_input | rules_file

// Runs the command on the example, but with `input` in place of what this source would give.
fn expect_cut_off(source: Source, view: report.View, input: [u8]) {
  with_example(() => {
    (name, operands) = match source {
      :journal_file => ("export", "export mirror")
      :listing_file => ("export", "journal export")
      :standard_input => ("standard input", "journal -")
      :rules_file => ("export", "journal mirror --carries export")
    }

    scenarios.write_file("export", input)
    expect run_command("{operands} --show {view.name}", input: input)
      == cut_off(name, input.count(byte => byte == '\n') + 1)
  })
}

type NotNewline = u8 where it != '\n'

table Blank | line: Str {
  empty     | "\n"
  crlf      | "\r\n"
  spaces    | " \t \n"
}

// The command line

test "a missing file or operand is refused" with scenarios {
  with_files("1 publish pad 1 aa\n", "", () => {
    expect run_command(each("x mirror", "journal x")) == refused("x: no such file or folder")
    expect run_command("journal").exit_code == 2
    expect run_command("--help").stdout.contains("usage")
  })
}

test "an option that's given twice is refused, in any place and with any value" with scenarios {
  (option, first, other, between) = each(
    ("--carries", "rules", "missing", "--up-to 1"),
    ("--up-to", "1", "2", "--show repairs"),
    ("--show", "report", "spans", "--carries rules"),
  )
  once = "{option} {first} {between}"
  again = "{option}{each(" ", "=")}{each(first, other)}"
  with_rules(two_files, "left 1.0 aa11\n", "include left\n", () => {
    command = each("journal mirror {once} {again}", "{once} journal {again} mirror")
    expect_given_twice(option, run_command(command))
  })
}

test "a view that's given twice is refused, even if it's spelled in two ways" with scenarios {
  with_files(left_and_zip, "left 1.0 aa11\n", () => {
    expect_given_twice("--show", run_command("journal mirror --show spans --show=spans"))
  })
}

test "a second file of rules doesn't have the first one's packages deleted" with scenarios {
  journal = "1 publish left 1.0 aa11\n2 publish requests 1.0 bb22\n"
  with_files(journal, "left 1.0 aa11\nrequests 1.0 bb22\n", () => {
    scenarios.write_file("first", "include left\n")
    scenarios.write_file("second", "include requests\n")
    expect_given_twice("--carries", run_command("journal mirror --carries first --carries second"))
  })
}

test "a serial that's negative or isn't a number is refused" with scenarios {
  value = each(" 3x", " -1", "=-1", "=", " +", " ++1", " 2.0", " 0x1", " 1_0", " \u{663}")
  with_files(five_events, "left 1.0 aa11\n", () => {
    outcome = run_command("journal mirror --up-to{value} --show {each(report.View.all).name}")
    expect outcome.exit_code == 2 and outcome.stdout.is_empty()
    expect outcome.stderr.contains("has to be a whole number, 0 or more")
  })
}

test "a serial past the journal's end is refused, however large it is" with scenarios {
  serial = each("6", "9223372036854775807", "9223372036854775808", "99999999999999999999999")
  with_files(five_events, "left 1.0 aa11\n", () => {
    expect run_command("journal mirror --up-to {serial} --show {each(report.View.all).name}")
      == refused("--up-to {serial} is past the journal's end, so the journal may be stale")
  })
}

// Bad lines and events

test "a bad line is refused, with its file and number" with scenarios {
  with_files("1 publish pad 1 aa\n", "\npad 1\n", () => {
    expect run_command("journal mirror")
      == refused("mirror:2: expected PACKAGE FILE CHECKSUM, and then `withdrawn` or nothing")
    expect run_command("mirror journal")
      == refused("mirror:2: expected a serial number from 1 to 9223372036854775807")
    expect run_command("journal -", input: "pad 1 \u{1b}c\n")
      == refused("standard input:1: the line has a control character")
  })
}

test "a carriage return is refused unless it's just before a newline" with scenarios {
  with_files("1 publish pad 1 aa\n", each("pad 1 aa\r\r\n", "pad 1\raa\n"), () => {
    expect run_command("journal mirror") == refused("mirror:1: the line has a control character")
  })
}

test "a journal that restores a removed package gets no repair list" with scenarios {
  with_files("1 publish bad 1 aa\n2 remove-package bad\n3 restore bad 1\n", "", () => {
    expect run_command("journal mirror")
      == refused("journal: `3 restore bad 1` names a file that was removed or never published")
  })
}

test "bad input is refused, even if it's about a file that isn't carried" with scenarios {
  (journal, mirror, message) = each(
    (
      "1 restore zip 1\n",
      "",
      "journal: `1 restore zip 1` names a file that was removed or never published",
    ),
    (
      two_files,
      "zip 1 aa\nzip 1 bb\n",
      "mirror:2: an earlier line says something else about this file",
    ),
  )
  with_rules(journal, mirror, "exclude zip\ndrop-withdrawn\n", () => {
    expect run_command("journal mirror --carries rules") == refused(message)
  })
}

test "rules that are cut off, empty, bad or missing are refused" with scenarios {
  (text, expected) = each(
    ("include left", cut_off("rules", 1)),
    ("", refused("rules: the file has no rules")),
    ("\n \n", refused("rules: the file has no rules")),
    ("include left\n\nleft\n", refused("rules:3: expected include, exclude or drop-withdrawn")),
    ("include \u{1b}c\n", refused("rules:1: the line has a control character")),
  )
  with_rules(two_files, "left-pad 1.0 bb22\n", text, () => {
    command = "journal mirror --show {each(report.View.all).name} --carries"
    expect run_command("{command} rules") == expected
    expect run_command("{command} x") == refused("x: no such file or folder")
  })
}

test "a damaged input gets a report or a refusal" (is_journal: Bool, position: u16, new_byte: u8?)
    with scenarios {
  var input = copy if is_journal { example_journal } else { example_mirror }
  index = Int(position) % input.size
  if new_byte is some(byte) { input[index] = byte } else { input.truncate(index) }
  with_example(() => {
    scenarios.write_file(if is_journal { "journal" } else { "mirror" }, input)
    outcome = run_command("journal mirror")
    expect outcome.exit_code <= 2
    expect outcome.stdout.is_empty() == (outcome.exit_code == 2)
    expect outcome.stderr.is_empty() == (outcome.exit_code != 2)
  })
}

// Inputs that are incomplete

// Half a journal would make good files look foreign, and the repair list would delete them.
test "an input that can't be read to its end is refused" with scenarios {
  with_example(() => {
    whole = run_command("journal mirror")
    outcome = simulate(only: [:error], () => run_command("journal mirror"))
    if outcome.stderr.contains("the output is incomplete") {  // The fault hit a write, not a read.
      expect outcome.exit_code == 3 and whole.stdout.starts_with(outcome.stdout)
    } else if outcome != whole {
      expect outcome.exit_code == 2 and outcome.stdout.is_empty()
    }
  })
}

test "a journal that's cut off in a package's name doesn't have another deleted" with scenarios {
  with_files("", "left 1.0 aa11\n", () => {
    scenarios.write_file("journal", "{two_files}3 remove-package left")
    expect run_command("journal mirror --show repairs") == cut_off("journal", 3)
  })
}

test "a listing that's cut off in a checksum doesn't have a file called foreign" with scenarios {
  with_files(two_files, "", () => {
    expect run_command("journal -", input: "left 1.0 aa11\nleft-pad 1.0 bb")
      == cut_off("standard input", 2)
  })
}

test "a good input that's cut anywhere inside a line is refused" (
  source: Source,
  view: report.View,
  has_crlf: Bool,
  position: u16,
) with scenarios {
  example = match source {
    :journal_file => example_journal
    :listing_file | :standard_input => example_mirror
    :rules_file => example_rules
  }

  whole = example.replace("\n", if has_crlf { "\r\n" } else { "\n" })
  last = Int(position) % whole.size
  if whole[last] != '\n' { expect_cut_off(source, view, whole[..last + 1]) }
}

test "an input with no final newline is called cut off, whatever else is wrong with it" (
  source: Source,
  view: report.View,
  lines: List<List<u8>>,
  last: NotNewline,
) with scenarios {
  expect_cut_off(source, view, lines.join("\n") + [last])
}

test "a lone byte-order mark, a blank, or half a character isn't a whole line" with scenarios {
  input = each("\u{feff}".bytes, " ".bytes, "\n\r".bytes, "caf\u{e9}".bytes[..4])
  expect_cut_off(each(Source.all), :report, input)
}

test "an empty journal doesn't have the whole mirror deleted" with scenarios {
  with_files("", "left 1.0 aa11\nleft-pad 1.0 bb22\n", () => {
    expect run_command("journal mirror") == refused(no_events)
  })
}

test "a journal of blank lines is refused, whatever the listing holds" (
  blanks: List<Blank>,
  view: report.View,
  noise: List<u8>,
) with scenarios {
  with_files(each("", "\u{feff}\n") + blanks.map(blank => blank.line).join(""), "", () => {
    scenarios.write_file("mirror", each("".bytes, example_mirror, noise))
    expect run_command("journal mirror --show {view.name}") == refused(no_events)
  })
}

// Which is reported, if several things are wrong

test "a bad journal is reported before a serial past its end, or a bad listing" with scenarios {
  with_files(
    "1 publish bad 1.0 aa11\n2 remove-package bad\n3 restore bad 1.0\n",
    "bad 1.0\n",
    () => {
      expect run_command("journal mirror --up-to 9")
        == refused("journal: `3 restore bad 1.0` names a file that was removed or never published")
    },
  )
}

test "a serial past the journal's end is reported before a bad listing" with scenarios {
  with_files(left_and_zip, "left 1.0\n", () => {
    expect run_command("journal mirror --up-to 3")
      == refused("--up-to 3 is past the journal's end, so the journal may be stale")
  })
}

test "a bad listing is reported before bad rules" with scenarios {
  with_rules(left_and_zip, "left 1.0 aa11\nleft 1.0 aa11 withdrawn\n", "carry left\n", () => {
    expect run_command("journal mirror --carries rules")
      == refused("mirror:2: an earlier line says something else about this file")
  })
}
