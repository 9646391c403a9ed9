// The command: reads the inputs, prints what was found and chooses the exit code.
import cli
import io
import system
import unix { Stderr }
import ./comparison { Comparison }
import ./diagnosis { Verdict }
import ./journal { UpTo, Event }
import ./listing { Listing }
import ./registry { Registry, replay }
import ./report
import ./rules { Rules }
import ./words

// Compares a mirror's listing with the registry's journal.
data Options {
  journal: cli.File,            // the registry's journal
  listing: cli.FileOrDash,      // the mirror's listing, or - for standard input
  show: report.View = :report,  // the report, just the repair list, or when each entry was correct
  carries: cli.File?,           // the rules of a mirror that carries only part of the registry
  up_to: WholeNumber?,          // aim the repairs at the listing as it stood after this serial
}

// This is text, since a number that's too large for an Int is still just past the journal's end.
type WholeNumber = Text where is_whole_number(it), "has to be a whole number, 0 or more"

fn is_whole_number(text: Str) -> Bool {
  digits = text.trim_prefix("+")
  not digits.is_empty() and digits.bytes.all(byte => byte.is_digit())
}

Options is cli.Cli {
  journal as "JOURNAL",
  listing as "LISTING",
  show as "--show",
  carries as "--carries RULES",
  up_to as "--up-to SERIAL"
}

type Failure = bad_input(Text) | write_failed(Text)

// Nothing is said about a mirror unless there's a journal to compare it with.
claim before report.render(_, comparison) { comparison.registry.events.size > 0 }

// Nor if a file of rules has none. The part that's judged is always cut from this journal.
claim before report.render(_, comparison) {
  if comparison.part is some(part) {
    not part.rules.is_empty() and part.is_part_of(comparison.registry)
  }
}

// Nor if any input stops in the middle of a line. There's no other way to read one.
claim before report.render(_, _) {
  every io.Reader.read_all(_, _) returned contents {
    contents.is_empty() or contents.last() == '\n'
  }
}

claim never uses files except [io.reader_or_stdin, io.Reader.read_all]
claim never uses Stdin except [io.reader_or_stdin, io.Reader.read_all]

const byte_order_mark = "\u{feff}"

// Passes each line and its number to `add_line`, and says where it was if that refuses one.
fn read_lines(
  path: Path?,
  add_line: fn(Int, [u8]) fails words.Problem | journal.Problem | listing.Problem | rules.Problem,
) {
  reader = io.reader_or_stdin(path) catch e { fail Failure.bad_input(e.unquoted()) }
  name = copy reader.name
  contents = reader.read_all() catch e { fail Failure.bad_input(e.unquoted()) }

  // Part of a line can be a good line that says something else, such as a shorter package's name.
  if not contents.is_empty() and not contents.ends_with("\n") {
    place = "{name}:{contents.count(byte => byte == '\n') + 1}"
    fail Failure.bad_input(
      "{place}: the last line has no newline, so the input may have been cut off"
    )
  }

  for index, line in (contents.strip_prefix(byte_order_mark) else contents).lines() {
    add_line(index + 1, line) catch e {
      message = match e {
        words.Problem(problem) => problem.message
        journal.Problem(problem) => problem.message
        listing.Problem(problem) => problem.message
        rules.Problem(problem) => problem.message
      }

      fail Failure.bad_input("{name}:{index + 1}: {message}")
    }
  }
}

fn read_journal(file: cli.File) -> Registry {
  claim every replay(_) returned replayed { succeeds == (replayed.events.size > 0) }

  var events = List<Event>()
  read_lines(file.path(), (_, line) => journal.add_line(edit events, line))
  registry = replay(events) catch e {
    fail Failure.bad_input("{file}: `{e.event}` names a file that was removed or never published")
  }

  // A failed export looks like this, and would have every file in the mirror deleted.
  if registry.events.is_empty() {
    fail Failure.bad_input("{file}: the journal has no events, so there's nothing to compare with")
  }

  registry
}

fn read_listing(path: Path?) -> Listing {
  var mirror: Listing = Map()
  read_lines(path, (_, line) => listing.add_line(edit mirror, line))
  mirror
}

fn read_rules(file: cli.File) -> Rules {
  var parsed = Rules()
  read_lines(file.path(), (line_number, line) => parsed.add_line(line_number, line))
  if parsed.is_empty() { fail Failure.bad_input("{file}: the file has no rules") }
  parsed
}

fn locate_up_to(registry: Registry, given: WholeNumber) -> UpTo {
  if given.to_int() is some(serial)
      and journal.locate_serial(registry.events, serial) is some(up_to) {
    return up_to
  }

  fail Failure.bad_input("--up-to {given} is past the journal's end, so the journal may be stale")
}

// Every mirror lags a little, so that isn't an error.
table exit_code(verdict: Verdict) -> u8 {
  :current or :behind => 0
  :broken             => 1
}

// The warnings come last, so they can't hold the output up, and losing them isn't a failure.
// They're written even if the output is lost, since part of it may have been read.
fn print(output: Str, warnings: Str) {
  var failure: Failure? = none
  io.write_stdout(output) catch e { failure = :write_failed("the output is incomplete: {e}") }
  if not warnings.is_empty() { _ = Stderr.write(warnings) }
  if failure is some(lost) { fail lost }
}

fn run(options: Options) -> u8 {
  registry = read_journal(options.journal)
  up_to = options.up_to.map(given => locate_up_to(registry, given))
  mirror = read_listing(options.listing.path())
  rules = options.carries.map(file => read_rules(file))
  comparison = Comparison(registry, mirror, rules, up_to)
  print(report.render(options.show, comparison), report.warnings(options.show, comparison))
  exit_code(comparison.diagnosis.verdict)
}

fn main() -> u8 {
  options = cli.read<Options>("mirrorcheck", reject_repeats: true) catch e { return cli.report(e) }
  run(options) catch failure {
    (code, message) = match failure {
      :bad_input(message) => (u8(2), message)
      :write_failed(message) => (u8(3), message)
    }

    io.report(code, "mirrorcheck: {system.unquoted_line(message)}")
  }
}
