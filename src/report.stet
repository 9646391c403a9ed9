// Puts the findings into words. Positions are shown as the serials that the operator knows.
import ./comparison { Comparison }
import ./diagnosis { Cause, Diagnosis }
import ./foreign
import ./journal { UpTo }
import ./listing { Entry, FileId }
import ./recalls
import ./registry { Registry }
import ./rules { Exclusion }
import ./skips { Run }
import ./spans { Span }

pub type View = report | repairs | spans

pub fn render(view: View, comparison: Comparison) -> Text {
  match view {
    :report => full(comparison)
    :repairs => as_lines(repair_lines(comparison))
    :spans => as_lines(span_lines(comparison))
  }
}

// What goes to standard error, so that the repair list isn't applied without the report's warnings.
pub fn warnings(view: View, comparison: Comparison) -> Text {
  if view is not :repairs { return "" }
  var text = section(unmatched_title, unmatched_lines(comparison))
  if comparison.up_to is some(up_to) {
    text.add(section(recalls_title(up_to), recall_lines(comparison)))
  }

  text
}

fn full(comparison: Comparison) -> Text {
  registry = comparison.registry
  skipped = comparison.skips()
  var text = as_lines(summary_lines(comparison))
    + section(unmatched_title, unmatched_lines(comparison))
    + section("Skipped runs of events", run_lines(registry, skipped.runs))
    + section("Events that may have been skipped", event_lines(registry, skipped.doubtful))
    + section("Files that those left wrong", fault_lines(comparison, :stale))
    + section("Events in the lag that were plainly missed", event_lines(registry, skipped.in_lag))
    + section("Entries ahead of the position", fault_lines(comparison, :ahead))
    + section("Foreign entries", foreign_lines(comparison))
    + section("Entries outside the rules", outside_lines(comparison))
  if comparison.up_to is some(up_to) {
    text.add(section(recalls_title(up_to), recall_lines(comparison)))
  }

  repairs = repair_lines(comparison)
  text.add(section("Repairs with characters outside ASCII", outside_ascii(repairs)))
  text.add(section(repairs_title(comparison.up_to), repairs))
  text
}

const unmatched_title = "Rules that match nothing"

fn recalls_title(up_to: UpTo) -> Text { "Removed, replaced or withdrawn since {up_to.serial}" }

fn repairs_title(up_to: UpTo?) -> Text {
  if up_to is some(given) { "Repairs up to {given.serial}" } else { "Repairs" }
}

fn repair_lines(comparison: Comparison) -> List<Text> {
  comparison.repairs().map(repair => "{repair}")
}

// A character outside ASCII may be invisible or look like another, so its line can pass for one
// about a good file.
fn outside_ascii(lines: [Text]) -> List<Text> {
  claim result.size == lines.count(line => not line.bytes.is_ascii())
  claim every line in result { line.bytes.is_ascii() }

  lines.filter(line => not line.bytes.is_ascii()).map(line => spelled_out(line))
}

fn spelled_out(line: Str) -> Text {
  claim result.bytes.is_ascii()

  var text = ""
  for char in line.chars {
    if Int(char) < 128 { text.push_char(char) } else { text.add("\\u\{{Int(char).hex(1)}}") }
  }

  text
}

fn as_lines(lines: [Text]) -> Text { lines.map(line => "{line}\n").join("") }

fn section(title: Str, lines: [Text]) -> Text {
  if lines.is_empty() { return "" }
  "\n{title}:\n" + lines.map(line => "  {line}\n").join("")
}

fn serial_at(registry: Registry, position: Size) -> Int {
  if position == 0 { 0 } else { registry.events[position - 1].serial }
}

fn span_text(registry: Registry, span: Span) -> Text {
  first = serial_at(registry, span.first)
  if span.first == span.last { "{first}" } else { "{first}-{serial_at(registry, span.last)}" }
}

fn summary_lines(comparison: Comparison) -> List<Text> {
  var lines: List<Text> = [
    verdict_line(comparison.diagnosis),
    position_line(comparison),
    lag_line(comparison),
  ]
  if comparison.part is some(part) { lines.push(carries_line(comparison.registry, part.followed)) }
  lines
}

fn verdict_line(found: Diagnosis) -> Text {
  match found.verdict {
    :current => "CURRENT: the mirror matches the registry."
    :behind => "BEHIND: the mirror is a faithful copy of a past state."
    :broken => "BROKEN: delay can't explain {found.faults.size.with_noun("file", "files")}."
  }
}

fn position_line(comparison: Comparison) -> Text {
  registry = comparison.registry
  fit = comparison.diagnosis.fit
  var line = "Position: {serial_at(registry, fit.position)}, which explains "
  line.add(
    "{fit.explained.with_commas()} of {comparison.mirror.size.with_noun("entry", "entries")}."
  )
  if fit.earliest < fit.position {
    line.add(" The earliest that fits as well is {serial_at(registry, fit.earliest)}.")
  }

  line
}

fn lag_line(comparison: Comparison) -> Text {
  registry = comparison.registry
  position = comparison.diagnosis.fit.position
  if position == registry.head() { return "Lag: none." }

  files = comparison.lagging_file_count().with_noun("file", "files")
  events = (registry.head() - position).with_noun("event", "events")
  pending = span_text(registry, Span { first: position + 1, last: registry.head() })
  "Lag: {events} ({pending}), which alone leaves {files} out of date."
}

fn carries_line(registry: Registry, followed: Registry) -> Text {
  all = registry.file_count().with_noun("file", "files")
  "Carries: {followed.file_count().with_commas()} of the registry's {all}."
}

fn unmatched_lines(comparison: Comparison) -> List<Text> {
  comparison.unmatched_rules().map(filter => "{filter}")
}

fn event_lines(registry: Registry, positions: [Size]) -> List<Text> {
  positions.map(position => "{registry.events[position - 1]}")
}

fn run_lines(registry: Registry, runs: [Run]) -> List<Text> {
  var lines = List<Text>()
  for run in runs {
    span = Span { first: run[0], last: run[run.size - 1] }
    events = (span.last - span.first + 1).with_noun("event", "events")
    lines.push("{span_text(registry, span)} ({events}, {run.size.with_commas()} plainly missed)")
    for line in event_lines(registry, run) { lines.push("  {line}") }
  }

  lines
}

fn when_correct(registry: Registry, id: FileId, held: Entry?, spans: [Span]) -> Text {
  subject = if held is some(entry) { "{id} {entry}" } else { "{id} is missing" }
  if spans.is_empty() { return "{subject}: never correct" }
  "{subject}: correct at {spans.map(span => span_text(registry, span)).join(", ")}"
}

fn span_lines(comparison: Comparison) -> List<Text> {
  registry = comparison.registry
  mirror = comparison.mirror
  mirror.keys()
    .sorted()
    .map(id => when_correct(registry, id, mirror[id], registry.spans_of(id, mirror[id])))
}

fn fault_lines(comparison: Comparison, cause: Cause) -> List<Text> {
  comparison.diagnosis.faults
    .filter(fault => fault.cause == cause)
    .map(fault => when_correct(comparison.registry, fault.id, fault.held, fault.spans))
}

fn foreign_lines(comparison: Comparison) -> List<Text> {
  comparison.foreign_entries().map(found => "{found.id} {found.entry}: {why_foreign(found.reason)}")
}

fn why_foreign(reason: foreign.Reason) -> Text {
  match reason {
    :unknown_checksum => "the journal never had this checksum"
    :never_withdrawn => "the file was never withdrawn with this checksum"
    :belongs_to(owner) => "this checksum belongs to {owner}"
  }
}

fn outside_lines(comparison: Comparison) -> List<Text> {
  comparison.outside_entries().map(found => "{found.id} {found.entry}: {why_outside(found.reason)}")
}

fn why_outside(reason: Exclusion) -> Text {
  match reason {
    :excluded(line_number) => "excluded by line {line_number}"
    :not_included => "no line includes it"
    :dropped => "withdrawn files are dropped"
  }
}

fn recall_lines(comparison: Comparison) -> List<Text> {
  comparison.recalls().map(found => "{found.id} {found.entry}: {why_recalled(found.reason)}")
}

fn why_recalled(reason: recalls.Reason) -> Text {
  match reason {
    :removed_but_kept => "removed, but the mirror keeps it"
    :removed_and_left_out => "removed, so the repairs leave it out"
    :replaced(checksum) => "replaced by {checksum}"
    :withdrawn => "now withdrawn"
  }
}
