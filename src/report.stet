// Puts the findings into words. Positions are shown as the serials that the operator knows.
import ./carried { Part }
import ./diagnosis { Cause, Diagnosis, Fault }
import ./foreign
import ./journal { UpTo }
import ./listing { Entry, FileId, Listing }
import ./recalls { Reason }
import ./registry { Registry }
import ./repairs { Repair, Target }
import ./rules { Rules }
import ./skips { Run }
import ./spans { Span }

pub type View = report | repairs | spans

// `registry` is always the whole one, and `part` is none for a mirror that has no rules. Only the
// repairs and the section on recalls heed `up_to`.
pub fn render(
  view: View,
  registry: Registry,
  mirror: Listing,
  found: Diagnosis,
  part: Part? = none,
  up_to: UpTo? = none,
) -> Text {
  proved require if part is some(carried_part) { carried_part.is_part_of(registry) }

  match view {
    :report => full(registry, mirror, found, part, up_to)
    :repairs => {
      plan = repairs_to(up_to?.position else registry.head(), registry, mirror, part)
      as_lines(plan.map(repair => "{repair}"))
    }
    :spans => as_lines(
      mirror.keys()
        .sorted()
        .map(id => when_correct(registry, id, mirror[id], registry.spans_of(id, mirror[id])))
    )
  }
}

// What goes to standard error, so that the repair list isn't applied without the report's warnings.
pub fn warnings(
  view: View,
  registry: Registry,
  mirror: Listing,
  part: Part?,
  up_to: UpTo?,
) -> Text {
  proved require if part is some(carried_part) { carried_part.is_part_of(registry) }

  if view is not :repairs { return "" }
  unmatched_section(registry, part) + recalls_section(registry, mirror, part, up_to)
}

// What the mirror is meant to copy.
fn followed(registry: Registry, part: Part?) -> read Registry { part?.followed else registry }

fn repairs_to(position: Size, registry: Registry, mirror: Listing, part: Part?) -> List<Repair> {
  proved require if part is some(carried_part) { carried_part.is_part_of(registry) }

  repairs.plan(Target { registry, followed: followed(registry, part), position }, mirror)
}

fn full(registry: Registry, mirror: Listing, found: Diagnosis, part: Part?, up_to: UpTo?) -> Text {
  proved require if part is some(carried_part) { carried_part.is_part_of(registry) }

  to_current = repairs_to(registry.head(), registry, mirror, part)
  skipped = skips.find(followed(registry, part), mirror, found.fit.position)
  var summary: List<Text> = [
    verdict_line(found),
    position_line(registry, mirror, found),
    lag_line(registry, found, to_current),
  ]

  var outside = List<Text>()
  if part is some(carried_part) {
    summary.push(carries_line(registry, carried_part))
    outside = outside_lines(carried_part.rules, found.faults)
  }

  (repairs_title, plan) = match up_to {
    some(given) =>
      ("Repairs up to {given.serial}", repairs_to(given.position, registry, mirror, part))
    none => ("Repairs", to_current)
  }

  repair_lines = plan.map(repair => "{repair}")
  as_lines(summary)
    + unmatched_section(registry, part)
    + section("Skipped runs of events", run_lines(registry, skipped.runs))
    + section("Events that may have been skipped", event_lines(registry, skipped.doubtful))
    + section("Files that those left wrong", fault_lines(registry, found.faults, :stale))
    + section("Events in the lag that were plainly missed", event_lines(registry, skipped.in_lag))
    + section("Entries ahead of the position", fault_lines(registry, found.faults, :ahead))
    + section("Foreign entries", foreign_lines(registry, found.faults))
    + section("Entries outside the rules", outside)
    + recalls_section(registry, mirror, part, up_to)
    + section("Repairs with characters outside ASCII", outside_ascii(repair_lines))
    + section(repairs_title, repair_lines)
}

// A character outside ASCII may be invisible or look like another, so its line can pass for one
// about a good file.
fn outside_ascii(lines: [Text]) -> List<Text> {
  claim result.size == lines.count(line => not line.bytes.is_ascii())
  claim every line in result { line.bytes.is_ascii() }

  lines.filter(line => not line.bytes.is_ascii()).map(line => spelled_out(line))
}

fn spelled_out(line: Str) -> Text {
  claim result.bytes.is_ascii()

  var text = ""
  for char in line.chars {
    if Int(char) < 128 { text.push_char(char) } else { text.add("\\u\{{Int(char).hex(1)}}") }
  }

  text
}

fn as_lines(lines: [Text]) -> Text { lines.map(line => "{line}\n").join("") }

fn section(title: Str, lines: [Text]) -> Text {
  if lines.is_empty() { return "" }
  "\n{title}:\n" + lines.map(line => "  {line}\n").join("")
}

fn serial_at(registry: Registry, position: Size) -> Int {
  if position == 0 { 0 } else { registry.events[position - 1].serial }
}

fn span_text(registry: Registry, span: Span) -> Text {
  first = serial_at(registry, span.first)
  if span.first == span.last { "{first}" } else { "{first}-{serial_at(registry, span.last)}" }
}

fn verdict_line(found: Diagnosis) -> Text {
  match found.verdict {
    :current => "CURRENT: the mirror matches the registry."
    :behind => "BEHIND: the mirror is a faithful copy of a past state."
    :broken => "BROKEN: delay can't explain {found.faults.size.with_noun("file", "files")}."
  }
}

fn position_line(registry: Registry, mirror: Listing, found: Diagnosis) -> Text {
  fit = found.fit
  var line = "Position: {serial_at(registry, fit.position)}, which explains "
  line.add("{fit.explained.with_commas()} of {mirror.size.with_noun("entry", "entries")}.")
  if fit.earliest < fit.position {
    line.add(" The earliest that fits as well is {serial_at(registry, fit.earliest)}.")
  }

  line
}

fn lag_line(registry: Registry, found: Diagnosis, plan: [Repair]) -> Text {
  position = found.fit.position
  if position == registry.head() { return "Lag: none." }

  faulty = Set.of(found.faults.map(fault => fault.id))
  files = plan.count(repair => not faulty.has(repair.id)).with_noun("file", "files")
  events = (registry.head() - position).with_noun("event", "events")
  pending = span_text(registry, Span { first: position + 1, last: registry.head() })
  "Lag: {events} ({pending}), which alone leaves {files} out of date."
}

fn carries_line(registry: Registry, part: Part) -> Text {
  all = registry.file_count().with_noun("file", "files")
  "Carries: {part.followed.file_count().with_commas()} of the registry's {all}."
}

fn unmatched_section(registry: Registry, part: Part?) -> Text {
  carried_part = part else return ""
  lines = carried_part.rules.unmatched(registry.events).map(filter => "{filter}")
  section("Rules that match nothing", lines)
}

fn event_lines(registry: Registry, positions: [Size]) -> List<Text> {
  positions.map(position => "{registry.events[position - 1]}")
}

fn run_lines(registry: Registry, runs: [Run]) -> List<Text> {
  var lines = List<Text>()
  for run in runs {
    span = Span { first: run[0], last: run[run.size - 1] }
    events = (span.last - span.first + 1).with_noun("event", "events")
    lines.push("{span_text(registry, span)} ({events}, {run.size.with_commas()} plainly missed)")
    for line in event_lines(registry, run) { lines.push("  {line}") }
  }

  lines
}

fn when_correct(registry: Registry, id: FileId, held: Entry?, spans: [Span]) -> Text {
  subject = if held is some(entry) { "{id} {entry}" } else { "{id} is missing" }
  if spans.is_empty() { return "{subject}: never correct" }
  "{subject}: correct at {spans.map(span => span_text(registry, span)).join(", ")}"
}

fn fault_lines(registry: Registry, faults: [Fault], cause: Cause) -> List<Text> {
  faults
    .filter(fault => fault.cause == cause)
    .map(fault => when_correct(registry, fault.id, fault.held, fault.spans))
}

// The mirror's entries that are foreign, or else those that are outside the rules.
fn entries_with(faults: [Fault], cause: Cause) -> List<(FileId, Entry)> {
  faults
    .filter(fault => fault.cause == cause)
    .map(fault => (fault.id, fault.held else panic("lacking a file is correct at position 0")))
}

fn foreign_lines(registry: Registry, faults: [Fault]) -> List<Text> {
  foreign.explain(registry.events, entries_with(faults, :foreign))
    .map(found => "{found.id} {found.entry}: {why_foreign(found.reason)}")
}

fn why_foreign(reason: foreign.Reason) -> Text {
  match reason {
    :unknown_checksum => "the journal never had this checksum"
    :never_withdrawn => "the file was never withdrawn with this checksum"
    :belongs_to(owner) => "this checksum belongs to {owner}"
  }
}

fn outside_lines(rules: Rules, faults: [Fault]) -> List<Text> {
  entries_with(faults, :outside)
    .map(((id, entry)) => "{id} {entry}: {why_outside(rules, id, entry)}")
}

fn why_outside(rules: Rules, id: FileId, entry: Entry) -> Text {
  match rules.entry_exclusion(id, entry) else panic("an entry outside the rules has a reason") {
    :excluded(line_number) => "excluded by line {line_number}"
    :not_included => "no line includes it"
    :dropped => "withdrawn files are dropped"
  }
}

fn recalls_section(registry: Registry, mirror: Listing, part: Part?, up_to: UpTo?) -> Text {
  proved require if part is some(carried_part) { carried_part.is_part_of(registry) }

  given = up_to else return ""
  target = Target { registry, followed: followed(registry, part), position: given.position }
  lines = recalls.find(target, mirror)
    .map(recall => "{recall.id} {recall.entry}: {why_recalled(recall.reason)}")
  section("Removed, replaced or withdrawn since {given.serial}", lines)
}

fn why_recalled(reason: Reason) -> Text {
  match reason {
    :removed_but_kept => "removed, but the mirror keeps it"
    :removed_and_left_out => "removed, so the repairs leave it out"
    :replaced(checksum) => "replaced by {checksum}"
    :withdrawn => "now withdrawn"
  }
}
