// Compares the program with a slow model that keeps a whole copy of the registry at each position.
// The model works on the text that goes in and comes out, and shares no code with the program.
import ./comparison { Comparison }
import ./journal { locate_serial }
import ./registry { replay }
import ./report
import ./rules { Rules }
import ./samples { events_of, listing_of, rules_of }
import ./sections { lines_under, section_of }
import ./skips

// There are few of each, so that events often meet. The last of each isn't ASCII.
pub table Package | word: Str {
  p               | "p"
  q               | "\u{440}"
}

pub table Version | word: Str {
  v1              | "v1"
  v2              | "v2"
  v3              | "v2\u{200b}"
}

pub table Checksum | word: Str {
  a                | "a"
  b                | "b"
  c                | "\u{1f4e6}"
}

pub type Step =
  | publish(Package, Version, Checksum)
  | withdraw(Package, Version)
  | restore(Package, Version)
  | remove(Package, Version)
  | remove_package(Package)

// Maps "PACKAGE FILE" to "CHECKSUM" or "CHECKSUM withdrawn".
type State = Map<Text, Text>

fn Step.line(self) -> Text {
  match self {
    :publish(package, version, checksum) => "publish {package.word} {version.word} {checksum.word}"
    :withdraw(package, version) => "withdraw {package.word} {version.word}"
    :restore(package, version) => "restore {package.word} {version.word}"
    :remove(package, version) => "remove {package.word} {version.word}"
    :remove_package(package) => "remove-package {package.word}"
  }
}

// Applies a journal's action or a repair. Returns false if it marks a file that isn't there.
fn apply(edit state: State, line: Str) -> Bool {
  parts = line.words().list()
  if parts.is_empty() { return true }
  if parts[0] == "remove-package" {
    state.retain((file, _) => not file.starts_with("{parts[1]} "))
    return true
  }

  file = "{parts[1]} {parts[2]}"
  match parts[0] {
    "publish" | "fetch" => state[file] = parts[3..].join(" ")
    "remove" | "delete" => _ = state.swap_remove(file)
    "withdraw" => state[file] = "{(state.get(file) else return false).cut(' ').0} withdrawn"
    "restore" => state[file] = "{(state.get(file) else return false).cut(' ').0}"
    else => panic("unknown line: {line}")
  }

  true
}

// Each step comes with the number of serials that are left unused before it.
pub type History = List<(Step, u8)>

// There's a serial and a state for each position, so `actions[i]` has `serials[i + 1]`.
type World {
  steps: List<Step> = [],
  actions: List<Text>,  // what each step asks of the mirror, which is "" if it asks nothing
  serials: List<Int>,
  states: List<State>,  // just the part that the mirror carries
  registry_states: List<State> = [Map()],
  rules: List<Rule> = [],
  up_to: Int? = none,                      // the serial that the repairs aim at
  touching: Map<Text, List<Int>> = Map(),  // for each file, the positions of the events about it
}

// Leaves out the steps that a journal may not have. src/registry.tests shows that they're refused.
fn World.new(history: History) -> World {
  var world = World { actions: [], serials: [0], states: [Map()] }, state: State = Map()
  for (step, unused) in history {
    if not apply(edit state, step.line()) { continue }
    world.serials.push(world.serials[world.head()] + unused + 1)
    world.steps.push(step)
    world.actions.push(step.line())
    world.states.push(state)
    world.registry_states.push(state)
  }

  for file in all_files() {
    world.touching[file] =
      world.positions()[1..].filter(at => Aspect.mark.is_set_by(world.actions[at - 1], file))
  }

  world
}

// Each pattern comes with the names that it matches, so the model has no matching to get wrong.
pub table PackagePattern | word: Str | matched: Str {
  p                      | "p"       | "p"
  q                      | "\u{440}" | "q"
  around_p               | "*p*"     | "p"
  star                   | "*"       | "p q"
  misspelled             | "P"       | ""
}

pub table FilePattern | word: Str | matched: Str {
  omitted             | ""        | "v1 v2 v3"
  v1                  | "v1"      | "v1"
  v2                  | "v2"      | "v2"
  after_v2            | "v2*"     | "v2 v3"
  before_2            | "*2"      | "v2"
  star                | "*"       | "v1 v2 v3"
  misspelled          | "v?"      | ""
}

pub type Rule = filter(is_include: Bool, PackagePattern, FilePattern) | drop_withdrawn | blank
pub type RuleList = List<Rule> where it.any(rule => rule is not :blank)

fn Rule.line(self) -> Text {
  match self {
    :filter(is_include, package, file) =>
      "{if is_include { "include" } else { "exclude" }} {package.word} {file.word}".trim()
    :drop_withdrawn => "drop-withdrawn"
    :blank => ""
  }
}

fn Rule.matches(self, file: Str) -> Bool {
  :filter(_, packages, versions) = self else return false
  Package.all.any(
    package => packages.matched.contains(package.name) and file.starts_with("{package.word} ")
  )
    and Version.all.any(
      version => versions.matched.contains(version.name) and file.ends_with(" {version.word}")
    )
}

// Why the rules leave out this entry, or none if it's carried.
fn why_outside(rules: [Rule], file: Str, entry: Str) -> Text? {
  if rules.find_last_where(rule => rule.matches(file)) is some(index) {
    if rules[index] is :filter(false, _, _) { return "excluded by line {index + 1}" }
  } else if rules.first_where(rule => rule is :filter(_, _, _)) is some(:filter(true, _, _)) {
    return "no line includes it"
  }

  if rules.has(:drop_withdrawn) and entry.ends_with(" withdrawn") {
    return "withdrawn files are dropped"
  }

  none
}

// The states are cut down from the registry's, and don't come from applying the mirror's actions.
fn World.carrying(history: History, rules: RuleList) -> World {
  var world = World { ..World(history), rules }
  for edit state in world.states {
    state.retain((file, entry) => why_outside(rules, file, entry) is none)
  }

  for index, step in world.steps {
    line = step.line()
    [verb, package, version, ..] = line.words().list() else continue
    file = "{package} {version}"
    if why_outside(rules, file, "") is not none {
      world.actions[index] = ""
    } else if rules.has(:drop_withdrawn) and verb == "withdraw" {
      world.actions[index] = "remove {file}"
    } else if rules.has(:drop_withdrawn) and verb == "restore" {
      world.actions[index] = "publish {file} {world.registry_states[index + 1][file]}"
    }
  }

  world
}

fn world_of(history: History, rules: RuleList?) -> World {
  if rules is some(lines) { World.carrying(history, lines) } else { World(history) }
}

fn World.rules_text(self) -> Text { lines_of(@rules.map(rule => rule.line())) }

fn World.head(self) -> Int { @actions.size }

fn World.positions(self) -> List<Int> { List.filled_by(@states.size, at => at) }

// The journal's line for the event that leads to a position.
fn World.event(self, at: Int) -> Text { "{@serials[at]} {@steps[at - 1].line()}" }

fn World.journal(self) -> Text { @positions()[1..].map(at => "{@event(at)}\n").join("") }

fn as_listing(state: State) -> Text { state.map((file, entry) => "{file} {entry}\n").join("") }

fn output_of(
  view: report.View,
  journal: Str,
  state: State,
  rules: Str,
  up_to: Int? = none,
) -> Text {
  registry = replay(events_of(journal))
  mirror = listing_of(as_listing(state))
  given =
    up_to.map(serial => locate_serial(registry.events, serial) else panic("it's past the end"))
  parsed: Rules? = if rules.is_empty() { none } else { rules_of(rules) }
  report.render(view, Comparison(registry, mirror, parsed, given))
}

fn World.output(self, view: report.View, state: State) -> Text {
  output_of(view, @journal(), state, @rules_text(), @up_to)
}

// A mirror that stopped somewhere, and was then changed in any way.
fn World.damaged(self, stop: u8, damage: [Step]) -> State {
  var state = @states[Int(stop) % @states.size]
  for step in damage { _ = apply(edit state, step.line()) }
  state
}

// Every file that a step can name, in order.
fn all_files() -> List<Text> {
  Package.all.flat_map(package => Version.all.map(version => "{package.word} {version.word}"))
}

fn checksum_in(state: State, file: Str) -> Str? { (try state.get(file)).cut(' ').0 }

// The entries that are correct at a position, and then the files that the mirror lacks there.
fn World.score(self, mirror: State, at: Int) -> (Int, Int) {
  (
    mirror.count((file, entry) => @states[at].get(file) == entry),
    -@states[at].count((file, _) => not mirror.has(file)),
  )
}

fn World.best_position(self, mirror: State) -> Int {
  @positions().max_by(at => (@score(mirror, at), at)) else panic("there's always position 0")
}

fn World.correct_at(self, mirror: State, file: Str) -> List<Int> {
  @positions().filter(at => @states[at].get(file) == mirror.get(file))
}

// The positions at which the registry had what the mirror has, whether it's carried or not.
fn World.listed_at(self, mirror: State, file: Str) -> List<Int> {
  @positions().filter(at => @registry_states[at].get(file) == mirror.get(file))
}

// "stale", "ahead", "outside" or "foreign", or none if the file is right at the position.
fn World.cause(self, mirror: State, position: Int, file: Str) -> Str? {
  correct = @correct_at(mirror, file)
  if correct.has(position) { return none }
  if @listed_at(mirror, file).is_empty() { return "foreign" }
  first = correct.first() else return "outside"
  if first < position { "stale" } else { "ahead" }
}

fn World.files_with(self, mirror: State, position: Int, cause: Str?) -> List<Text> {
  all_files().filter(file => @cause(mirror, position, file) == cause)
}

fn World.range(self, first: Int, last: Int) -> Text {
  if first == last { "{@serials[first]}" } else { "{@serials[first]}-{@serials[last]}" }
}

fn World.spans_line(self, mirror: State, file: Str) -> Text {
  subject = "{file} {mirror.get(file) else "is missing"}"
  correct = @correct_at(mirror, file)
  if correct.is_empty() { return "{subject}: never correct" }
  firsts = correct.filter(at => not correct.has(at - 1))
  lasts = correct.filter(at => not correct.has(at + 1))
  ranges = List.filled_by(firsts.size, index => @range(firsts[index], lasts[index]))
  "{subject}: correct at {ranges.join(", ")}"
}

fn World.foreign_line(self, mirror: State, file: Str) -> Text {
  owners = @registry_states.flat_map(
    state => all_files().filter(other => checksum_in(state, other) == checksum_in(mirror, file))
  )
  reason: Text = match owners.first() {
    none => "the journal never had this checksum"
    some(_) if owners.has(file) => "the file was never withdrawn with this checksum"
    some(owner) => "this checksum belongs to {owner}"
  }

  "{file} {mirror[file]}: {reason}"
}

fn World.outside_line(self, mirror: State, file: Str) -> Text {
  reason = why_outside(@rules, file, mirror[file]) else panic("the entry is carried")
  "{file} {mirror[file]}: {reason}"
}

// The carried part of the listing after the serial that the repairs aim at.
fn World.aim(self) -> State {
  limit = @up_to else return @states[@head()]
  @states[@serials[1..].count(serial => serial <= limit)]
}

// The registry has been without the file since it last listed it with this checksum.
fn World.has_removed(self, file: Str, checksum: Str) -> Bool {
  last = @registry_states.find_last_where(state => checksum_in(state, file) == checksum)
  @registry_states[last else panic("it was never listed")..].any(state => not state.has(file))
}

// What was removed is never brought back, but a mirror that still has it may keep it.
fn World.wanted(self, mirror: State) -> State {
  var state = @aim()
  state.retain(
    (file, entry) => mirror.get(file) == entry or not @has_removed(file, entry.cut(' ').0)
  )
  state
}

fn World.repairs(self, mirror: State) -> List<Text> {
  wanted = @wanted(mirror)
  var deletions = List<Text>(), others = List<Text>()
  for file in all_files() {
    if mirror.get(file) == wanted.get(file) { continue }
    if not wanted.has(file) {
      deletions.push("delete {file}")
    } else if checksum_in(mirror, file) != checksum_in(wanted, file) {
      others.push("fetch {file} {wanted[file]}")
    } else {
      others.push(
        "{if wanted[file].ends_with("withdrawn") { "withdraw" } else { "restore" }} {file}"
      )
    }
  }

  deletions + others
}

// What has become of each entry that the repairs aim at, if that's a reason not to serve it.
fn World.since_lines(self, mirror: State) -> List<Text> {
  if @up_to is none { return [] }
  current = @registry_states[@head()]
  var lines = List<Text>()
  for file in all_files() {
    entry = @aim().get(file) else continue
    checksum = entry.cut(' ').0
    if @has_removed(file, checksum) and mirror.get(file) == entry {
      lines.push("{file} {entry}: removed, but the mirror keeps it")
    } else if @has_removed(file, checksum) {
      lines.push("{file} {entry}: removed, so the repairs leave it out")
    } else if checksum_in(current, file) is some(other) and other != checksum {
      lines.push("{file} {entry}: replaced by {other}")
    } else if current[file] == "{entry} withdrawn" {
      lines.push("{file} {entry}: now withdrawn")
    }
  }

  lines
}

fn spelled_out(line: Str) -> Text {
  line
    .replace(Package.q.word, `\u{440}`)
    .replace(Version.v3.word, `v2\u{200b}`)
    .replace(Checksum.c.word, `\u{1f4e6}`)
}

fn World.verdict_line(self, mirror: State, position: Int) -> Text {
  if mirror == @states[@head()] { return "CURRENT: the mirror matches the registry." }
  if @states.has(mirror) {
    return "BEHIND: the mirror is a faithful copy of a past state."
  }

  wrong = all_files().count(file => mirror.get(file) != @states[position].get(file))
  "BROKEN: delay can't explain {wrong.with_noun("file", "files")}."
}

fn World.position_line(self, mirror: State, position: Int) -> Text {
  score = @score(mirror, position)
  earliest = @positions().filter(at => @score(mirror, at) == score)[0]
  line = "Position: {@serials[position]}, which explains {score.0} of "
    + "{mirror.size.with_noun("entry", "entries")}."
  if earliest == position { return line }
  "{line} The earliest that fits as well is {@serials[earliest]}."
}

fn World.lag_line(self, mirror: State, position: Int) -> Text {
  if position == @head() { return "Lag: none." }
  outdated = @files_with(mirror, position, none)
    .count(file => mirror.get(file) != @states[@head()].get(file))
  "Lag: {(@head() - position).with_noun("event", "events")} ({@range(position + 1, @head())}), "
    + "which alone leaves {outdated.with_noun("file", "files")} out of date."
}

fn World.carries_line(self) -> Text {
  all = @registry_states[@head()].size.with_noun("file", "files")
  "Carries: {@states[@head()].size} of the registry's {all}."
}

fn World.unmatched_lines(self) -> List<Text> {
  var lines = List<Text>()
  for index, rule in @rules {
    is_matched = @registry_states.any(state => state.any((file, _) => rule.matches(file)))
    if rule is :filter(_, _, _) and not is_matched { lines.push("line {index + 1}: {rule.line()}") }
  }

  lines
}

// What a listing can show of a file: its checksum or absence, and then its mark.
type Aspect = contents | mark

fn Aspect.is_same(self, a: State, b: State, file: Str) -> Bool {
  match self {
    :contents => checksum_in(a, file) == checksum_in(b, file)
    :mark => a.get(file) == b.get(file)
  }
}

fn Aspect.is_set_by(self, action: Str, file: Str) -> Bool {
  parts = action.words().list()
  if parts.is_empty() { return false }
  if parts[0] == "remove-package" { return file.starts_with("{parts[1]} ") }
  file == "{parts[1]} {parts[2]}" and (self is :mark or not ["withdraw", "restore"].has(parts[0]))
}

// The event at `at` was the last to set this aspect of the file.
data LastWord { at: Int, file: Text, aspect: Aspect }

// Files that are foreign or ahead have none, and a mark doesn't count if the contents are wrong.
fn World.last_words(self, mirror: State, position: Int) -> List<LastWord> {
  var found = List<LastWord>()
  for file in all_files() {
    if not @correct_at(mirror, file).any(at => at <= position) { continue }
    for aspect in Aspect.all {
      at = @positions()[1..position + 1].last_where(at => aspect.is_set_by(@actions[at - 1], file))
      found.push(LastWord { at: at else break, file, aspect })
      if not aspect.is_same(@states[position], mirror, file) { break }
    }
  }

  found
}

fn World.is_unreflected(self, mirror: State, word: LastWord) -> Bool {
  not word.aspect.is_same(@states[word.at], mirror, word.file)
}

// Some choice of the events gives what the mirror has for the file. The choice has to include
// `applied`, and leave out those that `is_skipped` picks.
fn World.can_give(
  self,
  mirror: State,
  file: Str,
  is_skipped: fn(Int) -> Bool,
  applied: Int? = none,
) -> Bool {
  var outcomes: List<State> = [Map()]
  for at in @touching[file] {
    if is_skipped(at) { continue }
    var states = copy outcomes
    if at == applied { outcomes.clear() }
    for edit state in states {
      _ = apply(edit state, @actions[at - 1])
      outcomes.push_unique(state)
    }
  }

  outcomes.any(state => state.get(file) == mirror.get(file))
}

// The same for each file that isn't foreign. This knows nothing of the program's rules.
fn World.is_possible(
  self,
  mirror: State,
  is_skipped: fn(Int) -> Bool,
  applied: Int? = none,
) -> Bool {
  all_files().all(
    file => @can_give(mirror, file, is_skipped, applied) or @correct_at(mirror, file).is_empty()
  )
}

// The events that the mirror can't have stopped at, and can't have applied.
fn World.plainly_missed(self, mirror: State) -> List<Int> {
  reached = @positions().partition_point(stop => not @is_possible(mirror, at => at > stop))
  @positions()[..reached].filter(at => not @is_possible(mirror, _ => false, applied: at))
}

// The mirror has what the event left, and the registry had something else from `since` until then.
fn World.looks_applied(self, mirror: State, word: LastWord, since: Int) -> Bool {
  @states[since..word.at].all(state => not word.aspect.is_same(state, mirror, word.file))
}

// The plainly missed events in runs, and the events that are in doubt.
fn World.skips(self, mirror: State, position: Int, missed: [Int]) -> (List<List<Int>>, List<Int>) {
  var runs: List<List<Int>> = [[]], doubtful = List<Int>(), last_applied = 0
  last_words = @last_words(mirror, position)
  for at in 1..=position {
    here = last_words.filter(word => word.at == at)
    if missed.has(at) {
      // The mirror could have skipped the whole of each run.
      first = runs[runs.size - 1].first() else at
      if not @is_possible(mirror, other => first <= other <= at) { runs.push([]) }
      runs[runs.size - 1].push(at)
    } else if here.any(word => @is_unreflected(mirror, word)) {
      doubtful.push(at)
    } else if here.any(word => @looks_applied(mirror, word, last_applied)) {
      last_applied = at
      runs.push([])
    }
  }

  (runs.filter(run => not run.is_empty()), doubtful)
}

fn World.run_lines(self, run: [Int]) -> List<Text> {
  (first, last) = (run[0], run[run.size - 1])
  events = (last - first + 1).with_noun("event", "events")
  ["{@range(first, last)} ({events}, {run.size} plainly missed)"] + run.map(at => "  {@event(at)}")
}

fn lines_of(lines: [Text]) -> Text { lines.map(line => "{line}\n").join("") }

fn World.since_title(self) -> Text {
  "Removed, replaced or withdrawn since {@up_to else @serials[@head()]}"
}

fn World.report(self, mirror: State) -> Text {
  position = @best_position(mirror)
  var text = lines_of([
    @verdict_line(mirror, position),
    @position_line(mirror, position),
    @lag_line(mirror, position),
  ])
  if not @rules.is_empty() { text.add("{@carries_line()}\n") }

  missed = @plainly_missed(mirror)
  in_lag = missed.filter(at => at > position)
  (runs, doubtful) = @skips(mirror, position, missed)
  stale = @files_with(mirror, position, "stale")
  ahead = @files_with(mirror, position, "ahead")
  foreign = @files_with(mirror, position, "foreign")
  outside = @files_with(mirror, position, "outside")
  outside_ascii = @repairs(mirror).filter(line => spelled_out(line) != line)
  for (title, lines) in [
    ("Rules that match nothing", @unmatched_lines()),
    ("Skipped runs of events", runs.flat_map(run => @run_lines(run))),
    ("Events that may have been skipped", doubtful.map(at => @event(at))),
    ("Files that those left wrong", stale.map(file => @spans_line(mirror, file))),
    ("Events in the lag that were plainly missed", in_lag.map(at => @event(at))),
    ("Entries ahead of the position", ahead.map(file => @spans_line(mirror, file))),
    ("Foreign entries", foreign.map(file => @foreign_line(mirror, file))),
    ("Entries outside the rules", outside.map(file => @outside_line(mirror, file))),
    (@since_title(), @since_lines(mirror)),
    ("Repairs with characters outside ASCII", outside_ascii.map(line => spelled_out(line))),
    (if @up_to is some(serial) { "Repairs up to {serial}" } else { "Repairs" }, @repairs(mirror)),
  ] {
    if not lines.is_empty() {
      text.add("\n{title}:\n" + lines_of(lines.map(line => "  {line}")))
    }
  }

  text
}

// Inputs for the whole command, and the report that they should get.
pub data Case { journal: Text, listing: Text, rules: Text, report: Text }

pub fn case_of(history: History, stop: u8, damage: [Step], rules: RuleList? = none) -> Case {
  world = world_of(history, rules)
  mirror = world.damaged(stop, damage)
  Case {
    journal: world.journal(),
    listing: as_listing(mirror),
    rules: world.rules_text(),
    report: world.report(mirror),
  }
}

test "a faithful copy of any state is behind or current, and nothing is flagged" (
  history: History,
) {
  world = World(history)
  for state in world.states {
    text = world.output(:report, state)
    expect text.starts_with(if state == world.states.last() { "CURRENT" } else { "BEHIND" })
    titles = text.lines().filter(line => line.ends_with(":"))
    expect titles.all(title => title is "Repairs:" | "Repairs with characters outside ASCII:")
  }
}

test "each view is the model's" (history: History, stop: u8, damage: List<Step>) {
  world = World(history)
  mirror = world.damaged(stop, damage)
  expect world.output(:report, mirror) == world.report(mirror)
  expect world.output(:repairs, mirror) == lines_of(world.repairs(mirror))
  expect world.output(:spans, mirror)
    == lines_of(mirror.keys().sorted().map(file => world.spans_line(mirror, file)))
}

test "a checksum that the journal never had is flagged" (
  history: History,
  stop: u8,
  package: Package,
  version: Version,
) {
  world = World(history)
  var mirror = world.damaged(stop, [])
  file = "{package.word} {version.word}"
  mirror[file] = "f"
  expect world.output(:report, mirror)
    .contains("Foreign entries:\n  {file} f: the journal never had this checksum\n")
}

test "the printed repairs lead to the current listing, and never through a removed file" (
  history: History,
  stop: u8,
  damage: List<Step>,
) {
  world = World(history)
  current = world.states[world.head()]
  before = world.damaged(stop, damage)
  var mirror = copy before
  for line in world.output(:repairs, before).lines() {
    expect apply(edit mirror, line)
    expect mirror.all((file, entry) => before.get(file) == entry or current.get(file) == entry)
  }

  expect mirror == current
}

test "only events that were skipped are blamed" (history: History, from: u8, length: u8) {
  world = World(history)
  first = 1 + Int(from) % world.states.size
  last = first + Int(length) % world.states.size
  var mirror: State = Map()
  for index, action in world.actions {
    if not first <= index + 1 <= last { _ = apply(edit mirror, action) }
  }

  // The mirror applies one more event, since a gap at the very end would only be lag.
  longer = replay(events_of("{world.journal()}{world.serials[world.head()] + 1} publish last 1 f"))
  runs = skips.find(longer, listing_of("{as_listing(mirror)}last 1 f"), longer.head()).runs
  expect runs.all(run => run.all(position => first <= position <= last))
  expect runs.size <= 1

  // There's a run just when some file was left stale.
  current = world.states[world.head()]
  expect (runs.size == 1) == (mirror.keys() + current.keys()).any(
    file => mirror.get(file) != current.get(file)
      and world.states.any(state => state.get(file) == mirror.get(file))
  )
}

// A mirror that applied just the events that lead to these positions.
fn World.following(self, applied: [Int]) -> State {
  var mirror: State = Map()
  for at in applied { _ = apply(edit mirror, @actions[at - 1]) }
  mirror
}

// The positions of the events in each run that a report prints.
fn World.printed_runs(self, text: Str) -> List<List<Int>> {
  var runs = List<List<Int>>()
  for line in lines_under(text, "Skipped runs") {
    if not line.starts_with("  ") {
      runs.push([])
      continue
    }

    at = @positions()[1..].first_where(at => line.trim() == @event(at))
    runs[runs.size - 1].push(at else panic("the journal has no such event: {line}"))
  }

  runs
}

// Checks the report against the model, and against what the mirror really did.
fn World.check_follower(self, applied: [Int]) {
  mirror = @following(applied)
  text = @output(:report, mirror)
  expect text == @report(mirror)
  expect @printed_runs(text).all(run => run.all(at => not applied.has(at)))
  expect @printed_runs(text).all(run => run.all(at => applied.any(later => later > at)))

  // A stale file always has an event to account for it.
  expect text.contains("\nFiles that those left wrong:")
    == (text.contains("\nSkipped runs") or text.contains("\nEvents that may have been skipped"))
}

// The positions that are skipped fall into any number of gaps, and all after the stop are lag.
test "neither an applied event nor lag is called plainly missed" (
  history: History,
  skipped: List<u8>,
) {
  world = World(history)
  for stop in world.positions() {
    world.check_follower(
      world.positions()[1..stop + 1]
        .filter(at => not skipped.any(number => Int(number) % world.states.size == at))
    )
  }
}

type ShortHistory = History where it.size <= 8

test "the report is right for every choice of events from a short journal" (history: ShortHistory) {
  set_time_limit(120s)
  world = World(history)
  for choice in 0..1 << world.head() {
    world.check_follower(world.positions()[1..].filter(at => ((choice >> (at - 1)) & 1) == 1))
  }
}

test "with rules, each view is the model's" (
  history: History,
  rules: RuleList,
  stop: u8,
  damage: List<Step>,
) {
  world = World.carrying(history, rules)

  // The second mirror pays no heed to its rules.
  for mirror in [world.damaged(stop, damage), World(history).damaged(stop, damage)] {
    expect world.output(:report, mirror) == world.report(mirror)
    expect world.output(:repairs, mirror) == lines_of(world.repairs(mirror))
    expect world.output(:spans, mirror) == World(history).output(:spans, mirror)
  }
}

test "with rules, the report is right for every choice of events" (
  history: ShortHistory,
  rules: RuleList,
) {
  set_time_limit(120s)
  world = World.carrying(history, rules)
  for choice in 0..1 << world.head() {
    applied = world.positions()[1..].filter(at => ((choice >> (at - 1)) & 1) == 1)
    if applied.all(at => world.actions[at - 1] != "") { world.check_follower(applied) }
  }
}

// The lines of a report that name an event or a skipped run, without a run's counts.
fn skip_lines(text: Str) -> List<Text> {
  text.lines()
    .filter(line => line.trim().get(0)?.is_digit() == true)
    .map(line => copy line.cut('(').0)
}

test "the skips are the same as if the events that concern no carried file weren't there" (
  history: History,
  rules: RuleList,
  stop: u8,
  damage: List<Step>,
) {
  world = World.carrying(history, rules)
  mirror = world.damaged(stop, damage)
  var journal = ""
  for index, action in world.actions {
    is_about_carried_file = all_files()
      .any(file => why_outside(rules, file, "") is none and Aspect.mark.is_set_by(action, file))
    if is_about_carried_file { journal.add("{world.event(index + 1)}\n") }
  }

  expect skip_lines(world.output(:report, mirror))
    == skip_lines(output_of(:report, journal, mirror, world.rules_text()))
}

// Each event's serial and the number before it, which may be in a gap.
fn World.up_to_choices(self) -> List<Int> { @serials[1..].flat_map(serial => [serial - 1, serial]) }

test "up to any serial, each view is the model's" (
  history: History,
  rules: RuleList?,
  stop: u8,
  damage: List<Step>,
  choice: u8,
) {
  plain = world_of(history, rules)
  if plain.head() == 0 { return }
  world = World { ..plain, up_to: plain.up_to_choices()[Int(choice) % plain.up_to_choices().size] }
  for mirror in [world.damaged(stop, damage), World(history).damaged(stop, damage)] {
    expect world.output(:report, mirror) == world.report(mirror)
    expect world.output(:repairs, mirror) == lines_of(world.repairs(mirror))
    expect world.output(:spans, mirror) == plain.output(:spans, mirror)
  }
}

test "a serial changes just its section and the repairs, and the last one only their heading" (
  history: History,
  rules: RuleList?,
  stop: u8,
  damage: List<Step>,
) {
  plain = world_of(history, rules)
  mirror = plain.damaged(stop, damage)
  usual = plain.output(:report, mirror)
  for serial in plain.up_to_choices() {
    text = World { ..plain, up_to: serial }.output(:report, mirror)
    expect text.cut_text("\nRemoved, replaced").0.cut_text("\nRepairs").0
      == usual.cut_text("\nRepairs").0
    if serial == plain.serials.last() {
      expect text == usual.replace("\nRepairs:", "\nRepairs up to {serial}:")
    }
  }
}

test "the printed repairs leave only what was listed at the serial, and restore nothing removed" (
  history: History,
  rules: RuleList?,
  stop: u8,
  damage: List<Step>,
) {
  plain = world_of(history, rules)
  current = plain.registry_states[plain.head()]
  for serial in plain.up_to_choices() {
    world = World { ..plain, up_to: serial }
    before = world.damaged(stop, damage)
    var mirror = copy before
    for line in world.output(:repairs, before).lines() {
      expect apply(edit mirror, line)
      expect mirror.all((file, entry) => before.get(file) == entry or current.has(file))
    }

    expect mirror.all((file, entry) => world.aim().get(file) == entry)
  }
}

// This knows nothing of the reasons, or of what counts as removed.
test "the report names each file that its repairs leave out, or leave against the registry's word" (
  history: History,
  rules: RuleList?,
  stop: u8,
  damage: List<Step>,
) {
  plain = world_of(history, rules)
  current = plain.registry_states[plain.head()]
  before = plain.damaged(stop, damage)
  for serial in plain.up_to_choices() {
    world = World { ..plain, up_to: serial }
    var mirror = copy before
    for line in world.output(:repairs, before).lines() { expect apply(edit mirror, line) }

    named = section_of(world.output(:report, before), "Removed")
    for file, entry in mirror {
      is_vouched_for = current.get(file) == entry or current.get(file) == entry.cut(' ').0
      expect is_vouched_for != named.contains("\n  {file} {entry}: ")
    }

    for file, entry in world.aim() {
      expect mirror.has(file) != named.contains("\n  {file} {entry}: removed, so the repairs leave")
    }
  }
}
