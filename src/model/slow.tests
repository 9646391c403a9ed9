// A slow model of the program, which keeps a whole copy of the registry at each position. It works
// on the text that goes in and comes out, and mustn't import any of the program's modules.
import ./drawn { Checksum, History, Package, Rule, RuleList, Step, Version, all_files }

// Maps "PACKAGE FILE" to "CHECKSUM" or "CHECKSUM withdrawn".
pub type State = Map<Text, Text>

// Applies a journal's action or a repair. Returns false if it marks a file that isn't there.
pub fn apply(edit state: State, line: Str) -> Bool {
  parts = line.words().list()
  if parts.is_empty() { return true }
  if parts[0] == "remove-package" {
    state.retain((file, _) => not file.starts_with("{parts[1]} "))
    return true
  }

  file = "{parts[1]} {parts[2]}"
  match parts[0] {
    "publish" | "fetch" => state[file] = parts[3..].join(" ")
    "remove" | "delete" => _ = state.swap_remove(file)
    "withdraw" => state[file] = "{(state.get(file) else return false).cut(' ').0} withdrawn"
    "restore" => state[file] = "{(state.get(file) else return false).cut(' ').0}"
    else => panic("unknown line: {line}")
  }

  true
}

// There's a serial and a state for each position, so `actions[i]` has `serials[i + 1]`.
pub data World {
  steps: List<Step> = [],
  actions: List<Text>,  // what each step asks of the mirror, which is "" if it asks nothing
  serials: List<Int>,
  states: List<State>,  // just the part that the mirror carries
  registry_states: List<State> = [Map()],
  rules: List<Rule> = [],
  up_to: Int? = none,                      // the serial that the repairs aim at
  touching: Map<Text, List<Int>> = Map(),  // for each file, the positions of the events about it
}

// Leaves out the steps that a journal may not have. src/registry.tests shows that they're refused.
pub fn World.new(history: History) -> World {
  var world = World { actions: [], serials: [0], states: [Map()] }, state: State = Map()
  for (step, unused) in history {
    if not apply(edit state, step.line()) { continue }
    world.serials.push(world.serials[world.head()] + unused + 1)
    world.steps.push(step)
    world.actions.push(step.line())
    world.states.push(state)
    world.registry_states.push(state)
  }

  for file in all_files() {
    world.touching[file] =
      world.positions()[1..].filter(at => Aspect.mark.is_set_by(world.actions[at - 1], file))
  }

  world
}

fn matches(rule: Rule, file: Str) -> Bool {
  :filter(_, packages, versions) = rule else return false
  Package.all.any(
    package => packages.matched.contains(package.name) and file.starts_with("{package.word} ")
  )
    and Version.all.any(
      version => versions.matched.contains(version.name) and file.ends_with(" {version.word}")
    )
}

// Why the rules leave out this entry, or none if it's carried.
pub fn why_outside(rules: [Rule], file: Str, entry: Str) -> Text? {
  if rules.find_last_where(rule => matches(rule, file)) is some(index) {
    if rules[index] is :filter(false, _, _) { return "excluded by line {index + 1}" }
  } else if rules.first_where(rule => rule is :filter(_, _, _)) is some(:filter(true, _, _)) {
    return "no line includes it"
  }

  if rules.has(:drop_withdrawn) and entry.ends_with(" withdrawn") {
    return "withdrawn files are dropped"
  }

  none
}

// The states are cut down from the registry's, and don't come from applying the mirror's actions.
pub fn World.carrying(history: History, rules: RuleList) -> World {
  var world = World { ..World(history), rules }
  for edit state in world.states {
    state.retain((file, entry) => why_outside(rules, file, entry) is none)
  }

  for index, step in world.steps {
    line = step.line()
    [verb, package, version, ..] = line.words().list() else continue
    file = "{package} {version}"
    if why_outside(rules, file, "") is not none {
      world.actions[index] = ""
    } else if rules.has(:drop_withdrawn) and verb == "withdraw" {
      world.actions[index] = "remove {file}"
    } else if rules.has(:drop_withdrawn) and verb == "restore" {
      world.actions[index] = "publish {file} {world.registry_states[index + 1][file]}"
    }
  }

  world
}

pub fn world_of(history: History, rules: RuleList?) -> World {
  if rules is some(lines) { World.carrying(history, lines) } else { World(history) }
}

pub fn World.rules_text(self) -> Text { lines_of(@rules.map(rule => rule.line())) }

pub fn World.head(self) -> Int { @actions.size }

pub fn World.positions(self) -> List<Int> { List.filled_by(@states.size, at => at) }

// The journal's line for the event that leads to a position.
pub fn World.event(self, at: Int) -> Text { "{@serials[at]} {@steps[at - 1].line()}" }

pub fn World.journal(self) -> Text { @positions()[1..].map(at => "{@event(at)}\n").join("") }

pub fn as_listing(state: State) -> Text { state.map((file, entry) => "{file} {entry}\n").join("") }

// A mirror that stopped somewhere, and was then changed in any way.
pub fn World.damaged(self, stop: u8, damage: [Step]) -> State {
  var state = @states[Int(stop) % @states.size]
  for step in damage { _ = apply(edit state, step.line()) }
  state
}

// A mirror that applied just the events that lead to these positions.
pub fn World.following(self, applied: [Int]) -> State {
  var mirror: State = Map()
  for at in applied { _ = apply(edit mirror, @actions[at - 1]) }
  mirror
}

// Each event's serial and the number before it, which may be in a gap.
pub fn World.up_to_choices(self) -> List<Int> {
  @serials[1..].flat_map(serial => [serial - 1, serial])
}

fn checksum_in(state: State, file: Str) -> Str? { (try state.get(file)).cut(' ').0 }

// The entries that are correct at a position, and then the files that the mirror lacks there.
fn World.score(self, mirror: State, at: Int) -> (Int, Int) {
  (
    mirror.count((file, entry) => @states[at].get(file) == entry),
    -@states[at].count((file, _) => not mirror.has(file)),
  )
}

fn World.best_position(self, mirror: State) -> Int {
  @positions().max_by(at => (@score(mirror, at), at)) else panic("there's always position 0")
}

fn World.correct_at(self, mirror: State, file: Str) -> List<Int> {
  @positions().filter(at => @states[at].get(file) == mirror.get(file))
}

// The positions at which the registry had what the mirror has, whether it's carried or not.
fn World.listed_at(self, mirror: State, file: Str) -> List<Int> {
  @positions().filter(at => @registry_states[at].get(file) == mirror.get(file))
}

// "stale", "ahead", "outside" or "foreign", or none if the file is right at the position.
fn World.cause(self, mirror: State, position: Int, file: Str) -> Str? {
  correct = @correct_at(mirror, file)
  if correct.has(position) { return none }
  if @listed_at(mirror, file).is_empty() { return "foreign" }
  first = correct.first() else return "outside"
  if first < position { "stale" } else { "ahead" }
}

fn World.files_with(self, mirror: State, position: Int, cause: Str?) -> List<Text> {
  all_files().filter(file => @cause(mirror, position, file) == cause)
}

fn World.range(self, first: Int, last: Int) -> Text {
  if first == last { "{@serials[first]}" } else { "{@serials[first]}-{@serials[last]}" }
}

fn World.spans_line(self, mirror: State, file: Str, correct: [Int]) -> Text {
  subject = "{file} {mirror.get(file) else "is missing"}"
  if correct.is_empty() { return "{subject}: never correct" }
  firsts = correct.filter(at => not correct.has(at - 1))
  lasts = correct.filter(at => not correct.has(at + 1))
  ranges = List.filled_by(firsts.size, index => @range(firsts[index], lasts[index]))
  "{subject}: correct at {ranges.join(", ")}"
}

fn World.fault_line(self, mirror: State, file: Str) -> Text {
  @spans_line(mirror, file, @correct_at(mirror, file))
}

// The spans are the whole registry's, whatever the options.
pub fn World.spans(self, mirror: State) -> List<Text> {
  mirror.keys().sorted().map(file => @spans_line(mirror, file, @listed_at(mirror, file)))
}

fn World.foreign_line(self, mirror: State, file: Str) -> Text {
  owners = @registry_states.flat_map(
    state => all_files().filter(other => checksum_in(state, other) == checksum_in(mirror, file))
  )
  reason: Text = match owners.first() {
    none => "the journal never had this checksum"
    some(_) if owners.has(file) => "the file was never withdrawn with this checksum"
    some(owner) => "this checksum belongs to {owner}"
  }

  "{file} {mirror[file]}: {reason}"
}

fn World.outside_line(self, mirror: State, file: Str) -> Text {
  reason = why_outside(@rules, file, mirror[file]) else panic("the entry is carried")
  "{file} {mirror[file]}: {reason}"
}

// The carried part of the listing after the serial that the repairs aim at.
pub fn World.aim(self) -> State {
  limit = @up_to else return @states[@head()]
  @states[@serials[1..].count(serial => serial <= limit)]
}

// The registry has been without the file since it last listed it with this checksum.
fn World.has_removed(self, file: Str, checksum: Str) -> Bool {
  last = @registry_states.find_last_where(state => checksum_in(state, file) == checksum)
  @registry_states[last else panic("it was never listed")..].any(state => not state.has(file))
}

// What was removed is never brought back, but a mirror that still has it may keep it.
fn World.wanted(self, mirror: State) -> State {
  var state = @aim()
  state.retain(
    (file, entry) => mirror.get(file) == entry or not @has_removed(file, entry.cut(' ').0)
  )
  state
}

pub fn World.repairs(self, mirror: State) -> List<Text> {
  wanted = @wanted(mirror)
  var deletions = List<Text>(), others = List<Text>()
  for file in all_files() {
    if mirror.get(file) == wanted.get(file) { continue }
    if not wanted.has(file) {
      deletions.push("delete {file}")
    } else if checksum_in(mirror, file) != checksum_in(wanted, file) {
      others.push("fetch {file} {wanted[file]}")
    } else {
      others.push(
        "{if wanted[file].ends_with("withdrawn") { "withdraw" } else { "restore" }} {file}"
      )
    }
  }

  deletions + others
}

// What has become of each entry that the repairs aim at, if that's a reason not to serve it.
fn World.since_lines(self, mirror: State) -> List<Text> {
  current = @registry_states[@head()]
  var lines = List<Text>()
  for file in all_files() {
    entry = @aim().get(file) else continue
    checksum = entry.cut(' ').0
    if @has_removed(file, checksum) and mirror.get(file) == entry {
      lines.push("{file} {entry}: removed, but the mirror keeps it")
    } else if @has_removed(file, checksum) {
      lines.push("{file} {entry}: removed, so the repairs leave it out")
    } else if checksum_in(current, file) is some(other) and other != checksum {
      lines.push("{file} {entry}: replaced by {other}")
    } else if current[file] == "{entry} withdrawn" {
      lines.push("{file} {entry}: now withdrawn")
    }
  }

  lines
}

fn spelled_out(line: Str) -> Text {
  line
    .replace(Package.q.word, `\u{440}`)
    .replace(Version.v3.word, `v2\u{200b}`)
    .replace(Checksum.c.word, `\u{1f4e6}`)
}

fn World.verdict_line(self, mirror: State, position: Int) -> Text {
  if mirror == @states[@head()] { return "CURRENT: the mirror matches the registry." }
  if @states.has(mirror) {
    return "BEHIND: the mirror is a faithful copy of a past state."
  }

  wrong = all_files().count(file => mirror.get(file) != @states[position].get(file))
  "BROKEN: delay can't explain {wrong.with_noun("file", "files")}."
}

fn World.position_line(self, mirror: State, position: Int) -> Text {
  score = @score(mirror, position)
  earliest = @positions().filter(at => @score(mirror, at) == score)[0]
  line = "Position: {@serials[position]}, which explains {score.0} of "
    + "{mirror.size.with_noun("entry", "entries")}."
  if earliest == position { return line }
  "{line} The earliest that fits as well is {@serials[earliest]}."
}

fn World.lag_line(self, mirror: State, position: Int) -> Text {
  if position == @head() { return "Lag: none." }
  outdated = @files_with(mirror, position, none)
    .count(file => mirror.get(file) != @states[@head()].get(file))
  "Lag: {(@head() - position).with_noun("event", "events")} ({@range(position + 1, @head())}), "
    + "which alone leaves {outdated.with_noun("file", "files")} out of date."
}

fn World.carries_line(self) -> Text {
  all = @registry_states[@head()].size.with_noun("file", "files")
  "Carries: {@states[@head()].size} of the registry's {all}."
}

fn World.unmatched_lines(self) -> List<Text> {
  var lines = List<Text>()
  for index, rule in @rules {
    is_matched = @registry_states.any(state => state.any((file, _) => matches(rule, file)))
    if rule is :filter(_, _, _) and not is_matched { lines.push("line {index + 1}: {rule.line()}") }
  }

  lines
}

// What a listing can show of a file: its checksum or absence, and then its mark.
pub type Aspect = contents | mark

fn Aspect.is_same(self, a: State, b: State, file: Str) -> Bool {
  match self {
    :contents => checksum_in(a, file) == checksum_in(b, file)
    :mark => a.get(file) == b.get(file)
  }
}

pub fn Aspect.is_set_by(self, action: Str, file: Str) -> Bool {
  parts = action.words().list()
  if parts.is_empty() { return false }
  if parts[0] == "remove-package" { return file.starts_with("{parts[1]} ") }
  file == "{parts[1]} {parts[2]}" and (self is :mark or not ["withdraw", "restore"].has(parts[0]))
}

// The event at `at` was the last to set this aspect of the file.
data LastWord { at: Int, file: Text, aspect: Aspect }

// Files that are foreign or ahead have none, and a mark doesn't count if the contents are wrong.
fn World.last_words(self, mirror: State, position: Int) -> List<LastWord> {
  var found = List<LastWord>()
  for file in all_files() {
    if not @correct_at(mirror, file).any(at => at <= position) { continue }
    for aspect in Aspect.all {
      at = @positions()[1..position + 1].last_where(at => aspect.is_set_by(@actions[at - 1], file))
      found.push(LastWord { at: at else break, file, aspect })
      if not aspect.is_same(@states[position], mirror, file) { break }
    }
  }

  found
}

fn World.is_unreflected(self, mirror: State, word: LastWord) -> Bool {
  not word.aspect.is_same(@states[word.at], mirror, word.file)
}

// Some choice of the events gives what the mirror has for the file. The choice has to include
// `applied`, and leave out those that `is_skipped` picks.
fn World.can_give(
  self,
  mirror: State,
  file: Str,
  is_skipped: fn(Int) -> Bool,
  applied: Int? = none,
) -> Bool {
  var outcomes: List<State> = [Map()]
  for at in @touching[file] {
    if is_skipped(at) { continue }
    var states = copy outcomes
    if at == applied { outcomes.clear() }
    for edit state in states {
      _ = apply(edit state, @actions[at - 1])
      outcomes.push_unique(state)
    }
  }

  outcomes.any(state => state.get(file) == mirror.get(file))
}

// The same for each file that isn't foreign. This knows nothing of the program's rules.
fn World.is_possible(
  self,
  mirror: State,
  is_skipped: fn(Int) -> Bool,
  applied: Int? = none,
) -> Bool {
  all_files().all(
    file => @can_give(mirror, file, is_skipped, applied) or @correct_at(mirror, file).is_empty()
  )
}

// The events that the mirror can't have stopped at, and can't have applied.
fn World.plainly_missed(self, mirror: State) -> List<Int> {
  reached = @positions().partition_point(stop => not @is_possible(mirror, at => at > stop))
  @positions()[..reached].filter(at => not @is_possible(mirror, _ => false, applied: at))
}

// The mirror has what the event left, and the registry had something else from `since` until then.
fn World.looks_applied(self, mirror: State, word: LastWord, since: Int) -> Bool {
  @states[since..word.at].all(state => not word.aspect.is_same(state, mirror, word.file))
}

// The plainly missed events in runs, and the events that are in doubt.
fn World.skips(self, mirror: State, position: Int, missed: [Int]) -> (List<List<Int>>, List<Int>) {
  var runs: List<List<Int>> = [[]], doubtful = List<Int>(), last_applied = 0
  last_words = @last_words(mirror, position)
  for at in 1..=position {
    here = last_words.filter(word => word.at == at)
    if missed.has(at) {
      // The mirror could have skipped the whole of each run.
      first = runs[runs.size - 1].first() else at
      if not @is_possible(mirror, other => first <= other <= at) { runs.push([]) }
      runs[runs.size - 1].push(at)
    } else if here.any(word => @is_unreflected(mirror, word)) {
      doubtful.push(at)
    } else if here.any(word => @looks_applied(mirror, word, last_applied)) {
      last_applied = at
      runs.push([])
    }
  }

  (runs.filter(run => not run.is_empty()), doubtful)
}

fn World.run_lines(self, run: [Int]) -> List<Text> {
  (first, last) = (run[0], run[run.size - 1])
  events = (last - first + 1).with_noun("event", "events")
  ["{@range(first, last)} ({events}, {run.size} plainly missed)"] + run.map(at => "  {@event(at)}")
}

pub fn lines_of(lines: [Text]) -> Text { lines.map(line => "{line}\n").join("") }

pub fn World.report(self, mirror: State) -> Text {
  position = @best_position(mirror)
  var text = lines_of([
    @verdict_line(mirror, position),
    @position_line(mirror, position),
    @lag_line(mirror, position),
  ])
  if not @rules.is_empty() { text.add("{@carries_line()}\n") }

  missed = @plainly_missed(mirror)
  in_lag = missed.filter(at => at > position)
  (runs, doubtful) = @skips(mirror, position, missed)
  stale = @files_with(mirror, position, "stale")
  ahead = @files_with(mirror, position, "ahead")
  foreign = @files_with(mirror, position, "foreign")
  outside = @files_with(mirror, position, "outside")
  outside_ascii = @repairs(mirror).filter(line => spelled_out(line) != line)
  var sections: List<(Text, List<Text>)> = [
    ("Rules that match nothing", @unmatched_lines()),
    ("Skipped runs of events", runs.flat_map(run => @run_lines(run))),
    ("Events that may have been skipped", doubtful.map(at => @event(at))),
    ("Files that those left wrong", stale.map(file => @fault_line(mirror, file))),
    ("Events in the lag that were plainly missed", in_lag.map(at => @event(at))),
    ("Entries ahead of the position", ahead.map(file => @fault_line(mirror, file))),
    ("Foreign entries", foreign.map(file => @foreign_line(mirror, file))),
    ("Entries outside the rules", outside.map(file => @outside_line(mirror, file))),
  ]
  var repairs_title = "Repairs"
  if @up_to is some(serial) {
    sections.push(("Removed, replaced or withdrawn since {serial}", @since_lines(mirror)))
    repairs_title = "Repairs up to {serial}"
  }

  sections.push(
    ("Repairs with characters outside ASCII", outside_ascii.map(line => spelled_out(line)))
  )
  sections.push((repairs_title, @repairs(mirror)))
  for (title, lines) in sections {
    if not lines.is_empty() {
      text.add("\n{title}:\n" + lines_of(lines.map(line => "  {line}")))
    }
  }

  text
}

// Inputs for the whole command, and the report that they should get.
pub data Case { journal: Text, listing: Text, rules: Text, report: Text }

pub fn case_of(history: History, stop: u8, damage: [Step], rules: RuleList? = none) -> Case {
  world = world_of(history, rules)
  mirror = world.damaged(stop, damage)
  Case {
    journal: world.journal(),
    listing: as_listing(mirror),
    rules: world.rules_text(),
    report: world.report(mirror),
  }
}
