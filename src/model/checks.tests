// Compares the program with the slow model, and checks its rules, on drawn inputs. A call that
// starts with `program.` runs the real code, and a World's methods are the model.
import ../sections { lines_under, section_of }
import ./drawn { History, Package, RuleList, ShortHistory, Step, Version, all_files }
import ./program
import ./slow { Aspect, State, World, apply, lines_of, why_outside, world_of }

fn check_views(world: World, mirror: State) {
  expect program.output(world, :report, mirror) == world.report(mirror)
  expect program.output(world, :repairs, mirror) == lines_of(world.repairs(mirror))
  expect program.output(world, :spans, mirror) == lines_of(world.spans(mirror))
}

// The positions of the events in each run that a report prints.
fn printed_runs(world: World, text: Str) -> List<List<Int>> {
  var runs = List<List<Int>>()
  for line in lines_under(text, "Skipped runs") {
    if not line.starts_with("  ") {
      runs.push([])
      continue
    }

    at = world.positions()[1..].first_where(at => line.trim() == world.event(at))
    runs[runs.size - 1].push(at else panic("the journal has no such event: {line}"))
  }

  runs
}

// Checks the report against the model, and against what the mirror really did.
fn check_follower(world: World, applied: [Int]) {
  mirror = world.following(applied)
  text = program.output(world, :report, mirror)
  expect text == world.report(mirror)
  expect printed_runs(world, text).all(run => run.all(at => not applied.has(at)))
  expect printed_runs(world, text).all(run => run.all(at => applied.any(later => later > at)))

  // A stale file always has an event to account for it.
  expect text.contains("\nFiles that those left wrong:")
    == (text.contains("\nSkipped runs") or text.contains("\nEvents that may have been skipped"))
}

// Tries every choice of the events that ask something of the mirror.
fn check_every_follower(world: World) {
  for choice in 0..1 << world.head() {
    applied = world.positions()[1..].filter(at => ((choice >> (at - 1)) & 1) == 1)
    if applied.all(at => world.actions[at - 1] != "") { check_follower(world, applied) }
  }
}

// The lines of a report that name an event or a skipped run, without a run's counts.
fn skip_lines(text: Str) -> List<Text> {
  text.lines()
    .filter(line => line.trim().get(0)?.is_digit() == true)
    .map(line => copy line.cut('(').0)
}

// The views

test "each view is the model's, with and without rules and a serial" (
  history: History,
  rules: RuleList,
  stop: u8,
  damage: List<Step>,
  choice: u8,
) {
  heedless = World(history).damaged(stop, damage)  // This mirror pays no heed to any rules.
  for plain in [World(history), World.carrying(history, rules)] {
    var worlds: List<World> = [plain], mirrors: List<State> = [heedless]
    mirrors.push_unique(plain.damaged(stop, damage))
    serials = plain.up_to_choices()
    if not serials.is_empty() {
      worlds.push(World { ..plain, up_to: serials[Int(choice) % serials.size] })
    }

    for world in worlds {
      for mirror in mirrors { check_views(world, mirror) }
    }
  }
}

test "a faithful copy of any state is behind or current, and nothing is flagged" (
  history: History,
) {
  world = World(history)
  for state in world.states {
    text = program.output(world, :report, state)
    expect text.starts_with(if state == world.states.last() { "CURRENT" } else { "BEHIND" })
    titles = text.lines().filter(line => line.ends_with(":"))
    expect titles.all(title => title is "Repairs:" | "Repairs with characters outside ASCII:")
  }
}

test "a checksum that the journal never had is flagged" (
  history: History,
  stop: u8,
  package: Package,
  version: Version,
) {
  world = World(history)
  var mirror = world.damaged(stop, [])
  file = "{package.word} {version.word}"
  mirror[file] = "f"
  expect program.output(world, :report, mirror)
    .contains("Foreign entries:\n  {file} f: the journal never had this checksum\n")
}

test "a serial changes just its section and the repairs, and the last one only their heading" (
  history: History,
  rules: RuleList?,
  stop: u8,
  damage: List<Step>,
) {
  plain = world_of(history, rules)
  mirror = plain.damaged(stop, damage)
  usual = program.output(plain, :report, mirror)
  for serial in plain.up_to_choices() {
    text = program.output(World { ..plain, up_to: serial }, :report, mirror)
    expect text.cut_text("\nRemoved, replaced").0.cut_text("\nRepairs").0
      == usual.cut_text("\nRepairs").0
    if serial == plain.serials.last() {
      expect text == usual.replace("\nRepairs:", "\nRepairs up to {serial}:")
    }
  }
}

// Skipped events

test "only events that were skipped are blamed" (history: History, from: u8, length: u8) {
  world = World(history)
  first = 1 + Int(from) % world.states.size
  last = first + Int(length) % world.states.size
  var mirror: State = Map()
  for index, action in world.actions {
    if not first <= index + 1 <= last { _ = apply(edit mirror, action) }
  }

  runs = program.runs_at_end(world, mirror)
  expect runs.all(run => run.all(position => first <= position <= last))
  expect runs.size <= 1

  // There's a run just when some file was left stale.
  current = world.states[world.head()]
  expect (runs.size == 1) == (mirror.keys() + current.keys()).any(
    file => mirror.get(file) != current.get(file)
      and world.states.any(state => state.get(file) == mirror.get(file))
  )
}

// The positions that are skipped fall into any number of gaps, and all after the stop are lag.
test "neither an applied event nor lag is called plainly missed" (
  history: History,
  skipped: List<u8>,
) {
  world = World(history)
  for stop in world.positions() {
    check_follower(
      world,
      world.positions()[1..stop + 1]
        .filter(at => not skipped.any(number => Int(number) % world.states.size == at)),
    )
  }
}

test "the report is right for every choice of events from a short journal" (history: ShortHistory) {
  set_time_limit(120s)
  check_every_follower(World(history))
}

test "with rules, the report is right for every choice of events" (
  history: ShortHistory,
  rules: RuleList,
) {
  set_time_limit(120s)
  check_every_follower(World.carrying(history, rules))
}

test "the skips are the same as if the events that concern no carried file weren't there" (
  history: History,
  rules: RuleList,
  stop: u8,
  damage: List<Step>,
) {
  world = World.carrying(history, rules)
  mirror = world.damaged(stop, damage)
  var journal = ""
  for index, action in world.actions {
    is_about_carried_file = all_files()
      .any(file => why_outside(rules, file, "") is none and Aspect.mark.is_set_by(action, file))
    if is_about_carried_file { journal.add("{world.event(index + 1)}\n") }
  }

  expect skip_lines(program.output(world, :report, mirror))
    == skip_lines(program.output_of(:report, journal, mirror, world.rules_text()))
}

// The repairs

test "the printed repairs lead to the current listing, and never through a removed file" (
  history: History,
  stop: u8,
  damage: List<Step>,
) {
  world = World(history)
  current = world.states[world.head()]
  before = world.damaged(stop, damage)
  var mirror = copy before
  for line in program.output(world, :repairs, before).lines() {
    expect apply(edit mirror, line)
    expect mirror.all((file, entry) => before.get(file) == entry or current.get(file) == entry)
  }

  expect mirror == current
}

test "the printed repairs leave only what was listed at the serial, and restore nothing removed" (
  history: History,
  rules: RuleList?,
  stop: u8,
  damage: List<Step>,
) {
  plain = world_of(history, rules)
  current = plain.registry_states[plain.head()]
  for serial in plain.up_to_choices() {
    world = World { ..plain, up_to: serial }
    before = world.damaged(stop, damage)
    var mirror = copy before
    for line in program.output(world, :repairs, before).lines() {
      expect apply(edit mirror, line)
      expect mirror.all((file, entry) => before.get(file) == entry or current.has(file))
    }

    expect mirror.all((file, entry) => world.aim().get(file) == entry)
  }
}

// This knows nothing of the reasons, or of what counts as removed.
test "the report names each file that its repairs leave out, or leave against the registry's word" (
  history: History,
  rules: RuleList?,
  stop: u8,
  damage: List<Step>,
) {
  plain = world_of(history, rules)
  current = plain.registry_states[plain.head()]
  before = plain.damaged(stop, damage)
  for serial in plain.up_to_choices() {
    world = World { ..plain, up_to: serial }
    var mirror = copy before
    for line in program.output(world, :repairs, before).lines() { expect apply(edit mirror, line) }

    named = section_of(program.output(world, :report, before), "Removed")
    for file, entry in mirror {
      is_vouched_for = current.get(file) == entry or current.get(file) == entry.cut(' ').0
      expect is_vouched_for != named.contains("\n  {file} {entry}: ")
    }

    for file, entry in world.aim() {
      expect mirror.has(file) != named.contains("\n  {file} {entry}: removed, so the repairs leave")
    }
  }
}
