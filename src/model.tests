// Compares the program with a slow model that keeps a whole copy of the registry at each position.
// The model works on the text that goes in and comes out, and shares no code with the program.
import ./diagnosis
import ./registry
import ./report
import ./samples { events_of, listing_of }
import ./skips

// There are few of each, so that events often meet.
type Package = p | q
type Version = v1 | v2 | v3
type Checksum = a | b | c

type Step =
  | publish(Package, Version, Checksum)
  | withdraw(Package, Version)
  | restore(Package, Version)
  | remove(Package, Version)
  | remove_package(Package)

// Maps "PACKAGE FILE" to "CHECKSUM" or "CHECKSUM withdrawn".
type State = Map<Text, Text>

fn Step.line(self) -> Text {
  match self {
    :publish(package, version, checksum) => "publish {package.name} {version.name} {checksum.name}"
    :withdraw(package, version) => "withdraw {package.name} {version.name}"
    :restore(package, version) => "restore {package.name} {version.name}"
    :remove(package, version) => "remove {package.name} {version.name}"
    :remove_package(package) => "remove-package {package.name}"
  }
}

// Applies a journal's action or a repair. Returns false if it marks a file that isn't there.
fn apply(edit state: State, line: Str) -> Bool {
  parts = line.words().list()
  if parts[0] == "remove-package" {
    state.retain((file, _) => not file.starts_with("{parts[1]} "))
    return true
  }

  file = "{parts[1]} {parts[2]}"
  match parts[0] {
    "publish" | "fetch" => state[file] = parts[3..].join(" ")
    "remove" | "delete" => _ = state.swap_remove(file)
    "withdraw" => state[file] = "{(state.get(file) else return false).cut(' ').0} withdrawn"
    "restore" => state[file] = "{(state.get(file) else return false).cut(' ').0}"
    else => panic("unknown line: {line}")
  }

  true
}

// An event's serial is its position.
type World { actions: List<Text>, states: List<State> }

// Leaves out the steps that a journal may not have. src/registry.tests shows that they're refused.
fn World.new(steps: [Step]) -> World {
  var world = World { actions: [], states: [Map()] }, state: State = Map()
  for step in steps {
    if not apply(edit state, step.line()) { continue }
    world.actions.push(step.line())
    world.states.push(state)
  }

  world
}

fn World.registry(self) -> registry.Registry {
  var text = ""
  for index, action in @actions { text.add("{index + 1} {action}\n") }
  registry.replay(events_of(text))
}

fn as_listing(state: State) -> Text { state.map((file, entry) => "{file} {entry}\n").join("") }

fn World.output(self, view: report.View, state: State) -> Text {
  history = @registry()
  mirror = listing_of(as_listing(state))
  report.render(view, history, mirror, diagnosis.diagnose(history, mirror))
}

// A mirror that stopped somewhere, and was then changed in any way.
fn World.damaged(self, stop: u8, damage: [Step]) -> State {
  var state = @states[Int(stop) % @states.size]
  for step in damage { _ = apply(edit state, step.line()) }
  state
}

fn World.best_position(self, mirror: State) -> Int {
  List
      .filled_by(@states.size, at => at)
      .max_by(
        at => (
          mirror.count((file, entry) => @states[at].get(file) == entry),
          -@states[at].count((file, _) => not mirror.has(file)),
          at,
        )
      )
    else panic("there's always position 0")
}

test "a faithful copy of any state is behind or current, and nothing is flagged" (
  steps: List<Step>,
) {
  world = World(steps)
  for state in world.states {
    text = world.output(:report, state)
    expect text.starts_with(if state == world.states.last() { "CURRENT" } else { "BEHIND" })
    expect text.lines().all(line => not line.ends_with(":") or line == "Repairs:")
  }
}

test "the position and the faults are the model's" (
  steps: List<Step>,
  stop: u8,
  damage: List<Step>,
) {
  world = World(steps)
  mirror = world.damaged(stop, damage)
  position = world.best_position(mirror)

  var expected = List<Text>()
  for package in Package.all {
    for version in Version.all {
      file = "{package.name} {version.name}"
      if world.states[position].get(file) == mirror.get(file) { continue }
      expected.push(match world.states.find_where(state => state.get(file) == mirror.get(file)) {
        none => "{file} foreign"
        some(at) => if at < position { "{file} stale" } else { "{file} ahead" }
      })
    }
  }

  found = diagnosis.diagnose(world.registry(), listing_of(as_listing(mirror)))
  expect found.fit.position == position
  expect found.faults.map(fault => "{fault.id} {fault.cause.name}") == expected

  // Each fault reaches the report.
  text = world.output(:report, mirror)
  expect text.starts_with("BROKEN") == (expected.size > 0)
  expect text.contains("\nPosition: {position},")
  for fault in found.faults { expect text.contains("\n  {fault.id} ") }
}

test "a checksum that the journal never had is flagged" (
  steps: List<Step>,
  stop: u8,
  package: Package,
  version: Version,
) {
  world = World(steps)
  var mirror = world.damaged(stop, [])
  file = "{package.name} {version.name}"
  mirror[file] = "f"
  expect world.output(:report, mirror)
    .contains("Foreign entries:\n  {file} f: the journal never had this checksum\n")
}

test "the printed repairs lead to the current listing, and never through a removed file" (
  steps: List<Step>,
  stop: u8,
  damage: List<Step>,
) {
  world = World(steps)
  current = world.states[world.actions.size]
  before = world.damaged(stop, damage)
  var mirror = copy before
  for line in world.output(:repairs, before).lines() {
    expect apply(edit mirror, line)
    expect mirror.all((file, entry) => before.get(file) == entry or current.get(file) == entry)
  }

  expect mirror == current
}

test "only events that were skipped are blamed" (steps: List<Step>, from: u8, length: u8) {
  world = World(steps)
  first = 1 + Int(from) % world.states.size
  last = first + Int(length) % world.states.size
  var mirror: State = Map()
  for index, action in world.actions {
    if not first <= index + 1 <= last { _ = apply(edit mirror, action) }
  }

  runs = skips.runs(world.registry(), listing_of(as_listing(mirror)), world.actions.size)
  expect runs.all(run => run.all(position => first <= position <= last))
  expect runs.size <= 1

  // There's a run just when some file was left stale.
  current = world.states[world.actions.size]
  expect (runs.size == 1) == (mirror.keys() + current.keys()).any(
    file => mirror.get(file) != current.get(file)
      and world.states.any(state => state.get(file) == mirror.get(file))
  )
}
