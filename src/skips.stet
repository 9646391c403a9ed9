// Groups the events that a mirror missed into runs.
//
// A run ends where skipping any more would have cost the mirror an entry that it has, or at an
// event that looks applied. Only the events that had the last word on a file can look so: its last
// publication or removal, and the last withdrawal or restoration after that.
import ./blame { is_shown_missed, is_shown_passed, sets_contents }
import ./journal { Event }
import ./listing { Entry, Listing }
import ./registry { Registry }
import ./timeline { Change }

// The positions of the events that were plainly missed, with none between that was plainly applied.
pub type Run = List<Size> where it.size > 0

// A doubtful event isn't reflected in the listing, but the mirror may not have reached it, or may
// have applied it and then undone it by an event from after its position.
pub data Skips {
  runs: List<Run>,
  doubtful: List<Size>,
  in_lag: List<Size> = [],  // plainly missed too, but after the position
}

// What the listing says about one event.
type Clue =
  | no_trace
  | differs  // The mirror doesn't have what the event left.
  // The mirror has what the event left, and the registry had something else from this position
  // until the event. Skipping all the way from before that would look the same as applying it.
  | matches(differed_since: Size)

// An event that removes a package leaves a clue in each of its files. This keeps the strongest.
fn note(edit clues: [Clue], change: Change, clue: Clue) {
  clues[change.position] = match (clues[change.position], clue) {
    (:differs, _) => :differs
    (:matches(a), :matches(b)) => :matches(min(a, b))
    else => clue
  }
}

// The position since which the file had failed the test, just before the change at `index`.
fn differed_since(changes: [Change], index: Size, is_same: fn(Entry?) -> Bool) -> Size {
  if changes[..index].find_last_where(change => is_same(change.entry)) is some(last) {
    return changes[last + 1].position
  }

  if is_same(none) { changes[0].position } else { 0 }
}

fn note_file(edit clues: [Clue], registry: Registry, changes: [Change], held: Entry?) {
  contents = changes.find_last_where(change => sets_contents(registry.events[change.position - 1]))
    else panic("a timeline starts with a publication or a removal")
  if changes[contents].entry?.checksum != held?.checksum {
    return note(edit clues, changes[contents], :differs)
  }

  since = differed_since(changes, contents, entry => entry?.checksum == held?.checksum)
  note(edit clues, changes[contents], :matches(since))

  last = changes.size - 1
  if changes[last].entry != held { return note(edit clues, changes[last], :differs) }

  note(edit clues, changes[last], :matches(differed_since(changes, last, entry => entry == held)))
}

// The position of each package's last removal.
fn package_removals(events: [Event]) -> Map<Text, Size> {
  var removals = Map<Text, Size>()
  for index, event in events {
    if event.action is :remove_package(package) { removals[package] = index + 1 }
  }

  removals
}

fn clues_up_to(registry: Registry, mirror: Listing, position: Size) -> List<Clue> {
  var clues = List.filled(position + 1, Clue.no_trace)
  removals = package_removals(registry.events[..position])
  for id, timeline in registry.timelines {
    // A file that's foreign or ahead didn't come from these events, so it says nothing about them.
    held = mirror.get(id)
    if not timeline.spans_of(held, registry.head()).any(span => span.first <= position) { continue }

    var changes = timeline.changes.filter(change => change.position <= position)

    // A timeline leaves out a package's removal if an earlier one already took the file. But a
    // mirror that skipped the earlier one would lose the file to the later.
    last = changes.last() else continue
    if removals.get(id.package) is some(removal) and removal > last.position {
      changes.push(Change { position: removal, entry: none })
    }

    note_file(edit clues, registry, changes, held)
  }

  clues
}

// What a mirror that's placed at `position` skipped, in order.
pub fn find(registry: Registry, mirror: Listing, position: Size) -> Skips {
  require position <= registry.head()

  // An event that the mirror could have applied is never called plainly missed.
  claim every run in result.runs {
    every at in run {
      at <= position and is_shown_missed(registry.events, mirror, at)
    }
  }

  // Nor is one that it may not have reached yet.
  claim every run in result.runs {
    every at in run { is_shown_passed(registry.events, mirror, at) }
  }

  claim every at in result.in_lag {
    at > position
      and is_shown_missed(registry.events, mirror, at)
      and is_shown_passed(registry.events, mirror, at)
  }

  missed = blame.plainly_missed(registry, mirror)

  // A run that began before `needed_since[at]` can't take in `at`, as the mirror applied something
  // between those. It takes two missed events to split a run, so with fewer it saves time not to
  // look at every entry of the mirror.
  var needed_since = List<Size>.filled(registry.head() + 1, 0)
  if missed.size > 1 {
    for span in blame.needed_spans(registry, mirror) { needed_since[span.last] = span.first }
  }

  var runs = List<Run>(), open = List<Size>(), doubtful = List<Size>(), last_applied = 0
  for at, clue in clues_up_to(registry, mirror, position) {
    invariant every done in open { done <= position and missed.has(done) }

    if open.first() is some(start) and start < needed_since[at] { runs.push(open.take()) }
    match clue {
      _ if missed.has(at) => open.push(at)
      :differs => doubtful.push(at)
      :matches(since) if since <= last_applied => {
        last_applied = at
        if not open.is_empty() { runs.push(open.take()) }
      }
      :matches(_) | :no_trace => {}
    }
  }

  if not open.is_empty() { runs.push(open) }
  Skips { runs, doubtful, in_lag: missed.keys().filter(at => at > position).sorted() }
}
