// Decides whether a listing leaves no doubt that the mirror missed an event.
import ./journal { Action, Event, entry_at }
import ./listing { Entry, FileId, Listing }
import ./registry { Registry }
import ./spans { Span }

pub fn sets_contents(event: Event) -> Bool {
  match event.action {
    :publish(_, _) | :remove(_) | :remove_package(_) => true
    :withdraw(_) | :restore(_) | :nothing => false
  }
}

fn touches(event: Event, id: FileId) -> Bool {
  event.action.names(id) or event.action is :remove_package(package) and package == id.package
}

// What a mirror lists for a file, if of the events up to `position` it applied those that lead to
// the positions in `applied`. It passes over a withdrawal or a restoration of a file that it lacks.
spec fn entry_after(events: [Event], applied: [Int], position: Int, id: FileId) -> Entry? {
  if position <= 0 or position > events.size { return none }
  before = entry_after(events, applied, position - 1, id)
  if not applied.has(position) { return before }
  match events[position - 1].action {
    :publish(file, checksum) if file == id => Entry { checksum }
    :withdraw(file) if file == id => Entry { ..try before, is_withdrawn: true }
    :restore(file) if file == id => Entry { ..try before, is_withdrawn: false }
    :remove(file) if file == id => none
    :remove_package(package) if package == id.package => none
    else => before
  }
}

// No mirror may be able to list a foreign entry, so one would seem to show anything.
spec fn was_ever_correct(events: [Event], id: FileId, held: Entry?) -> Bool {
  any at in 0..=events.size { entry_at(events, at, id) == held }
}

// The event that leads to `position` is about this file, and no mirror that applied it would list
// `held`, whichever other events it applied or skipped.
spec fn rules_out(events: [Event], position: Int, id: FileId, held: Entry?) -> Bool {
  was_ever_correct(events, id, held)
    and 1 <= position <= events.size
    and touches(events[position - 1], id)
    and every applied: List<Int> {
      if applied.has(position) { entry_after(events, applied, events.size, id) != held }
    }
}

// No mirror could list `held` for this file without applying an event from after `position`.
spec fn needs_later_event(events: [Event], position: Int, id: FileId, held: Entry?) -> Bool {
  was_ever_correct(events, id, held)
    and every applied: List<Int> { entry_after(events, applied, position, id) != held }
}

// The mirror's listing shows that it didn't apply the event that leads to this position.
pub spec fn is_shown_missed(events: [Event], mirror: Listing, position: Int) -> Bool {
  any id: FileId { rules_out(events, position, id, mirror.get(id)) }
}

// The mirror's listing shows that it applied some event from after this position.
pub spec fn is_shown_passed(events: [Event], mirror: Listing, position: Int) -> Bool {
  any id: FileId { needs_later_event(events, position, id, mirror.get(id)) }
}

// The last position at which this was correct, or none if it's foreign.
fn last_correct(registry: Registry, id: FileId, held: Entry?) -> Size? {
  spec events = registry.events
  claim if result is some(last) {
    was_ever_correct(events, id, held)
      and every at in last + 1..=events.size { entry_at(events, at, id) != held }
  }

  last = try registry.spans_of(id, held).map(span => span.last).max()

  prove entry_at(events, last, id) == held
  last
}

// A mirror gets a checksum only from its publication, and a mark only from a withdrawal after that.
proof fn entry_has_a_source(events: [Event], applied: [Int], until: Int, id: FileId) {
  require 0 <= until <= events.size
  claim if entry_after(events, applied, until, id) is some(entry) {
    any index in 0..until {
      events[index].action == :publish(id, entry.checksum)
        and if entry.is_withdrawn {
          any later in index + 1..until { events[later].action == :withdraw(id) }
        }
    }
  }

  if until > 0 { entry_has_a_source(events, applied, until - 1, id) }
}

// From the first to the last of the events that could have given a mirror an entry's checksum, and
// then its mark if it's withdrawn.
data Sources { publications: Span, withdrawals: Span? = none }

fn span_around(sources: [Size]) -> Span {
  (some(first), some(last)) =
    (sources.min(), sources.max()) else panic("an entry that the registry listed has a source")
  Span { first, last }
}

// This is none for a foreign entry.
fn sources_of(registry: Registry, id: FileId, entry: Entry) -> Sources? {
  if last_correct(registry, id, entry) is none { return none }
  publications = registry.positions_of(id, :publish(id, entry.checksum))
  published = span_around(publications)
  if not entry.is_withdrawn { return Sources { publications: published } }

  // A publication clears the mark, so the withdrawal has to follow it.
  withdrawals =
    span_around(registry.positions_of(id, :withdraw(id)).filter(at => at > published.first))
  Sources {
    publications: span_around(publications.filter(at => at < withdrawals.last)),
    withdrawals,
  }
}

// The first position at which a mirror could have this entry, or none if it's foreign.
fn first_chance(registry: Registry, id: FileId, held: Entry) -> Size? {
  spec events = registry.events
  claim if result is some(first) {
    every at in 0..first { needs_later_event(events, at, id, held) }
  }

  sources = try sources_of(registry, id, held)
  first = (sources.withdrawals else sources.publications).first

  prove every at: Int, applied: List<Int> {
    if 0 <= at < first { entry_after(events, applied, at, id) != held }
  } by {
    entry_has_a_source(events, applied, at, id)
  }

  first
}

// The mirror has got at least this far. The position that fits it best can be earlier or later.
// A file that it lacks shows nothing, since it may have skipped the publication.
fn progress(registry: Registry, mirror: Listing) -> Size {
  claim every at in 0..result { is_shown_passed(registry.events, mirror, at) }

  // Starting from the newest files means that few of the others need a look.
  var reached: Size = 0
  for index in reverse 0..registry.timelines.size {
    if registry.timelines.value_at(index).end() <= reached { continue }
    id = registry.timelines.key_at(index)
    held = mirror.get(id) else continue
    if first_chance(registry, id, held) is some(first) { reached = max(reached, first) }
  }

  reached
}

// The action that gives a file this entry's mark.
fn marking(id: FileId, entry: Entry) -> Action {
  if entry.is_withdrawn { :withdraw(id) } else { :restore(id) }
}

// A mirror can't have applied an event after these positions that sets a file's contents, or its
// mark, since nothing later could have brought back what the mirror has.
data AppliedBounds { contents: Size, mark: Size }

fn AppliedBounds.for_event(self, event: Event) -> Size {
  if sets_contents(event) { @contents } else { @mark }
}

proof fn stays_present(events: [Event], applied: [Int], position: Int, until: Int, id: FileId) {
  require 1 <= position <= until <= events.size, applied.has(position)
  require touches(events[position - 1], id), sets_contents(events[position - 1])
  require every at in position..=events.size { entry_at(events, at, id) is not none }
  claim entry_after(events, applied, until, id) is not none

  if until > position { stays_present(events, applied, position, until - 1, id) }
}

// No event after `marked` gives the entry's mark, and none after `published` starts a way to it.
spec fn are_last_sources(
  events: [Event],
  id: FileId,
  entry: Entry,
  published: Int,
  marked: Int,
) -> Bool {
  every index, event in events {
    (index < marked or event.action != marking(id, entry))
      and if event.action == :publish(id, entry.checksum) {
        index < published or entry.is_withdrawn and index + 1 >= marked
      }
  }
}

proof fn stays_other(
  events: [Event],
  applied: [Int],
  position: Int,
  until: Int,
  id: FileId,
  entry: Entry,
  published: Int,
  marked: Int,
) {
  require 1 <= position <= until <= events.size, applied.has(position)
  require touches(events[position - 1], id), are_last_sources(events, id, entry, published, marked)
  require position > published, position > marked or sets_contents(events[position - 1])
  claim entry_after(events, applied, until, id) != entry
  claim until >= marked or entry_after(events, applied, until, id)?.checksum != entry.checksum

  if until > position {
    stays_other(events, applied, position, until - 1, id, entry, published, marked)
  }
}

// This looks as far as the journal's end, because the position that fits a broken mirror best can
// be before events that it applied. It's none for a foreign entry.
fn applied_bounds(registry: Registry, id: FileId, held: Entry?) -> AppliedBounds? {
  spec events = registry.events
  claim if result is some(bounds) {
    every at in 1..=events.size {
      if touches(events[at - 1], id) and at > bounds.for_event(events[at - 1]) {
        rules_out(events, at, id, held)
      }
    }
  }

  entry = held else {
    last = last_correct(registry, id, none) else panic("lacking a file is correct at position 0")

    prove every at: Int, applied: List<Int> {
      if last < at <= events.size
          and applied.has(at)
          and touches(events[at - 1], id)
          and sets_contents(events[at - 1]) {
        entry_after(events, applied, events.size, id) is not none
      }
    } by {
      stays_present(events, applied, at, events.size, id)
    }

    return AppliedBounds { contents: last, mark: registry.head() }
  }

  published = (try sources_of(registry, id, entry)).publications.last
  marked = registry.positions_of(id, marking(id, entry)).max() else 0

  prove are_last_sources(events, id, entry, published, marked)
  prove every at: Int, applied: List<Int> {
    if published < at <= events.size
        and applied.has(at)
        and touches(events[at - 1], id)
        and (at > marked or sets_contents(events[at - 1])) {
      entry_after(events, applied, events.size, id) != entry
    }
  } by {
    stays_other(events, applied, at, events.size, id, entry, published, marked)
  }

  AppliedBounds { contents: published, mark: max(published, marked) }
}

// The positions of the events that the listing shows weren't applied, which includes ordinary lag.
fn unapplied(registry: Registry, mirror: Listing) -> Set<Size> {
  spec events = registry.events
  claim every at in result { is_shown_missed(events, mirror, at) }

  // A timeline leaves out a package's removal if an earlier one already took the file, so each
  // package has a bound too, which is the earliest of its files'.
  var found = Set<Size>(), package_bounds = Map<Text, Size>()
  for id, timeline in registry.timelines {
    invariant every at in found { is_shown_missed(events, mirror, at) }
    invariant every package, bound in package_bounds {
      every at in bound + 1..=events.size {
        if events[at - 1].action == :remove_package(package) { is_shown_missed(events, mirror, at) }
      }
    }

    held = mirror.get(id)
    if held == timeline.latest() { continue }
    bounds = applied_bounds(registry, id, held) else continue
    for change in timeline.changes {
      invariant every at in found { is_shown_missed(events, mirror, at) }

      event = registry.events[change.position - 1]
      if event.action.names(id) and change.position > bounds.for_event(event) {
        found.add(change.position)
      }
    }

    if bounds.contents < (package_bounds.get(id.package) else registry.head()) {
      package_bounds[id.package] = bounds.contents
    }
  }

  for index, event in registry.events {
    invariant every at in found { is_shown_missed(events, mirror, at) }

    :remove_package(package) = event.action else continue
    if package_bounds.get(package) is some(bound) and index >= bound { found.add(index + 1) }
  }

  found
}

// The positions of the events that the mirror went past without applying.
pub fn plainly_missed(registry: Registry, mirror: Listing) -> Set<Size> {
  claim every at in result {
    is_shown_missed(registry.events, mirror, at) and is_shown_passed(registry.events, mirror, at)
  }

  reached = progress(registry, mirror)
  var missed = unapplied(registry, mirror)
  missed.retain(at => at < reached)
  missed
}

// The mirror applied some event in each of these spans, or it couldn't have one of its entries.
pub fn needed_spans(registry: Registry, mirror: Listing) -> List<Span> {
  var needed = List<Span>()
  for id, entry in mirror {
    sources = sources_of(registry, id, entry) else continue
    needed.push(sources.publications)
    if sources.withdrawals is some(withdrawals) { needed.push(withdrawals) }
  }

  needed
}
