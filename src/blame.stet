// Decides whether a listing leaves no doubt that the mirror missed an event.
import ./journal { Event, entry_at }
import ./listing { Entry, FileId, Listing }
import ./registry { Registry, marks_absent_file }

pub fn sets_contents(event: Event) -> Bool {
  match event.action {
    :publish(_, _) | :remove(_) | :remove_package(_) => true
    :withdraw(_) | :restore(_) => false
  }
}

fn touches(event: Event, id: FileId) -> Bool {
  event.action.names(id) or event.action is :remove_package(package) and package == id.package
}

// What a mirror lists for a file, if of the events up to `position` it applied those that lead to
// the positions in `applied`. It passes over a withdrawal or a restoration of a file that it lacks.
spec fn entry_after(events: [Event], applied: [Int], position: Int, id: FileId) -> Entry? {
  if position <= 0 or position > events.size { return none }
  before = entry_after(events, applied, position - 1, id)
  if not applied.has(position) { return before }
  match events[position - 1].action {
    :publish(file, checksum) if file == id => Entry { checksum }
    :withdraw(file) if file == id => Entry { ..try before, is_withdrawn: true }
    :restore(file) if file == id => Entry { ..try before, is_withdrawn: false }
    :remove(file) if file == id => none
    :remove_package(package) if package == id.package => none
    else => before
  }
}

// The event that leads to `position` is about this file, and no mirror that applied it would list
// `held`, whichever other events it applied or skipped.
pub spec fn rules_out(events: [Event], position: Int, id: FileId, held: Entry?) -> Bool {
  1 <= position <= events.size and touches(events[position - 1], id) and every applied: List<Int> {
    if applied.has(position) { entry_after(events, applied, events.size, id) != held }
  }
}

// The registry has listed `held` for this file, but no mirror could without applying an event from
// after `position`.
pub spec fn needs_later_event(events: [Event], position: Int, id: FileId, held: Entry?) -> Bool {
  (any at in 0..=events.size { entry_at(events, at, id) == held })
    and every applied: List<Int> { entry_after(events, applied, position, id) != held }
}

// The mirror's listing shows that it applied some event from after this position.
pub spec fn is_shown_passed(events: [Event], mirror: Listing, position: Int) -> Bool {
  any id: FileId { needs_later_event(events, position, id, mirror.get(id)) }
}

proof fn contents_stay_other(
  events: [Event],
  applied: [Int],
  position: Int,
  until: Int,
  id: FileId,
  held: Entry?,
) {
  require 1 <= position <= until <= events.size, applied.has(position)
  require touches(events[position - 1], id), sets_contents(events[position - 1])
  require every at in position..=events.size {
    entry_at(events, at, id)?.checksum != held?.checksum
  }

  claim entry_after(events, applied, until, id)?.checksum != held?.checksum

  if until > position {
    contents_stay_other(events, applied, position, until - 1, id, held)
  }
}

proof fn mark_stays_other(
  events: [Event],
  applied: [Int],
  position: Int,
  until: Int,
  id: FileId,
  mark: Bool,
) {
  require 1 <= position <= until <= events.size, applied.has(position)
  require touches(events[position - 1], id)
  require every index in 0..events.size { not marks_absent_file(events, index) }
  require every at in position..=events.size { entry_at(events, at, id)?.is_withdrawn != mark }
  claim entry_after(events, applied, until, id)?.is_withdrawn != mark

  prove not marks_absent_file(events, until - 1)

  if until > position {
    mark_stays_other(events, applied, position, until - 1, id, mark)
  }
}

// The event that leads to `position` set the file's checksum or mark, and the registry hasn't had
// the mirror's since. That has to look as far as the journal's end, because the position that fits
// a broken mirror best can be before events that it applied.
pub fn is_plainly_missed(registry: Registry, position: Size, id: FileId, held: Entry?) -> Bool {
  spec events = registry.events
  require 1 <= position <= registry.head()
  claim if result { rules_out(events, position, id, held) }

  event = registry.events[position - 1]
  entries = registry.entries_since(id, position)
  has_other_contents = entries.all(entry => entry?.checksum != held?.checksum)
  has_other_mark =
    held is some(kept) and entries.all(entry => entry?.is_withdrawn != kept.is_withdrawn)

  prove every applied: List<Int> {
    if applied.has(position)
        and touches(event, id)
        and sets_contents(event)
        and has_other_contents {
      entry_after(events, applied, events.size, id) != held
    }
  } by {
    contents_stay_other(events, applied, position, events.size, id, held)
  }

  prove every applied: List<Int> {
    if applied.has(position) and touches(event, id) and has_other_mark {
      entry_after(events, applied, events.size, id) != held
    }
  } by {
    if held is some(kept) {
      mark_stays_other(events, applied, position, events.size, id, kept.is_withdrawn)
    }
  }

  touches(event, id) and (sets_contents(event) and has_other_contents or has_other_mark)
}

// A mirror gets a checksum only from its publication, and a mark only from a withdrawal after that.
proof fn entry_has_a_source(events: [Event], applied: [Int], until: Int, id: FileId) {
  require 0 <= until <= events.size
  claim if entry_after(events, applied, until, id) is some(entry) {
    any index in 0..until {
      events[index].action == :publish(id, entry.checksum)
        and if entry.is_withdrawn {
          any later in index + 1..until { events[later].action == :withdraw(id) }
        }
    }
  }

  if until > 0 { entry_has_a_source(events, applied, until - 1, id) }
}

// The first position at which a mirror could have this entry, or none if it's foreign.
fn first_chance(registry: Registry, id: FileId, held: Entry) -> Size? {
  spec events = registry.events
  claim if result is some(first) {
    every at in 0..first { needs_later_event(events, at, id, held) }
  }

  spans = registry.spans_of(id, held)
  if spans.is_empty() { return none }

  prove entry_at(events, spans[0].first, id) == held
  var first = registry.positions_of(id, :publish(id, held.checksum)).min()
    else panic("an entry that was listed was published")
  if held.is_withdrawn {
    first = registry.positions_of(id, :withdraw(id)).filter(at => at > first).min()
      else panic("an entry that was marked was withdrawn after it was published")
  }

  prove every at: Int, applied: List<Int> {
    if 0 <= at < first { entry_after(events, applied, at, id) != held }
  } by {
    entry_has_a_source(events, applied, at, id)
  }

  first
}

// The mirror has got at least this far. The position that fits it best can be earlier or later.
// A file that it lacks shows nothing, since it may have skipped the publication.
pub fn progress(registry: Registry, mirror: Listing) -> Size {
  claim every at in 0..result { is_shown_passed(registry.events, mirror, at) }

  // Starting from the newest files means that few of the others need a look.
  var reached: Size = 0
  for index in reverse 0..registry.timelines.size {
    if registry.timelines.value_at(index).end() <= reached { continue }
    id = registry.timelines.key_at(index)
    held = mirror.get(id) else continue
    if first_chance(registry, id, held) is some(first) { reached = max(reached, first) }
  }

  reached
}
