// What it means that something stays removed. The repairs never bring that back, and the report
// warns of it.
//
// There are two definitions, both in terms of the journal's events. `file_stays_removed` is about a
// name, and `checksum_stays_removed` about what the name once held. They only differ once the name
// is published again. The program asks `stays_removed`, which is proved to give the second.
import ./journal { Event, entry_at }
import ./listing { FileId }
import ./registry { Registry }
import ./timeline { Timeline, entry_in }

spec fn removes(event: Event, id: FileId) -> Bool {
  event.action == :remove(id) or event.action == :remove_package(id.package)
}

spec fn publishes(event: Event, id: FileId) -> Bool {
  event.action is :publish(file, _) and file == id
}

// The file or its package was removed, and the file hasn't been published since.
pub spec fn file_stays_removed(events: [Event], id: FileId) -> Bool {
  any index in 0..events.size {
    removes(events[index], id)
      and every later in index + 1..events.size { not publishes(events[later], id) }
  }
}

// The file or its package was removed, and the file hasn't been published with this checksum since.
// So a name that's used again doesn't bring back what it held before. A checksum that a later
// publication only replaced wasn't removed.
pub spec fn checksum_stays_removed(events: [Event], id: FileId, checksum: Text) -> Bool {
  any index in 0..events.size {
    removes(events[index], id)
      and every later in index + 1..events.size { events[later].action != :publish(id, checksum) }
  }
}

// The file's timeline answers this, so there's no search of the journal. It's also true of a
// checksum that the file never had.
pub fn stays_removed(registry: Registry, id: FileId, checksum: Text) -> Bool {
  spec events = registry.events

  claim result != has_no_gap(events, id, checksum, events.size)
  claim every position in 0..=events.size {
    if entry_at(events, position, id)?.checksum == checksum {
      result == checksum_stays_removed(events, id, checksum)
    }
  } by {
    if entry_at(events, position, id)?.checksum == checksum {
      gap_is_a_removal(events, id, checksum, position, events.size)
    }
  }

  timeline = registry.timelines.get(id) else return true
  not shows_no_gap(timeline, checksum)
}

// The file had this checksum at some position, and was listed all the way from there to `until`.
spec fn has_no_gap(events: [Event], id: FileId, checksum: Text, until: Int) -> Bool {
  any since in 0..=until {
    entry_at(events, since, id)?.checksum == checksum
      and every at in since..=until { entry_at(events, at, id) is not none }
  }
}

// The same, as far as the timeline's end.
fn shows_no_gap(timeline: Timeline, checksum: Str) -> Bool {
  spec changes = timeline.changes

  claim result == any since in 0..=timeline.end() {
    entry_in(changes, since)?.checksum == checksum
      and every at in since..=timeline.end() { entry_in(changes, at) is not none }
  }

  prove every change in changes { entry_in(changes, change.position) == change.entry }

  for index, change in reverse timeline.changes {
    invariant every at: Int {
      if index < changes.size and at >= changes[index].position {
        entry_in(changes, at) is some(later) and later.checksum != checksum
      }
    }

    prove every at: Int {
      if at >= change.position and (index + 1 == changes.size or at < changes[index + 1].position) {
        entry_in(changes, at) == change.entry
      }
    }

    entry = change.entry else return false
    if entry.checksum == checksum { return true }
  }

  false
}

// Only a removal makes a gap. So if the file ever had this checksum and there's a gap since it last
// did, the checksum stays removed.
proof fn gap_is_a_removal(events: [Event], id: FileId, checksum: Text, position: Int, until: Int) {
  require 0 <= position <= until <= events.size
  require entry_at(events, position, id)?.checksum == checksum

  claim has_no_gap(events, id, checksum, until)
    or checksum_stays_removed(events[..until], id, checksum)

  // Unless the last event settles it, it's as it was before that event.
  if entry_at(events, until, id)?.checksum != checksum and not removes(events[until - 1], id) {
    gap_is_a_removal(events, id, checksum, position, until - 1)
  }
}

// The current listing often settles whether a checksum that was once listed stays removed. It does
// if the file isn't there, and it doesn't if the file is there with that checksum.
pub proof fn current_entry_decides(events: [Event], id: FileId, checksum: Text, position: Int) {
  spec current = entry_at(events, events.size, id)

  require entry_at(events, position, id)?.checksum == checksum

  claim if current is none { checksum_stays_removed(events, id, checksum) }
  claim if current?.checksum == checksum { not checksum_stays_removed(events, id, checksum) }

  gap_is_a_removal(events, id, checksum, position, events.size)
}

// No proof calls this. It checks the definition of `file_stays_removed` against `entry_at`, since a
// slip in that definition would change what the claims on the repairs say.
pub proof fn removed_file_is_absent(events: [Event], id: FileId) {
  claim if file_stays_removed(events, id) { entry_at(events, events.size, id) is none }
}
