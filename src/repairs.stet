// The steps that bring a mirror to the registry's current listing. They go straight there and don't
// replay events, so a file that was published and then removed is never fetched on the way.
import ./journal { Event, entry_at, stays_removed }
import ./listing { Entry, FileId, Listing }
import ./registry { Registry }

pub type Step = delete | fetch(Entry) | withdraw | restore
pub data Repair { id: FileId, step: Step }

pub Repair is Shown {
  fn text(self) -> Text {
    match @step {
      :delete => "delete {@id}"
      :fetch(entry) => "fetch {@id} {entry}"
      :withdraw => "withdraw {@id}"
      :restore => "restore {@id}"
    }
  }
}

// What a mirror lists for a file once it has applied the repairs in order.
pub spec fn repaired(mirror: Listing, repairs: [Repair], id: FileId) -> Entry? {
  last = repairs.last() else return mirror.get(id)
  before = repaired(mirror, repairs[..repairs.size - 1], id)
  if last.id != id { return before }
  match last.step {
    :delete => none
    :fetch(entry) => entry
    :withdraw => Entry { ..try before, is_withdrawn: true }
    :restore => Entry { ..try before, is_withdrawn: false }
  }
}

fn step_between(held: Entry?, current: Entry?) -> Step {
  wanted = current else return :delete
  if held is some(entry) and entry.checksum == wanted.checksum {
    if wanted.is_withdrawn { :withdraw } else { :restore }
  } else {
    :fetch(wanted)
  }
}

spec fn differs(registry: Registry, mirror: Listing, id: FileId) -> Bool {
  mirror.get(id) != entry_at(registry.events, registry.events.size, id)
}

// Deletions come first, since a file that shouldn't be served does the most harm.
fn files_that_differ(registry: Registry, mirror: Listing) -> List<FileId> {
  claim every id: FileId { result.has(id) == differs(registry, mirror, id) }
  claim result.all_distinct(id => id)

  var ids = List<FileId>()
  for id, entry in mirror {
    invariant every other: FileId {
      ids.has(other)
        == (mirror.has(other) and not _rest.has(other) and differs(registry, mirror, other))
    }

    if registry.current_entry(id) != entry { ids.push(id) }
  }

  for id, timeline in registry.timelines {
    invariant every other: FileId {
      ids.has(other)
        == ((mirror.has(other) or not _rest.has(other)) and differs(registry, mirror, other))
    }

    if timeline.latest() is not none and not mirror.has(id) { ids.push(id) }
  }

  ids.sorted_by(id => (registry.current_entry(id) is not none, id))
}

pub fn plan(registry: Registry, mirror: Listing) -> List<Repair> {
  spec events = registry.events

  // Applying the list gives exactly the registry's current listing.
  claim every id: FileId {
    repaired(mirror, result, id) == entry_at(events, events.size, id)
  }

  // A file that's already right is left alone, and no file has two repairs.
  claim result.all_distinct(repair => repair.id)
  claim every repair in result {
    mirror.get(repair.id) != entry_at(events, events.size, repair.id)
  }

  // All that's ever done with a removed file is to delete it.
  claim every repair in result {
    if stays_removed(events, repair.id) { repair.step is :delete }
  }

  // So it is with any other that isn't listed now, such as one that isn't carried.
  claim every repair in result {
    (repair.step is :delete) == (entry_at(events, events.size, repair.id) is none)
  }

  var repairs = List<Repair>()
  ids = files_that_differ(registry, mirror)
  for index, id in ids {
    invariant every other: FileId {
      repaired(mirror, repairs, other)
        == if ids[..index].has(other) {
          entry_at(events, events.size, other)
        } else {
          mirror.get(other)
        }
    }

    proof journal.removed_is_absent(events, id)
    repairs.push(Repair { id, step: step_between(mirror.get(id), registry.current_entry(id)) })
  }

  repairs
}
