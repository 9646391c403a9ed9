// The steps that bring a mirror to the registry's listing at a position. They go straight there and
// don't replay events, so a file that was published and then removed is never fetched on the way.
import ./journal { Event, entry_at }
import ./listing { Entry, FileId, Listing }
import ./registry { Registry }
import ./removal { checksum_stays_removed, file_stays_removed, stays_removed }

pub type Step = delete | fetch(Entry) | withdraw | restore
pub data Repair { id: FileId, step: Step }

// The repairs aim at what `followed` listed at the position. That's `registry` or its carried part.
// Only `registry` says what was removed, since a part's journal may give a withdrawal as a removal.
pub data Target { registry: read Registry, followed: read Registry, position: Size }

// At the position, `followed` lists nothing that `registry` doesn't.
pub spec fn Target.is_within_registry(self) -> Bool {
  @followed.events.size == @registry.events.size and every id: FileId {
    listed = entry_at(@followed.events, @position, id)
    listed is none or listed == entry_at(@registry.events, @position, id)
  }
}

pub Repair is Shown {
  fn text(self) -> Text {
    match @step {
      :delete => "delete {@id}"
      :fetch(entry) => "fetch {@id} {entry}"
      :withdraw => "withdraw {@id}"
      :restore => "restore {@id}"
    }
  }
}

// What a mirror lists for a file once it has applied the repairs in order.
pub spec fn repaired(mirror: Listing, repairs: [Repair], id: FileId) -> Entry? {
  last = repairs.last() else return mirror.get(id)
  before = repaired(mirror, repairs[..repairs.size - 1], id)
  if last.id != id { return before }
  match last.step {
    :delete => none
    :fetch(entry) => entry
    :withdraw => Entry { ..try before, is_withdrawn: true }
    :restore => Entry { ..try before, is_withdrawn: false }
  }
}

fn step_between(held: Entry?, after: Entry?) -> Step {
  wanted = after else return :delete
  if held is some(entry) and entry.checksum == wanted.checksum {
    if wanted.is_withdrawn { :withdraw } else { :restore }
  } else {
    :fetch(wanted)
  }
}

pub spec fn unless_removed(events: [Event], id: FileId, entry: Entry?) -> Entry? {
  if checksum_stays_removed(events, id, (try entry).checksum) { none } else { entry }
}

// What the repairs leave a mirror with for a file. That's what was listed at the position, unless
// getting there would bring back what the registry has removed since.
spec fn goal(target: Target, mirror: Listing, id: FileId) -> Entry? {
  listed = entry_at(target.followed.events, target.position, id)
  if mirror.get(id) == listed { listed } else { unless_removed(target.registry.events, id, listed) }
}

// What takes the place of a mirror's wrong or missing entry.
fn replacement(target: Target, id: FileId) -> Entry? {
  spec events = target.registry.events

  proved require target.is_within_registry()
  claim result == unless_removed(events, id, entry_at(target.followed.events, target.position, id))

  listed = try target.followed.past_entry(target.position, id)

  proof removal.current_entry_decides(events, id, listed.checksum, target.position)

  // What's listed now doesn't stay removed. That's the usual case, so this saves a lookup.
  if target.position == target.registry.head() { return listed }
  if stays_removed(target.registry, id, listed.checksum) { none } else { listed }
}

spec fn differs(target: Target, mirror: Listing, id: FileId) -> Bool {
  mirror.get(id) != goal(target, mirror, id)
}

// Deletions come first, since a file that shouldn't be served does the most harm.
fn files_that_differ(target: Target, mirror: Listing) -> List<FileId> {
  proved require target.is_within_registry()
  claim every id: FileId { result.has(id) == differs(target, mirror, id) }
  claim result.all_distinct(id => id)

  var ids = List<FileId>()
  for id, entry in mirror {
    invariant every other: FileId {
      ids.has(other)
        == (mirror.has(other) and not _rest.has(other) and differs(target, mirror, other))
    }

    if target.followed.past_entry(target.position, id) != entry { ids.push(id) }
  }

  for id, timeline in target.followed.timelines {
    invariant every other: FileId {
      ids.has(other)
        == ((mirror.has(other) or not _rest.has(other)) and differs(target, mirror, other))
    }

    is_missing = timeline.past_entry(target.position) is not none and not mirror.has(id)
    if is_missing and replacement(target, id) is not none { ids.push(id) }
  }

  ids.sorted_by(id => (replacement(target, id) is not none, id))
}

pub fn plan(target: Target, mirror: Listing) -> List<Repair> {
  spec events = target.followed.events

  require target.position <= target.followed.head()
  proved require target.is_within_registry()

  claim every id: FileId { repaired(mirror, result, id) == goal(target, mirror, id) }

  // The mirror is left with nothing that the registry didn't list at the position.
  claim every id: FileId {
    after = repaired(mirror, result, id)
    after is none or after == entry_at(target.registry.events, target.position, id)
  }

  // At the journal's end, applying the list gives exactly the current listing.
  claim if target.position == events.size {
    every id: FileId {
      repaired(mirror, result, id) == entry_at(events, events.size, id)
    }
  }

  // A file that's already right is left alone, and no file has two repairs.
  claim result.all_distinct(repair => repair.id)
  claim every repair in result {
    mirror.get(repair.id) != entry_at(events, target.position, repair.id)
  }

  // All that's ever done with a removed file is to delete it, whatever the position.
  claim every repair in result {
    if file_stays_removed(target.registry.events, repair.id) { repair.step is :delete }
  }

  // So it is with any other that the mirror shouldn't have, such as one that isn't carried.
  claim every repair in result {
    (repair.step is :delete) == (goal(target, mirror, repair.id) is none)
  }

  prove every id: FileId {
    if entry_at(target.registry.events, events.size, id) is some(entry) {
      not checksum_stays_removed(target.registry.events, id, entry.checksum)
    }
  } by {
    if entry_at(target.registry.events, events.size, id) is some(listed) {
      removal.current_entry_decides(target.registry.events, id, listed.checksum, events.size)
    }
  }

  var repairs = List<Repair>()
  ids = files_that_differ(target, mirror)
  for index, id in ids {
    invariant every other: FileId {
      repaired(mirror, repairs, other)
        == if ids[..index].has(other) { goal(target, mirror, other) } else { mirror.get(other) }
    }

    repairs.push(Repair { id, step: step_between(mirror.get(id), replacement(target, id)) })
  }

  repairs
}
