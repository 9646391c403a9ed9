// The part of the registry that a mirror carries. It has a journal of its own, with the same
// positions as the whole one, so the mirror can be judged against it like any other.
import ./journal { Action, Event, entry_at }
import ./listing { Entry, FileId, Listing }
import ./registry { Registry, replay }
import ./repairs { Target, repaired }
import ./rules { Rules }

// `followed` is that journal, replayed. Elsewhere, `registry` is the one that it was cut from.
pub type Part { pub readonly rules: Rules, pub readonly followed: Registry }

// This defines the carried part of a state, from the whole journal.
pub spec fn carried_at(events: [Event], rules: Rules, position: Int, id: FileId) -> Entry? {
  entry = try entry_at(events, position, id)
  if rules.carries_entry(id, entry) { entry } else { none }
}

// At each of its positions, the journal `followed` lists just the carried part of `events`.
spec fn lists_carried(followed: [Event], events: [Event], rules: Rules) -> Bool {
  every id: FileId {
    every at in 0..=followed.size {
      entry_at(followed, at, id) == carried_at(events, rules, at, id)
    }
  }
}

pub spec fn Part.is_part_of(self, registry: Registry) -> Bool {
  @followed.events.size == registry.events.size
    and lists_carried(@followed.events, registry.events, @rules)
}

// The event at `index` asks this of a mirror with these rules.
spec fn asks(events: [Event], rules: Rules, index: Int, asked: Action) -> Bool {
  event = events.get(index) else return false
  match event.action {
    :publish(id, _) | :withdraw(id) | :restore(id) | :remove(id) if not rules.carries(id) =>
      asked is :nothing
    :withdraw(id) if rules.drops_withdrawn => asked == :remove(id)
    :restore(id) if rules.drops_withdrawn =>
      entry_at(events, index, id) is some(entry) and asked == :publish(id, entry.checksum)
    else => asked == event.action
  }
}

fn action_at(registry: Registry, rules: Rules, index: Size) -> Action {
  claim asks(registry.events, rules, index, result)

  action = registry.events[index].action
  match action {
    :publish(id, _) | :withdraw(id) | :restore(id) | :remove(id)
      if rules.file_exclusion(id) is not none => :nothing
    :withdraw(id) if rules.drops_withdrawn => :remove(id)
    :restore(id) if rules.drops_withdrawn => {
      entry = registry.past_entry(index, id) else panic("replay refuses to restore an absent file")
      :publish(id, entry.checksum)
    }
    else => action
  }
}

pub fn Part.new(registry: Registry, take rules: Rules) -> Part {
  claim result.is_part_of(registry) and identical(result.rules, old rules)

  var events = List<Event>()
  for index, event in registry.events {
    invariant events.size == index
    invariant every done, earlier in events { asks(registry.events, rules, done, earlier.action) }

    events.push(Event { serial: event.serial, action: action_at(registry, rules, index) })
  }

  replayed = replay(events) catch _ { panic("a carried file is there when it's marked") }
  Part { rules, followed: replayed }
}

pub proof fn repairs_give_the_part(registry: Registry, part: Part, mirror: Listing) {
  spec events = registry.events
  spec target = Target { registry, followed: part.followed, position: events.size }

  require part.is_part_of(registry)

  // Applying the list gives exactly the carried part of the current listing.
  claim every id: FileId {
    repaired(mirror, repairs.plan(target, mirror), id)
      == carried_at(events, part.rules, events.size, id)
  }
}

pub proof fn repairs_give_a_past_part(
  registry: Registry,
  part: Part,
  mirror: Listing,
  position: Size,
) {
  spec events = registry.events
  spec target = Target { registry, followed: part.followed, position }

  require part.is_part_of(registry) and position <= events.size

  // Applying the list gives the carried part at the position, but brings back nothing removed.
  claim every id: FileId {
    listed = carried_at(events, part.rules, position, id)
    repaired(mirror, repairs.plan(target, mirror), id)
      == if mirror.get(id) == listed { listed } else { repairs.unless_removed(events, id, listed) }
  }
}
