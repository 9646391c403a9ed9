// The part of the registry that a mirror carries. It has a journal of its own, with the same
// positions as the whole one, so the mirror can be judged against it like any other.
import ./journal { Action, Event }
import ./registry { Registry }
import ./rules { Rules }

pub type Part { pub readonly rules: Rules, pub readonly registry: Registry }

// What the event at `index` asks of a mirror with these rules.
fn action_at(whole: Registry, rules: Rules, index: Size) -> Action {
  action = whole.events[index].action
  match action {
    :publish(id, _) | :withdraw(id) | :restore(id) | :remove(id)
      if rules.file_exclusion(id) is not none => :nothing
    :withdraw(id) if rules.drops_withdrawn => :remove(id)
    :restore(id) if rules.drops_withdrawn => {
      entry = whole.past_entry(index, id) else panic("replay refuses to restore an absent file")
      :publish(id, entry.checksum)
    }
    else => action
  }
}

pub fn Part.new(whole: Registry, take rules: Rules) -> Part {
  var events = List<Event>()
  for index, event in whole.events {
    events.push(Event { serial: event.serial, action: action_at(whole, rules, index) })
  }

  replayed = registry.replay(events) catch _ { panic("a carried file is there when it's marked") }
  Part { rules, registry: replayed }
}
