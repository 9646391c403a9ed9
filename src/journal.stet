// The registry's journal, and what it means. Each line is a serial number and an action.
import ./listing { Entry, FileId, is_named }
import ./words

pub type Action =
  | publish(FileId, checksum: Text)
  | withdraw(FileId)
  | restore(FileId)
  | remove(FileId)
  | remove_package(Text)
  | nothing  // No line spells this. It stands in for an event about a file that isn't carried.

pub data Event { serial: Int, action: Action }

// A position is a number of events from the start, so 0 is the empty registry, and the event with
// index i leads to position i + 1. Serials may have gaps, and are only for the operator.
//
// This defines what the registry listed for a file at a position. It's the meaning of the journal,
// which the claims in the other modules refer to.
pub spec fn entry_at(events: [Event], position: Int, id: FileId) -> Entry? {
  if position <= 0 or position > events.size { return none }
  before = entry_at(events, position - 1, id)
  match events[position - 1].action {
    :publish(file, checksum) if file == id => Entry { checksum }
    :withdraw(file) if file == id => Entry { ..try before, is_withdrawn: true }
    :restore(file) if file == id => Entry { ..try before, is_withdrawn: false }
    :remove(file) if file == id => none
    :remove_package(package) if package == id.package => none
    else => before
  }
}

// The SERIAL of `--up-to`, and the position that it stands for.
pub data UpTo { serial: Int, position: Size }

// None if the serial is past the journal's end. One in a gap stands for the last event before it.
pub fn locate_serial(events: [Event], serial: Int) -> UpTo? {
  claim (result is not none) == (events.last() is some(newest) and serial <= newest.serial)
  claim if result is some(up_to) {
    up_to.serial == serial
      and up_to.position <= events.size
      and (up_to.position == 0 or events[up_to.position - 1].serial <= serial)
      and every index in up_to.position..events.size { events[index].serial > serial }
  }

  // The last serial stands for the position that the repairs aim at by default.
  claim if events.last()?.serial == serial { result?.position == events.size }

  if serial > (try events.last()).serial { return none }
  last = events.find_last_where(event => event.serial <= serial)
  UpTo { serial, position: if last is some(index) { index + 1 } else { 0 } }
}

pub fn Action.names(self, id: FileId) -> Bool {
  match self {
    :publish(file, _) | :withdraw(file) | :restore(file) | :remove(file) => file == id
    :remove_package(_) | :nothing => false
  }
}

pub spec fn has_checksum(events: [Event], checksum: Str) -> Bool {
  any event in events {
    event.action is :publish(_, published) and published == checksum
  }
}

pub proof fn listed_was_published(events: [Event], id: FileId) {
  claim every position in 0..=events.size {
    if entry_at(events, position, id) is some(entry) { has_checksum(events, entry.checksum) }
  }
}

pub Event is Shown {
  fn text(self) -> Text {
    match @action {
      :publish(id, checksum) => "{@serial} publish {id} {checksum}"
      :withdraw(id) => "{@serial} withdraw {id}"
      :restore(id) => "{@serial} restore {id}"
      :remove(id) => "{@serial} remove {id}"
      :remove_package(package) => "{@serial} remove-package {package}"
      :nothing => "{@serial} nothing"
    }
  }
}

pub table Problem | message: Str {
  bad_serial      | "expected a serial number from 1 to 9223372036854775807"
  out_of_order    | "the serial number isn't above the one before it"
  unknown_action  | "expected publish, withdraw, restore, remove or remove-package after the serial"
  bad_publish     | "expected PACKAGE FILE CHECKSUM after the action"
  bad_file        | "expected PACKAGE FILE after the action"
  bad_package     | "expected just PACKAGE after the action"
}

fn parse_file(operands: [Str]) -> FileId {
  [package, name] = operands else fail Problem.bad_file
  FileId { package, name }
}

fn parse_action(verb: Str, operands: [Str]) -> Action {
  match verb {
    "publish" => {
      [package, name, checksum] = operands else fail Problem.bad_publish
      :publish(FileId { package, name }, words.checksum(checksum))
    }
    "withdraw" => :withdraw(parse_file(operands))
    "restore" => :restore(parse_file(operands))
    "remove" => :remove(parse_file(operands))
    "remove-package" => {
      [package] = operands else fail Problem.bad_package
      :remove_package(package)
    }
    else => fail Problem.unknown_action
  }
}

// These are the words of the action.
spec fn spells(parts: [List<u8>], action: Action) -> Bool {
  match action {
    :publish(id, checksum) => parts.size == 4
      and begins_with(parts, "publish", id)
      and checksum.bytes == words.normalized(parts[3])
    :withdraw(id) => parts.size == 3 and begins_with(parts, "withdraw", id)
    :restore(id) => parts.size == 3 and begins_with(parts, "restore", id)
    :remove(id) => parts.size == 3 and begins_with(parts, "remove", id)
    :remove_package(package) =>
      parts.size == 2 and parts[0] == "remove-package".bytes and parts[1] == package.bytes
    :nothing => false
  }
}

spec fn begins_with(parts: [List<u8>], verb: Str, id: FileId) -> Bool {
  parts.size >= 3 and parts[0] == verb.bytes and is_named(id, parts[1], parts[2])
}

// The line spells the event, whose serial is positive and above the last one.
spec fn is_next(events: [Event], line: [u8], event: Event) -> Bool {
  parts = line.word_list()
  words.is_printable(line)
    and not parts.is_empty()
    and parsed_int(parts[0]) == event.serial
    and event.serial > max(events.last()?.serial else 0, 0)
    and spells(parts[1..], event.action)
}

pub fn add_line(edit events: List<Event>, line: [u8]) {
  // Each line that isn't blank adds just the event that it spells, or is refused.
  claim if fails or line.word_list().is_empty() {
    events == old events
  } else {
    events.last() is some(event)
      and events == old events + [event]
      and is_next(old events, line, event)
  }

  // A good line is never refused.
  claim every event: Event {
    if is_next(old events, line, event) { succeeds }
  }

  parts = words.of(line)
  first = parts.first() else return
  serial = first.to_int() else fail Problem.bad_serial
  if serial < 1 { fail Problem.bad_serial }
  if events.last() is some(last) and serial <= last.serial { fail Problem.out_of_order }

  verb = parts.get(1) else fail Problem.unknown_action
  events.push(Event { serial, action: parse_action(verb, parts[2..]) })
}
