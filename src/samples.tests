// Inputs for the tests of several modules.
import ./journal { Event }
import ./listing { FileId, Listing }
import ./rules { Rules }

pub fn events_of(text: Str) -> List<Event> {
  var events = List<Event>()
  for line in text.lines() { journal.add_line(edit events, line) }
  events
}

pub fn listing_of(text: Str) -> Listing {
  var entries: Listing = Map()
  for line in text.lines() { listing.add_line(edit entries, line) }
  entries
}

pub fn rules_of(text: Str) -> Rules {
  var parsed = Rules()
  for index, line in text.lines() { parsed.add_line(index + 1, line) }
  parsed
}

pub fn file(package: Str, name: Str) -> FileId { FileId { package, name } }
