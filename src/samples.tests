// Inputs for the tests of several modules.
import ./journal { Event }
import ./listing { FileId, Listing }

pub fn events_of(text: Str) -> List<Event> {
  var events = List<Event>()
  for line in text.lines() { journal.add_line(edit events, line) }
  events
}

pub fn listing_of(text: Str) -> Listing {
  var entries: Listing = Map()
  for line in text.lines() { listing.add_line(edit entries, line) }
  entries
}

pub fn file(package: Str, name: Str) -> FileId { FileId { package, name } }
