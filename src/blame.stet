// Decides whether a listing leaves no doubt that the mirror missed an event.
import ./journal { Event }
import ./listing { Entry, FileId }
import ./registry { Registry }

pub fn sets_contents(event: Event) -> Bool {
  match event.action {
    :publish(_, _) | :remove(_) | :remove_package(_) => true
    :withdraw(_) | :restore(_) => false
  }
}

fn touches(event: Event, id: FileId) -> Bool {
  match event.action {
    :publish(file, _) | :withdraw(file) | :restore(file) | :remove(file) => file == id
    :remove_package(package) => package == id.package
  }
}

// The event that leads to `position` set the file's checksum or mark, and the registry hasn't had
// the mirror's since. That has to look as far as the journal's end, because the position that fits
// a broken mirror best can be before events that it applied.
pub fn is_plainly_missed(registry: Registry, position: Size, id: FileId, held: Entry?) -> Bool {
  require 1 <= position <= registry.head()

  event = registry.events[position - 1]
  entries = registry.entries_since(id, position)
  has_other_contents = entries.all(entry => entry?.checksum != held?.checksum)
  has_other_mark =
    held is some(kept) and entries.all(entry => entry?.is_withdrawn != kept.is_withdrawn)
  touches(event, id) and (sets_contents(event) and has_other_contents or has_other_mark)
}
