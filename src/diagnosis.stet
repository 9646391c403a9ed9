// Separates what delay explains from what it can't.
import ./carried { Part, carried_at }
import ./fit { Fit, agrees, explained_at, is_copy_at }
import ./journal { Event, entry_at, has_checksum }
import ./listing { Entry, FileId, Listing }
import ./registry { Registry, are_spans_of }
import ./spans { Span }

pub type Verdict = current | behind | broken

pub type Cause =
  | foreign  // The registry never listed this.
  | outside  // The registry listed it, but the mirror's rules leave it out.
  | stale    // It was correct before the mirror's position, so an event was skipped.
  | ahead    // It's only correct after the mirror's position.

// A file that isn't as it should be at the mirror's position. `held` is none if the mirror lacks
// it, and `spans` are the positions at which that would be correct.
pub data Fault { id: FileId, held: Entry?, spans: List<Span>, cause: Cause }

pub data Diagnosis { verdict: Verdict, fit: Fit, faults: List<Fault> }

spec fn ever_agrees(events: [Event], mirror: Listing, until: Int, id: FileId) -> Bool {
  any at in 0..=until { agrees(events, mirror, at, id) }
}

spec fn is_justified(events: [Event], mirror: Listing, position: Int, fault: Fault) -> Bool {
  not agrees(events, mirror, position, fault.id)
    and fault.cause is not :outside
    and (fault.cause is :foreign) == not ever_agrees(events, mirror, events.size, fault.id)
    and (fault.cause is :stale) == ever_agrees(events, mirror, position, fault.id)
}

// What the report prints of a fault is that file's.
spec fn is_described(events: [Event], mirror: Listing, fault: Fault) -> Bool {
  fault.held == mirror.get(fault.id) and are_spans_of(events, fault.id, fault.held, fault.spans)
}

fn fault_of(registry: Registry, mirror: Listing, position: Size, id: FileId) -> Fault? {
  spec events = registry.events
  require position <= registry.head()
  claim (result is none) == agrees(events, mirror, position, id)
  claim if result is some(fault) {
    fault.id == id
      and is_justified(events, mirror, position, fault)
      and is_described(events, mirror, fault)
  }

  held = mirror.get(id)
  spans = registry.spans_of(id, held)

  prove every span in spans { agrees(events, mirror, span.first, id) }
  if spans.any(span => span.has(position)) { return none }

  cause: Cause = if spans.is_empty() {
    :foreign
  } else if spans.any(span => span.first < position) {
    :stale
  } else {
    :ahead
  }

  Fault { id, held, spans, cause }
}

fn faults_at(registry: Registry, mirror: Listing, position: Size) -> List<Fault> {
  spec events = registry.events
  require position <= registry.head()
  claim every fault in result { is_justified(events, mirror, position, fault) }
  claim every fault in result { is_described(events, mirror, fault) }
  claim result.all_distinct(fault => fault.id)
  claim every id: FileId {
    agrees(events, mirror, position, id) or any fault in result { fault.id == id }
  }

  var faults = List<Fault>()
  ids = mirror.keys() + fit.absent_files(registry, mirror)
  for index, id in ids {
    invariant faults.all_distinct(fault => fault.id)
    invariant every fault in faults { ids[..index].has(fault.id) }
    invariant every done in ids[..index] {
      agrees(events, mirror, position, done) or any fault in faults { fault.id == done }
    }

    if fault_of(registry, mirror, position, id) is some(fault) { faults.push(fault) }
  }

  faults.sorted_by(fault => fault.id)
}

pub fn diagnose(registry: Registry, mirror: Listing) -> Diagnosis {
  spec events = registry.events

  // A faithful copy of any state is never called broken, and anything else is.
  claim (result.verdict is not :broken)
    == any at in 0..=events.size { is_copy_at(events, mirror, at) }
  claim (result.verdict is :current) == is_copy_at(events, mirror, events.size)
  claim (result.verdict is :broken) == (result.faults.size > 0)

  // A file whose checksum never appeared in the journal is always flagged.
  claim every id, entry in mirror {
    has_checksum(events, entry.checksum)
      or any fault in result.faults { fault.id == id and fault.cause is :foreign }
  }

  // The faults are just the files that are wrong at a position that no other one beats.
  claim result.fit.position <= events.size
  claim every at in 0..=events.size {
    explained_at(events, mirror, at) <= explained_at(events, mirror, result.fit.position)
  }

  claim every fault in result.faults { is_justified(events, mirror, result.fit.position, fault) }
  claim every id: FileId {
    agrees(events, mirror, result.fit.position, id) or any fault in result.faults { fault.id == id }
  }

  // Each is flagged once, with what the mirror has for it and when that was correct.
  claim result.faults.all_distinct(fault => fault.id)
  claim every fault in result.faults { is_described(events, mirror, fault) }

  // Ties are broken by the rule, and the count that's printed with the position is right.
  claim fit.is_best(registry, mirror, result.fit)
  claim result.fit.explained == explained_at(events, mirror, result.fit.position)

  best = fit.best(registry, mirror)
  faults = faults_at(registry, mirror, best.position)
  verdict: Verdict = if not faults.is_empty() {
    :broken
  } else if best.position < registry.head() {
    :behind
  } else {
    :current
  }

  prove every id, entry in mirror {
    has_checksum(events, entry.checksum) or not ever_agrees(events, mirror, events.size, id)
  } by {
    journal.listed_was_published(events, id)
  }

  Diagnosis { verdict, fit: best, faults }
}

spec fn copies_part_at(registry: Registry, part: Part, mirror: Listing, position: Int) -> Bool {
  every id: FileId {
    mirror.get(id) == carried_at(registry.events, part.rules, position, id)
  }
}

// The registry listed the mirror's entry for this file, but the rules leave it out.
spec fn is_outside(registry: Registry, part: Part, mirror: Listing, id: FileId) -> Bool {
  ever_agrees(registry.events, mirror, registry.events.size, id)
    and mirror.get(id) is some(entry)
    and not part.rules.carries_entry(id, entry)
}

proof fn never_carried_is_foreign_or_outside(
  registry: Registry,
  part: Part,
  mirror: Listing,
  id: FileId,
) {
  spec events = registry.events

  require part.is_part_of(registry)

  claim ever_agrees(part.followed.events, mirror, events.size, id)
    == (ever_agrees(events, mirror, events.size, id) and not is_outside(registry, part, mirror, id))

  prove mirror.has(id)
    or agrees(events, mirror, 0, id) and agrees(part.followed.events, mirror, 0, id)
}

// An entry that's foreign to the carried part may have been listed by the whole registry.
fn cause_in(registry: Registry, mirror: Listing, fault: Fault) -> Cause {
  spec was_listed = ever_agrees(registry.events, mirror, registry.events.size, fault.id)
  claim result == if fault.cause is :foreign and was_listed { :outside } else { fault.cause }

  if fault.cause is not :foreign { return fault.cause }
  spans = registry.spans_of(fault.id, mirror.get(fault.id))

  prove every span in spans { agrees(registry.events, mirror, span.first, fault.id) }
  if spans.is_empty() { :foreign } else { :outside }
}

// Judges the mirror against the part that it carries.
pub fn diagnose_part(registry: Registry, part: Part, mirror: Listing) -> Diagnosis {
  spec events = registry.events
  proved require part.is_part_of(registry)

  // A faithful copy of the carried part of any state is never called broken, and anything else is.
  claim (result.verdict is not :broken)
    == any at in 0..=events.size { copies_part_at(registry, part, mirror, at) }
  claim (result.verdict is :current) == copies_part_at(registry, part, mirror, events.size)

  // Whatever the rules say, a file whose checksum never appeared in the journal is foreign.
  claim every id, entry in mirror {
    has_checksum(events, entry.checksum)
      or any fault in result.faults { fault.id == id and fault.cause is :foreign }
  }

  // The faults are just the files that differ from the carried part, where that fits best.
  claim fit.is_best(part.followed, mirror, result.fit)
  claim every id: FileId {
    (mirror.get(id) != carried_at(events, part.rules, result.fit.position, id))
      == any fault in result.faults { fault.id == id }
  }

  claim every fault in result.faults {
    (fault.cause is :foreign) == not ever_agrees(events, mirror, events.size, fault.id)
      and (fault.cause is :outside) == is_outside(registry, part, mirror, fault.id)
  }

  found = diagnose(part.followed, mirror)

  prove every at in 0..=events.size {
    is_copy_at(part.followed.events, mirror, at) == copies_part_at(registry, part, mirror, at)
  }

  prove every id, entry in mirror {
    has_checksum(events, entry.checksum) or not ever_agrees(events, mirror, events.size, id)
  } by {
    journal.listed_was_published(events, id)
  }

  prove every id: FileId {
    ever_agrees(part.followed.events, mirror, events.size, id)
      == (ever_agrees(events, mirror, events.size, id)
        and not is_outside(registry, part, mirror, id))
  } by {
    never_carried_is_foreign_or_outside(registry, part, mirror, id)
  }

  faults = found.faults.map(fault => Fault { ..fault, cause: cause_in(registry, mirror, fault) })
  Diagnosis { ..found, faults }
}
