// Finds the journal position that explains the most of a mirror.
import ./journal { Event, entry_at }
import ./listing { FileId, Listing }
import ./registry { Registry }
import ./spans { Span, coverage, covering }

pub data Fit {
  position: Size,
  earliest: Size,  // the first position that fits as well
  explained: Int,  // how many of the mirror's entries were correct at `position`
}

// The mirror has what the registry had for this file at the position, which may be nothing.
pub spec fn agrees(events: [Event], mirror: Listing, position: Int, id: FileId) -> Bool {
  mirror.get(id) == entry_at(events, position, id)
}

pub spec fn is_copy_at(events: [Event], mirror: Listing, position: Int) -> Bool {
  every id: FileId { agrees(events, mirror, position, id) }
}

spec fn agreeing(events: [Event], mirror: Listing, position: Int, ids: [FileId]) -> Int {
  ids.count(id => agrees(events, mirror, position, id))
}

pub spec fn explained_at(events: [Event], mirror: Listing, position: Int) -> Int {
  agreeing(events, mirror, position, mirror.keys())
}

// How many of the files that the registry listed at the position the mirror doesn't have at all.
// Each file that was ever listed has a timeline.
spec fn lacking_at(registry: Registry, mirror: Listing, position: Int) -> Int {
  registry.timelines.keys()
    .count(id => not mirror.has(id) and entry_at(registry.events, position, id) is not none)
}

spec fn score_at(registry: Registry, mirror: Listing, position: Int) -> (Int, Int) {
  (explained_at(registry.events, mirror, position), -lacking_at(registry, mirror, position))
}

// Of the positions with the highest score, `earliest` is the first and `position` is the last.
pub spec fn is_best(registry: Registry, mirror: Listing, fit: Fit) -> Bool {
  top = score_at(registry, mirror, fit.position)
  fit.earliest <= fit.position <= registry.events.size
    and score_at(registry, mirror, fit.earliest) == top
    and every at in 0..=registry.events.size {
      score = score_at(registry, mirror, at)
      score < top or score == top and fit.earliest <= at <= fit.position
    }
}

// For each position, how many of these files the mirror agrees with it about.
fn agreement(registry: Registry, mirror: Listing, ids: [FileId]) -> List<Int> {
  spec events = registry.events
  claim result.size == events.size + 1
  claim every at in 0..=events.size { result[at] == agreeing(events, mirror, at, ids) }

  var correct = List<Span>()
  for index, id in ids {
    invariant every at in 0..=events.size {
      covering(correct, at) == agreeing(events, mirror, at, ids[..index])
    }

    correct.append(registry.spans_of(id, mirror.get(id)))
  }

  coverage(correct, registry.head())
}

// The files that the journal names and the mirror doesn't have.
pub fn absent_files(registry: Registry, mirror: Listing) -> List<FileId> {
  claim every id: FileId {
    result.has(id) == (registry.timelines.has(id) and not mirror.has(id))
  }

  claim result.all_distinct(id => id)

  // The proof of `best` counts these, and is much quicker if it's told what they are.
  claim result == registry.timelines.keys().filter(id => not mirror.has(id))

  registry.timelines.keys().filter(id => not mirror.has(id))
}

proof fn absent_are_right_or_lacking(
  events: [Event],
  mirror: Listing,
  position: Int,
  ids: [FileId],
) {
  spec absent = ids.filter(id => not mirror.has(id))
  claim agreeing(events, mirror, position, absent)
      + ids.count(id => not mirror.has(id) and entry_at(events, position, id) is not none)
    == absent.size
}

// Entries alone would leave a faithful copy tied with each later position that only adds files, so
// a tie goes to the position with the fewest files that the mirror lacks, and then to the latest.
pub fn best(registry: Registry, mirror: Listing) -> Fit {
  spec events = registry.events
  claim is_best(registry, mirror, result)
  claim result.explained == explained_at(events, mirror, result.position)

  // No position explains more.
  claim every at in 0..=events.size { explained_at(events, mirror, at) <= result.explained }

  // If the mirror is a faithful copy of any state, the last such state is found.
  claim every at in 0..=events.size {
    if is_copy_at(events, mirror, at) {
      is_copy_at(events, mirror, result.position) and result.earliest <= at <= result.position
    }
  }

  absent = absent_files(registry, mirror)
  explained = agreement(registry, mirror, mirror.keys())
  rightly_absent = agreement(registry, mirror, absent)

  var position: Size = 0, earliest: Size = 0
  for at in 1..explained.size {
    invariant earliest <= position < at
    invariant explained[earliest] == explained[position]
      and rightly_absent[earliest] == rightly_absent[position]
    invariant every other in 0..at {
      (explained[other], rightly_absent[other]) <= (explained[position], rightly_absent[position])
    }

    invariant every other in 0..at {
      earliest <= other <= position
        or (explained[other], rightly_absent[other])
          < (explained[position], rightly_absent[position])
    }

    score = (explained[at], rightly_absent[at])
    best_score = (explained[position], rightly_absent[position])
    if score > best_score { earliest = at }
    if score >= best_score { position = at }
  }

  prove every at in 0..=events.size {
    is_copy_at(events, mirror, at)
      == (explained[at] == mirror.size and rightly_absent[at] == absent.size)
  }

  prove every at in 0..=events.size {
    rightly_absent[at] + lacking_at(registry, mirror, at) == absent.size
  } by {
    absent_are_right_or_lacking(events, mirror, at, registry.timelines.keys())
  }

  Fit { position, earliest, explained: explained[position] }
}
