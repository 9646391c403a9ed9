// The entries that the repairs aim at, but that the registry has since taken back.
import ./journal { Event, entry_at }
import ./listing { Entry, FileId, Listing }
import ./removal { checksum_stays_removed, stays_removed }
import ./repairs { Target, repaired }

pub type Reason = removed_but_kept | removed_and_left_out | replaced(checksum: Text) | withdrawn

// The entry is as it was at the position that the repairs aim at.
pub data Recall { id: FileId, entry: Entry, reason: Reason }

// The first reason that applies to an entry that the registry once listed.
spec fn first_reason(events: [Event], mirror: Listing, id: FileId, listed: Entry) -> Reason? {
  if checksum_stays_removed(events, id, listed.checksum) {
    return if mirror.get(id) == listed { :removed_but_kept } else { :removed_and_left_out }
  }

  current = try entry_at(events, events.size, id)
  if current.checksum != listed.checksum { return :replaced(current.checksum) }
  if current.is_withdrawn and not listed.is_withdrawn { :withdrawn } else { none }
}

fn reason_for(target: Target, mirror: Listing, id: FileId, listed: Entry) -> Reason? {
  spec events = target.registry.events

  proved require entry_at(events, target.position, id) == listed
  claim result == first_reason(events, mirror, id, listed)

  proof removal.current_entry_decides(events, id, listed.checksum, target.position)

  registry = target.registry
  current = registry.past_entry(registry.head(), id) else return removed_reason(mirror, id, listed)
  if current.checksum == listed.checksum {
    return if current.is_withdrawn and not listed.is_withdrawn { :withdrawn } else { none }
  }

  // The name has another checksum now, which may have come after a removal.
  if stays_removed(registry, id, listed.checksum) { return removed_reason(mirror, id, listed) }
  :replaced(current.checksum)
}

fn removed_reason(mirror: Listing, id: FileId, listed: Entry) -> Reason {
  if mirror.get(id) == listed { :removed_but_kept } else { :removed_and_left_out }
}

spec fn is_due(target: Target, mirror: Listing, recall: Recall) -> Bool {
  entry_at(target.followed.events, target.position, recall.id) == recall.entry
    and first_reason(target.registry.events, mirror, recall.id, recall.entry) == recall.reason
}

pub fn find(target: Target, mirror: Listing) -> List<Recall> {
  require target.position <= target.followed.head()
  proved require target.is_within_registry()

  // Each entry that has a reason is there once, and no other is.
  claim every recall: Recall { result.has(recall) == is_due(target, mirror, recall) }
  claim result.all_distinct(recall => recall.id)

  var recalls = List<Recall>()
  for id, timeline in target.followed.timelines {
    invariant every recall: Recall {
      recalls.has(recall) == (not _rest.has(recall.id) and is_due(target, mirror, recall))
    }

    invariant recalls.all_distinct(recall => recall.id)

    entry = timeline.past_entry(target.position) else continue
    reason = reason_for(target, mirror, id, entry) else continue
    recalls.push(Recall { id, entry, reason })
  }

  recalls.sort_by(recall => recall.id)
  recalls
}

pub proof fn no_risk_goes_unnamed(target: Target, mirror: Listing, id: FileId) {
  spec events = target.registry.events
  spec aimed_at = entry_at(target.followed.events, target.position, id)

  require target.position <= target.followed.head() and target.is_within_registry()

  // A file that the repairs leave on the mirror is named, unless the registry still lists that
  // checksum. So is one that's left unmarked, though the registry has withdrawn it.
  claim if repaired(mirror, repairs.plan(target, mirror), id) is some(left) {
    entry_at(events, events.size, id) is some(current)
        and current.checksum == left.checksum
        and (left.is_withdrawn or not current.is_withdrawn)
      or any recall in find(target, mirror) { recall.id == id and recall.entry == left }
  }

  // A file is said to be left out just if the repairs do leave it out.
  claim if aimed_at is some(entry) {
    find(target, mirror).has(Recall { id, entry, reason: :removed_and_left_out })
      == (repaired(mirror, repairs.plan(target, mirror), id) is none)
  }

  if aimed_at is some(entry) {
    removal.current_entry_decides(events, id, entry.checksum, target.position)
    if first_reason(events, mirror, id, entry) is some(reason) {
      prove is_due(target, mirror, Recall { id, entry, reason })
    }
  }
}
