// The entries that the repairs aim at, but that the registry has since taken back.
import ./listing { Entry, FileId, Listing }
import ./registry { Registry }
import ./repairs { Target }

pub type Reason = removed_but_kept | removed_and_left_out | replaced(checksum: Text) | withdrawn

// The entry is as it was at the position that the repairs aim at.
pub data Recall { id: FileId, entry: Entry, reason: Reason }

fn reason_for(whole: Registry, mirror: Listing, id: FileId, listed: Entry) -> Reason? {
  match whole.past_entry(whole.head(), id) {
    some(current) if current.checksum == listed.checksum => if current.is_withdrawn
        and not listed.is_withdrawn {
      :withdrawn
    } else {
      none
    }
    some(current) if whole.may_fetch(id, listed.checksum) => :replaced(current.checksum)
    else => if mirror.get(id) == listed { :removed_but_kept } else { :removed_and_left_out }
  }
}

pub fn find(target: Target, mirror: Listing) -> List<Recall> {
  var recalls = List<Recall>()
  for id, timeline in target.followed.timelines {
    entry = timeline.past_entry(target.position) else continue
    reason = reason_for(target.whole, mirror, id, entry) else continue
    recalls.push(Recall { id, entry, reason })
  }

  recalls.sort_by(recall => recall.id)
  recalls
}
