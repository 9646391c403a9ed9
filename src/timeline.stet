// The history of one file.
import ./listing { Entry }

// An event that touched the file, and the entry that it left, which may be the same as before.
pub data Change { position: Size, entry: Entry? }

pub type Timeline { pub readonly changes: List<Change> = [] }
  claim every i in 0..@changes.size { @changes[i].position > 0 }
  claim every i in 1..@changes.size { @changes[i - 1].position <= @changes[i].position }

pub spec fn entry_in(changes: [Change], position: Int) -> Entry? {
  last = changes.last() else return none
  if last.position <= position {
    last.entry
  } else {
    entry_in(changes[..changes.size - 1], position)
  }
}

pub fn Timeline.new() -> Timeline { Timeline {} }

// The position of the last change, or 0 if there's none.
pub fn Timeline.end(self) -> Size { @changes.last()?.position else 0 }

pub fn Timeline.record(edit self, position: Size, take entry: Entry?) {
  require position > 0 and position >= @end()
  claim @end() == position
  claim every at: Int {
    entry_in(@changes, at) == if at >= position { old entry } else { entry_in(old @changes, at) }
  }

  @changes.push(Change { position, entry })
}

pub fn Timeline.latest(self) -> Entry? {
  claim every at: Int {
    if at >= @end() { result == entry_in(@changes, at) }
  }

  (try @changes.last()).entry
}
