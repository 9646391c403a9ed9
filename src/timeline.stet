// The history of one file.
import ./listing { Entry }
import ./spans { Span, are_apart, covering }

// An event that touched the file, and the entry that it left, which may be the same as before.
pub data Change { position: Size, entry: Entry? }

pub type Timeline { pub readonly changes: List<Change> = [] }
  claim every i in 0..@changes.size { @changes[i].position > 0 }
  claim every j in 0..@changes.size {
    every i in 0..j { @changes[i].position < @changes[j].position }
  }

pub spec fn entry_in(changes: [Change], position: Int) -> Entry? {
  last = changes.last() else return none
  if last.position <= position {
    last.entry
  } else {
    entry_in(changes[..changes.size - 1], position)
  }
}

pub spec fn Timeline.has_change(self, position: Int) -> Bool {
  any change in @changes { change.position == position }
}

pub fn Timeline.new() -> Timeline { Timeline {} }

// The position of the last change, or 0 if there's none.
pub fn Timeline.end(self) -> Size { @changes.last()?.position else 0 }

pub fn Timeline.record(edit self, position: Size, take entry: Entry?) {
  require position > 0 and position >= @end()
  claim @end() == position
  claim every at: Int {
    entry_in(@changes, at) == if at >= position { old entry } else { entry_in(old @changes, at) }
  }

  claim every at: Int {
    @has_change(at) == (at == position or (old self).has_change(at))
  }

  // A package's removal reaches a file once for each time that it was published.
  if @end() == position { _ = @changes.pop() }
  @changes.push(Change { position, entry })
}

pub fn Timeline.latest(self) -> Entry? {
  claim every at: Int {
    if at >= @end() { result == entry_in(@changes, at) }
  }

  (try @changes.last()).entry
}

pub fn Timeline.past_entry(self, position: Int) -> Entry? {
  claim result == entry_in(@changes, position)

  done = @changes.partition_point(change => change.position <= position)
  (try @changes[..done].last()).entry
}

// The positions up to `head` at which the file's entry was `wanted`, in order. There can be several
// spans, as when a file is withdrawn and then restored.
pub fn Timeline.spans_of(self, wanted: Entry?, head: Size) -> List<Span> {
  require @end() <= head
  claim every span in result { span.last <= head }
  claim are_apart(result)
  claim every at in 0..=head {
    covering(result, at) == Int(entry_in(@changes, at) == wanted)
  }

  var found = List<Span>(), since: Size = 0, current: Entry? = none
  for index, change in @changes {
    invariant since <= head
      and (index == 0 and since == 0 or index > 0 and since <= @changes[index - 1].position)
    invariant if found.last() is some(span) { span.last + Int(current == wanted) < since }
    invariant every at in since..=head { entry_in(@changes[..index], at) == current }
    invariant every at in 0..=head {
      covering(found, at) == Int(at < since and entry_in(@changes[..index], at) == wanted)
    }

    if change.entry == current { continue }
    if current == wanted and since < change.position {
      found.push(Span { first: since, last: change.position - 1 })
    }

    since = change.position
    current = change.entry
  }

  if current == wanted { found.push(Span { first: since, last: head }) }
  found
}
