// Replays the journal into a timeline for each file.
import ./journal { Action, Event, entry_at }
import ./listing { Entry, FileId }
import ./spans { Span, are_apart, covering }
import ./timeline { Timeline, entry_in }

pub type Timelines = Map<FileId, Timeline>

pub type Registry { pub readonly events: List<Event>, pub readonly timelines: Timelines }
  claim is_replayed(@timelines, @events, @events.size)
  claim has_every_event(@timelines, @events, @events.size)
  claim every index in 0..@events.size { not marks_absent_file(@events, index) }

// An event withdraws or restores a file that was never published, or has been removed. There's no
// telling what the registry lists after that, and guessing could bring a removed file back.
pub data NoSuchFile { event: Event }

pub spec fn recorded(timelines: Timelines, position: Int, id: FileId) -> Entry? {
  entry_in((try timelines.get(id)).changes, position)
}

spec fn ends_by(timelines: Timelines, position: Int) -> Bool {
  every _, timeline in timelines { timeline.end() <= position }
}

// The timelines say just what the first `done` events do.
spec fn is_replayed(timelines: Timelines, events: [Event], done: Int) -> Bool {
  ends_by(timelines, done) and every id: FileId {
    every position in 0..=done {
      recorded(timelines, position, id) == entry_at(events, position, id)
    }
  }
}

spec fn has_change(timelines: Timelines, position: Int, id: FileId) -> Bool {
  timelines.get(id) is some(timeline) and timeline.has_change(position)
}

// Each of the first `done` events is in the timeline of the file that it names.
spec fn has_every_event(timelines: Timelines, events: [Event], done: Int) -> Bool {
  every id: FileId {
    every index, event in events {
      if index < done and event.action.names(id) { has_change(timelines, index + 1, id) }
    }
  }
}

spec fn keeps_changes(after: Timelines, before: Timelines) -> Bool {
  every id: FileId, at: Int {
    if has_change(before, at, id) { has_change(after, at, id) }
  }
}

pub spec fn marks_absent_file(events: [Event], index: Int) -> Bool {
  0 <= index < events.size
    and events[index].action is :withdraw(id) | :restore(id)
    and entry_at(events, index, id) is none
}

pub fn replay(take events: List<Event>) -> Registry {
  claim fails == any index in 0..(old events).size { marks_absent_file(old events, index) }
  claim if succeeds { result.events == old events }

  var timelines = Map<FileId, Timeline>()

  // For each package, the files that were published since it was last removed.
  var published = Map<Text, List<Text>>()

  for index, event in events {
    invariant is_replayed(timelines, events, index)
    invariant has_every_event(timelines, events, index)
    invariant every earlier in 0..index { not marks_absent_file(events, earlier) }
    invariant every id: FileId {
      entry_at(events, index, id) is none
        or (published.get(id.package) is some(names) and names.has(id.name))
    }

    position = index + 1
    prove every id: FileId {
      recorded(timelines, position, id) == recorded(timelines, index, id)
    }

    match event.action {
      :publish(id, checksum) => {
        record(edit timelines, id, position, Entry { checksum })
        published.get_or_insert(id.package, []).push(id.name)
      }
      :withdraw(id) | :restore(id) => {
        entry = latest(timelines, id) else fail NoSuchFile { event }
        is_withdrawn = event.action is :withdraw(_)
        record(edit timelines, id, position, Entry { ..entry, is_withdrawn })
      }
      :remove(id) => record(edit timelines, id, position, none)
      :remove_package(package) => {
        names = published.swap_remove(package) else []
        record_removals(edit timelines, package, names, position)
      }
      :nothing => {}
    }
  }

  Registry { events, timelines }
}

fn record(edit timelines: Timelines, id: FileId, position: Size, entry: Entry?) {
  proved require position > 0 and ends_by(timelines, position)
  claim ends_by(timelines, position)
  claim has_change(timelines, position, id) and keeps_changes(timelines, old timelines)
  claim every other: FileId, at: Int {
    recorded(timelines, at, other)
      == if other == id and at >= position { entry } else { recorded(old timelines, at, other) }
  }

  timelines.get_or_insert(id, Timeline()).record(position, entry)
}

fn record_removals(edit timelines: Timelines, package: Str, names: [Text], position: Size) {
  proved require position > 0 and ends_by(timelines, position)
  claim ends_by(timelines, position)
  claim keeps_changes(timelines, old timelines)
  claim are_removed(timelines, old timelines, package, names, position)

  for name in names {
    record(edit timelines, FileId { package, name }, position, none)
  }
}

spec fn are_removed(
  after: Timelines,
  before: Timelines,
  package: Str,
  names: [Text],
  position: Int,
) -> Bool {
  every id: FileId, at: Int {
    is_removed = id.package == package and names.has(id.name) and at >= position
    recorded(after, at, id) == if is_removed { none } else { recorded(before, at, id) }
  }
}

fn latest(timelines: Timelines, id: FileId) -> Entry? {
  claim every at: Int {
    if ends_by(timelines, at) { result == recorded(timelines, at, id) }
  }

  (try timelines.get(id)).latest()
}

// The position after the last event.
pub fn Registry.head(self) -> Size { @events.size }

// The size of the current listing.
pub fn Registry.file_count(self) -> Int {
  @timelines.count((_, timeline) => timeline.latest() is not none)
}

pub fn Registry.past_entry(self, position: Size, id: FileId) -> Entry? {
  require position <= @head()
  claim result == entry_at(@events, position, id)

  (try @timelines.get(id)).past_entry(position)
}

// The spans have each position at which the registry listed `entry` for the file, and no others.
pub spec fn are_spans_of(events: [Event], id: FileId, entry: Entry?, spans: [Span]) -> Bool {
  are_apart(spans)
    and (every span in spans { span.last <= events.size })
    and every position in 0..=events.size {
      covering(spans, position) == Int(entry_at(events, position, id) == entry)
    }
}

// The positions at which the registry listed `entry` for the file, or didn't list it if that's
// none.
pub fn Registry.spans_of(self, id: FileId, entry: Entry?) -> List<Span> {
  claim are_spans_of(@events, id, entry, result)

  if @timelines.get(id) is some(timeline) { return timeline.spans_of(entry, @head()) }
  Timeline().spans_of(entry, @head())
}

// The positions that the events with this action lead to.
pub fn Registry.positions_of(self, id: FileId, action: Action) -> List<Size> {
  require action.names(id)
  claim every index, event in @events { result.has(index + 1) == (event.action == action) }

  timeline = @timelines.get(id) else return []
  timeline.changes.map(change => change.position).filter(at => @events[at - 1].action == action)
}
