// Compares a mirror with the registry, under the options that were given. The diagnosis is made at
// once, since the exit code needs it. The other findings are worked out when a view asks for them.
import ./carried { Part }
import ./diagnosis { Cause, Diagnosis, diagnose, diagnose_part }
import ./foreign { Foreign }
import ./journal { UpTo }
import ./listing { Entry, FileId, Listing }
import ./recalls { Recall }
import ./registry { Registry }
import ./repairs { Repair, Target }
import ./rules { Exclusion, Filter, Rules }
import ./skips { Skips }

pub type Comparison {
  pub readonly registry: Registry,
  pub readonly mirror: Listing,
  pub readonly part: Part?,   // none for a mirror that has no rules
  pub readonly up_to: UpTo?,  // only the repairs and the recalls heed this
  pub readonly diagnosis: Diagnosis,
}
  claim if @part is some(part) { part.is_part_of(@registry) }

pub fn Comparison.new(
  take registry: Registry,
  take mirror: Listing,
  take rules: Rules? = none,
  up_to: UpTo? = none,
) -> Comparison {
  match take rules {
    some(given) => {
      part = Part(registry, given)
      diagnosis = diagnose_part(registry, part, mirror)
      Comparison { registry, mirror, part, up_to, diagnosis }
    }
    none => {
      diagnosis = diagnose(registry, mirror)
      Comparison { registry, mirror, part: none, up_to, diagnosis }
    }
  }
}

// What the mirror is meant to copy.
fn Comparison.followed(self) -> read Registry { @part?.followed else @registry }

fn Comparison.target(self) -> Target {
  position = @up_to?.position else @registry.head()
  Target { registry: @registry, followed: @followed(), position }
}

pub fn Comparison.repairs(self) -> List<Repair> { repairs.plan(@target(), @mirror) }

pub fn Comparison.recalls(self) -> List<Recall> { recalls.find(@target(), @mirror) }

pub fn Comparison.skips(self) -> Skips { skips.find(@followed(), @mirror, @diagnosis.fit.position) }

// How many files the lag alone leaves out of date. Those are right at the mirror's position, and
// have changed since.
pub fn Comparison.lagging_file_count(self) -> Int {
  position = @diagnosis.fit.position
  faulty = Set.of(@diagnosis.faults.map(fault => fault.id))
  @followed().timelines.count(
    (id, timeline) => timeline.past_entry(position) != timeline.latest() and not faulty.has(id)
  )
}

pub fn Comparison.unmatched_rules(self) -> List<Filter> {
  @part?.rules.unmatched(@registry.events) else []
}

// The mirror's entries that are foreign, or else those that are outside the rules.
fn Comparison.entries_with(self, cause: Cause) -> List<(FileId, Entry)> {
  @diagnosis.faults.filter_map(fault => {
    if fault.cause != cause { return none }
    (fault.id, fault.held else panic("lacking a file is correct at position 0"))
  })
}

pub fn Comparison.foreign_entries(self) -> List<Foreign> {
  foreign.explain(@registry.events, @entries_with(:foreign))
}

// An entry that's outside the rules.
pub data Outside { id: FileId, entry: Entry, reason: Exclusion }

pub fn Comparison.outside_entries(self) -> List<Outside> {
  part = @part else return []
  @entries_with(:outside).map(((id, entry)) => {
    reason =
      part.rules.entry_exclusion(id, entry) else panic("an entry outside the rules has a reason")
    Outside { id, entry, reason }
  })
}
