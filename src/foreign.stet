// Works out what's wrong with an entry that the registry never listed.
import ./journal { Event }
import ./listing { Entry, FileId }

pub type Reason =
  | unknown_checksum
  | never_withdrawn     // The file did have this checksum, so only the mark can be wrong.
  | belongs_to(FileId)  // This is the first file that was published with the checksum.

pub data Foreign { id: FileId, entry: Entry, reason: Reason }

// Each of the entries has to be foreign. They're taken together, to read the journal only once.
pub fn explain(events: [Event], entries: [(FileId, Entry)]) -> List<Foreign> {
  owners = owners_of(events, entries.map(((_, entry)) => entry.checksum))
  entries.map(((id, entry)) => Foreign {
    id,
    entry,
    reason: reason_for(id, owners[entry.checksum]),
  })
}

// For each of these checksums, the files that it was published as.
fn owners_of(events: [Event], checksums: [Text]) -> Map<Text, Set<FileId>> {
  var owners = Map.of(checksums, checksum => (checksum, Set<FileId>()))
  for event in events {
    :publish(id, checksum) = event.action else continue
    if edit owners.get(checksum) is some(files) { files.add(id) }
  }

  owners
}

fn reason_for(id: FileId, owners: Set<FileId>) -> Reason {
  if owners.is_empty() { return :unknown_checksum }
  if owners.has(id) { :never_withdrawn } else { :belongs_to(owners.key_at(0)) }
}
