// A listing says which files are being served. Each line is `PACKAGE FILE CHECKSUM [withdrawn]`.
import ./words

pub data FileId { package: Text, name: Text }
pub data Entry { checksum: Text, is_withdrawn: Bool = false }
pub type Listing = Map<FileId, Entry>

pub FileId is Ordered

pub FileId is Shown {
  fn text(self) -> Text { "{@package} {@name}" }
}

pub Entry is Shown {
  fn text(self) -> Text {
    if @is_withdrawn { "{@checksum} withdrawn" } else { @checksum }
  }
}

pub table Problem | message: Str {
  malformed       | "expected PACKAGE FILE CHECKSUM, and then `withdrawn` or nothing"
  conflicting     | "an earlier line says something else about this file"
}

pub spec fn is_named(id: FileId, package: [u8], name: [u8]) -> Bool {
  id.package.bytes == package and id.name.bytes == name
}

// A line with these words gives the file this entry.
spec fn lists(parts: [List<u8>], id: FileId, entry: Entry) -> Bool {
  parts.size == if entry.is_withdrawn { 4 } else { 3 }
    and is_named(id, parts[0], parts[1])
    and entry.checksum.bytes == words.normalized(parts[2])
    and if entry.is_withdrawn { parts[3] == "withdrawn".bytes }
}

pub fn add_line(edit listing: Listing, line: [u8]) {
  spec parts = line.word_list()

  // No line is passed over, and none hides an earlier one.
  claim if succeeds and parts.size > 0 {
    any id, entry in listing { lists(parts, id, entry) }
  }

  claim every id, entry in old listing { listing.get(id) == entry }

  // No entry is made up.
  claim every id, entry in listing { (old listing).has(id) or lists(parts, id, entry) }

  // A good line about a new file is never refused.
  claim every id: FileId, entry: Entry {
    if words.is_printable(line) and lists(parts, id, entry) and not (old listing).has(id) {
      succeeds
    }
  }

  (package, name, checksum, is_withdrawn) = match words.of(line) {
    [] => return
    [package, name, checksum] => (package, name, checksum, false)
    [package, name, checksum, "withdrawn"] => (package, name, checksum, true)
    else => fail Problem.malformed
  }

  id = FileId { package, name }
  entry = Entry { checksum: words.checksum(checksum), is_withdrawn }

  // Keeping either line could hide a bad checksum in the other.
  if listing.get(id) is some(earlier) and earlier != entry { fail Problem.conflicting }
  listing.put(id, entry)
}
