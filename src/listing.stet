// A listing says which files are being served. Each line is `PACKAGE FILE CHECKSUM [withdrawn]`.
import ./words

pub data FileId { package: Text, name: Text }
pub data Entry { checksum: Text, is_withdrawn: Bool = false }
pub type Listing = Map<FileId, Entry>

pub FileId is Ordered

pub FileId is Shown {
  fn text(self) -> Text { "{@package} {@name}" }
}

pub Entry is Shown {
  fn text(self) -> Text {
    if @is_withdrawn { "{@checksum} withdrawn" } else { @checksum }
  }
}

pub table Problem | message: Str {
  malformed       | "expected PACKAGE FILE CHECKSUM, and then `withdrawn` or nothing"
  conflicting     | "an earlier line says something else about this file"
}

pub fn add_line(edit listing: Listing, line: [u8]) {
  (package, name, checksum, is_withdrawn) = match words.of(line) {
    [] => return
    [package, name, checksum] => (package, name, checksum, false)
    [package, name, checksum, "withdrawn"] => (package, name, checksum, true)
    else => fail Problem.malformed
  }

  id = FileId { package, name }
  entry = Entry { checksum: words.checksum(checksum), is_withdrawn }

  // Keeping either line could hide a bad checksum in the other.
  if listing.get(id) is some(earlier) and earlier != entry { fail Problem.conflicting }
  listing.put(id, entry)
}
