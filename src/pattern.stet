// A pattern for a whole name. `*` matches any run of characters, and any other matches only itself.

// The text before, between and after the stars.
type Pieces = List<Text> where it.size > 0

pub type Pattern { pieces: Pieces }

pub spec fn Pattern.is_spelled(self, word: [u8]) -> Bool {
  parts = word.parts('*')
  @pieces.size == parts.size and every index, piece in @pieces { piece.bytes == parts[index] }
}

pub fn Pattern.new(word: Str) -> Pattern {
  claim result.is_spelled(word)

  Pattern { pieces: word.split('*').map(piece => copy piece) }
}

pub fn Pattern.star() -> Pattern { Pattern { pieces: ["", ""] } }

pub Pattern is Shown {
  fn text(self) -> Text { @pieces.join("*") }
}

pub fn Pattern.has_star(self) -> Bool { @pieces.size > 1 }

// Each name that matches starts with this.
pub fn Pattern.prefix(self) -> Str { @pieces[0] }

// Each name that matches ends with this.
pub fn Pattern.suffix(self) -> Str { @pieces[@pieces.size - 1] }

// Each name that matches contains this. It's the longest piece between two stars, if there is one.
pub fn Pattern.middle(self) -> Str {
  if not @has_star() { return "" }
  @pieces[1..@pieces.size - 1].max_by(piece => piece.size) else ""
}

// The pieces from `index` on appear in order, from `from` on, and the last one ends the name.
spec fn follow(pieces: [Text], index: Int, name: [u8], from: Int) -> Bool {
  claim if result { pieces.last() is some(last) and name.ends_with(last) }
  decreases pieces.size - index

  piece = pieces.get(index) else return false
  if index == pieces.size - 1 {
    return from + piece.size <= name.size and name.ends_with(piece)
  }

  any at in from..=name.size {
    appears_at(name, piece, at) and follow(pieces, index + 1, name, at + piece.size)
  }
}

// The name is the pattern's pieces in order, with anything between them.
pub spec fn Pattern.describes(self, name: [u8]) -> Bool {
  first = @pieces[0]
  if @pieces.size == 1 { return name == first.bytes }
  name.starts_with(first) and follow(@pieces, 1, name, first.size)
}

proof fn each_appears(pieces: [Text], index: Int, name: [u8], from: Int) {
  require 0 <= index
  claim if follow(pieces, index, name, from) {
    every later in index..pieces.size - 1 {
      any at in 0..=name.size { appears_at(name, pieces[later], at) }
    }
  }

  decreases pieces.size - index

  if index < pieces.size - 1 {
    prove every next: Int {
      if follow(pieces, index + 1, name, next) {
        every later in index + 1..pieces.size - 1 {
          any at in 0..=name.size { appears_at(name, pieces[later], at) }
        }
      }
    } by {
      each_appears(pieces, index + 1, name, next)
    }
  }
}

// What an index can look a name up by.
pub spec fn Pattern.may_match(self, name: [u8]) -> Bool {
  name.starts_with(@prefix())
    and name.ends_with(@suffix())
    and any at in 0..=name.size { appears_at(name, @middle(), at) }
}

pub proof fn match_is_possible(pattern: Pattern, name: [u8]) {
  claim if pattern.describes(name) { pattern.may_match(name) }

  each_appears(pattern.pieces, 1, name, pattern.prefix().size)
}

pub fn Pattern.matches(self, name: [u8]) -> Bool {
  claim result == @describes(name)

  if not @has_star() { return name == @prefix().bytes }
  if not name.starts_with(@prefix()) or not name.ends_with(@suffix()) { return false }

  // Taking each piece as early as possible leaves the most room for the rest.
  var from = @prefix().size
  for index in 1..@pieces.size - 1 {
    invariant @describes(name) == follow(@pieces, index, name, from)

    gap = name[from..].find_bytes(@pieces[index]) else return false
    from += gap + @pieces[index].size
  }

  from + @suffix().size <= name.size
}
