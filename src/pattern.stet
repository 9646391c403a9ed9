// A pattern for a whole name. `*` matches any run of characters, and any other matches only itself.

// The text before, between and after the stars.
type Pieces = List<Text> where it.size > 0

pub type Pattern { pieces: Pieces }

pub fn Pattern.new(word: Str) -> Pattern {
  Pattern { pieces: word.split('*').map(piece => copy piece) }
}

pub Pattern is Shown {
  fn text(self) -> Text { @pieces.join("*") }
}

pub fn Pattern.has_star(self) -> Bool { @pieces.size > 1 }

// Each name that matches starts with this.
pub fn Pattern.prefix(self) -> Str { @pieces[0] }

// Each name that matches ends with this.
pub fn Pattern.suffix(self) -> Str { @pieces[@pieces.size - 1] }

// Each name that matches contains this. It's the longest piece between two stars, if there is one.
pub fn Pattern.middle(self) -> Str {
  if not @has_star() { return "" }
  @pieces[1..@pieces.size - 1].max_by(piece => piece.size) else ""
}

pub fn Pattern.matches(self, name: [u8]) -> Bool {
  if not @has_star() { return name == @prefix().bytes }
  if not name.starts_with(@prefix()) or not name.ends_with(@suffix()) { return false }

  // Taking each piece as early as possible leaves the most room for the rest.
  var from = @prefix().size
  for index in 1..@pieces.size - 1 {
    gap = name[from..].find_bytes(@pieces[index]) else return false
    from += gap + @pieces[index].size
  }

  from + @suffix().size <= name.size
}
