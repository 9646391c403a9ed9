// Reads a section out of a printed report, for the tests of several modules.

// The section whose title line has this start, as it's printed with the blank line before it. It's
// "" if there's none.
pub fn section_of(report: Str, title: Str) -> Text {
  paragraph = report.split_text("\n\n").first_where(part => part.starts_with(title)) else return ""
  "\n{paragraph.trim_suffix("\n")}\n"
}

// That section's lines, without its title or its indentation.
pub fn lines_under(report: Str, title: Str) -> List<Text> {
  section = section_of(report, title)
  if section.is_empty() { return [] }
  section.lines()[2..].map(line => line.trim_prefix("  "))
}
