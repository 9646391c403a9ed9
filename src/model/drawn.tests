// The inputs that the generated tests draw, and how each is spelled.

// There are few of each, so that events often meet. The last of each isn't ASCII.
pub table Package | word: Str {
  p               | "p"
  q               | "\u{440}"
}

pub table Version | word: Str {
  v1              | "v1"
  v2              | "v2"
  v3              | "v2\u{200b}"
}

pub table Checksum | word: Str {
  a                | "a"
  b                | "b"
  c                | "\u{1f4e6}"
}

pub type Step =
  | publish(Package, Version, Checksum)
  | withdraw(Package, Version)
  | restore(Package, Version)
  | remove(Package, Version)
  | remove_package(Package)

pub fn Step.line(self) -> Text {
  match self {
    :publish(package, version, checksum) => "publish {package.word} {version.word} {checksum.word}"
    :withdraw(package, version) => "withdraw {package.word} {version.word}"
    :restore(package, version) => "restore {package.word} {version.word}"
    :remove(package, version) => "remove {package.word} {version.word}"
    :remove_package(package) => "remove-package {package.word}"
  }
}

// Each step comes with the number of serials that are left unused before it.
pub type History = List<(Step, u8)>

pub type ShortHistory = History where it.size <= 8

// Each pattern comes with the names that it matches, so the model has no matching to get wrong.
pub table PackagePattern | word: Str | matched: Str {
  p                      | "p"       | "p"
  q                      | "\u{440}" | "q"
  around_p               | "*p*"     | "p"
  star                   | "*"       | "p q"
  misspelled             | "P"       | ""
}

pub table FilePattern | word: Str | matched: Str {
  omitted             | ""        | "v1 v2 v3"
  v1                  | "v1"      | "v1"
  v2                  | "v2"      | "v2"
  after_v2            | "v2*"     | "v2 v3"
  before_2            | "*2"      | "v2"
  star                | "*"       | "v1 v2 v3"
  misspelled          | "v?"      | ""
}

pub type Rule = filter(is_include: Bool, PackagePattern, FilePattern) | drop_withdrawn | blank
pub type RuleList = List<Rule> where it.any(rule => rule is not :blank)

pub fn Rule.line(self) -> Text {
  match self {
    :filter(is_include, package, file) =>
      "{if is_include { "include" } else { "exclude" }} {package.word} {file.word}".trim()
    :drop_withdrawn => "drop-withdrawn"
    :blank => ""
  }
}

// Every file that a step can name, in order.
pub fn all_files() -> List<Text> {
  Package.all.flat_map(package => Version.all.map(version => "{package.word} {version.word}"))
}
