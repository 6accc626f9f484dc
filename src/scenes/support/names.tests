// Members' names, for the tests that generate them.

// Between them, these make names that differ in case, accents or spacing, and addresses.
pub table NamePart | text: Str {
  lower            | "jo"
  upper            | "JO"
  accented         | "ö"
  accent           | "o\u{308}"
  space            | " "
  wide_space       | "\u{3000}"
  at               | "@"
  domain           | "x.org"
  slash            | "/"
}

pub type DrawnName = List<NamePart> where 1 <= it.size <= 3

pub type DrawnNames = List<DrawnName> where it.size <= 5

pub fn spelled(name: DrawnName) -> Text { name.map(part => part.text).join("") }
