// What can be protected, and how that keeps a line out of a template.

// `prefix` comes before its name in a sentence.
pub table Kind | prefix: Str {
  word         | ""
  field        | "the field "
}

pub data Protection { kind: Kind, name: Text }

// Why a line is kept out of a template. It borrows its words, since a line can have a bar for each
// of thousands of templates, and a word can have megabytes.
pub data Bar {
  // The protection that's given as the reason.
  kind: Kind,
  name: Str,
  // The word that stands against a protected one.
  rival: Str = "",
  // The leftmost position at which a protection keeps the line out. One that f has carried over has
  // no position, so where that's the reason, this is another's or none.
  position: Size?,
}
