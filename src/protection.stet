// What can be protected.

// `prefix` comes before its name in a sentence.
pub table Kind | prefix: Str {
  word         | ""
  field        | "the field "
}
