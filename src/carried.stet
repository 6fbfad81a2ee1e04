// The protections that f has carried over to a splitting that can't see them. They still keep lines
// apart, so each is looked for as it was before.
import ./fields

// A field while fields are off, or a word that has signs while they're on.
pub type Protection = field(Text) | word(Text)

// What a line has of one protection: the key's values, or the places of the word. Lines that have
// different marks are never merged.
pub type Mark = values(List<List<Text>>) | places(List<Size>)

// Returns the line's mark for each of these.
pub fn marks(protections: [Protection], line: Str) -> List<Mark> {
  protections.map(protection => match protection {
    :field(key) => Mark.values(fields.values(line, key))
    :word(word) => Mark.places(places(line, word))
  })
}

// Returns the positions of this word in a line that's split only at spaces.
fn places(line: Str, word: Str) -> List<Size> {
  var found = List<Size>()
  for position, own in line.words().list() {
    if own == word { found.push(position) }
  }

  found
}
