// The protections that f has carried over to a splitting that can't see them. They still keep lines
// apart, so each is looked for as it was before.
import ./fields

// A field while fields are off, or a word that has signs while they're on.
pub type Protection = field(Text) | word(Text)

// What a line has of one protection: the key's values, or the places of the word. Lines that have
// different marks are never merged.
pub type Mark = values(List<List<u8>>) | places(List<Size>)

// Returns the line's mark for each of these.
pub fn marks(protections: [Protection], line: Str) -> List<Mark> {
  claim result.size == protections.size
  claim every index, protection in protections {
    match protection {
      :field(key) => result[index] is :values(found) and found == fields.values(line, key)
      :word(word) => result[index] is :places(found) and are_places(found, line, word)
    }
  }

  protections.map(protection => match protection {
    :field(key) => Mark.values(fields.values(line, key))
    :word(word) => Mark.places(places(line, word))
  })
}

spec fn are_places(found: [Size], line: [u8], word: [u8]) -> Bool {
  (every position in found { position < line.word_list().size })
    and every position, own in line.word_list() { found.has(position) == (own == word) }
}

// Returns the positions of this word in a line that's split only at spaces.
fn places(line: Str, word: Str) -> List<Size> {
  claim are_places(result, line, word)

  var found = List<Size>()
  for position, own in line.words().list() {
    if own == word { found.push(position) }
  }

  found
}
