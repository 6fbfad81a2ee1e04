// The protections that f has carried over to a splitting that can't see them: a field while fields
// are off, or a word that has signs while they're on. They still keep lines apart, so each is
// looked for as it was before.
import ./fields
import ./protection { Protection }

// What a line has of one protection: the key's values, or the places of the word. Lines that have
// different footprints are never merged.
pub type Footprint = values(List<List<u8>>) | places(List<Size>)

// Returns the line's footprint for each of these.
pub fn footprints(protections: [Protection], line: Str) -> List<Footprint> {
  claim result.size == protections.size
  claim every index, protection in protections {
    match protection.kind {
      :field => result[index] is :values(found) and found == fields.values(line, protection.name)
      :word => result[index] is :places(found) and are_places(found, line, protection.name)
    }
  }

  protections.map(protection => match protection.kind {
    :field => Footprint.values(fields.values(line, protection.name))
    :word => Footprint.places(places(line, protection.name))
  })
}

// Returns the index of the first protection that keeps lines with these footprints apart.
pub fn first_unshared(own: [Footprint], others: [Footprint]) -> Size? {
  require own.size == others.size
  claim (result is none) == (own == others)

  for index, footprint in own {
    if footprint != others[index] { return index }
  }

  none
}

spec fn are_places(found: [Size], line: [u8], word: [u8]) -> Bool {
  (every position in found { position < line.word_list().size })
    and every position, own in line.word_list() { found.has(position) == (own == word) }
}

// Returns the positions of this word in a line that's split only at spaces.
fn places(line: Str, word: Str) -> List<Size> {
  claim are_places(result, line, word)

  var found = List<Size>()
  for position, own in line.words().list() {
    if own == word { found.push(position) }
  }

  found
}
