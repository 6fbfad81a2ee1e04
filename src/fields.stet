// Splits a line at signs as well as whitespace, and finds its keys and their values.

const signs = ascii_set(`=,;?&"()[]{}`)

// These are signs too, unless a run of them lies inside a word.
const joiners = ascii_set(":.'")

// The bytes of a line that one word takes.
data Span { start: Size, end: Size }

// A value names its key by position, since a key can be long and a value can have many words.
pub type Role = key(Text) | value(Size) | other

// All that's left of a line without the words that aren't keys. `gaps` has the signs and spaces
// before each word, and then those after the last.
pub data Layout { gaps: List<Text>, roles: List<Role> } where gaps.size == roles.size + 1

pub fn words(line: Str) -> List<Str> {
  text = line.trim()
  find_words(text).map(span => text[span.start..span.end])
}

pub fn is_one_word(text: Str) -> Bool { words(text) == [text] }

pub fn split(line: Str) -> (List<Str>, Layout) {
  text = line.trim()
  spans = find_words(text)
  found = spans.map(span => text[span.start..span.end])
  gaps = List.filled_by(spans.size + 1, position => {
    start = if position == 0 { 0 } else { spans[position - 1].end }
    squeeze(text, start, if position == spans.size { text.size } else { spans[position].start })
  })

  roles = find_roles(found, gaps)
  (found, Layout { gaps, roles })
}

pub fn has_key(line: Str, key: Str) -> Bool {
  line.contains(key) and split(line).1.roles.any(role => role is :key(name) and name == key)
}

fn find_words(line: [u8]) -> List<Span> {
  var spans = List<Span>(), may_go_on = false
  for at, byte in line {
    if byte.is_space() or signs.has(byte) {
      may_go_on = false
    } else if not joiners.has(byte) {
      if may_go_on {
        spans[spans.size - 1].end = at + 1
      } else {
        spans.push(Span { start: at, end: at + 1 })
      }

      may_go_on = true
    }
  }

  spans
}

// Returns the signs in start..end, with one space for each run of whitespace.
fn squeeze(line: [u8], start: Size, end: Size) -> Text {
  var gap = ""
  for at in start..end {
    if not line[at].is_space() {
      gap.push(line[at])
    } else if at == 0 or not line[at - 1].is_space() {
      gap.push(' ')
    }
  }

  gap
}

// Returns what's left of the gap where a value would start, or none if no key can come before it.
fn value_start(gap: [u8]) -> [u8]? {
  if gap.strip_prefix(`":`) is some(rest) { return rest.strip_prefix(" ") else rest }
  gap.strip_prefix("=")
}

fn find_roles(found: [Str], gaps: [Text]) -> List<Role> {
  require gaps.size == found.size + 1

  // `key` is the one whose value has the next word, and `quote` is the sign that ends that value.
  var roles = List<Role>(), key: Size? = none, quote: u8? = none
  for position, word in found {
    gap = gaps[position + 1].bytes
    if key is some(owner) {
      roles.push(:value(owner))
      if not (quote is some(sign) and not gap.has(sign)) { key = none }
    } else if value_start(gap) is some(start) {
      roles.push(:key(word))
      quote = start.first()
      if start.is_empty() or (start[0] is '"' | '\'' and not start[1..].has(start[0])) {
        key = position
      }
    } else {
      roles.push(:other)
    }
  }

  roles
}

// Returns the line that has this layout and these words.
pub fn Layout.fill(self, shown: [Str]) -> Text {
  require shown.size == @roles.size

  var text = copy @gaps[0]
  for position, word in shown {
    text.add(word)
    text.add(@gaps[position + 1])
  }

  text
}
