// Turns the bytes of a log into lines, and a line into words.

// Returns every line, including the blank ones.
pub fn read_lines(bytes: [u8]) -> List<Text> {
  // Nothing is cut from a line or changed in it. std's `lines` drops only the line endings, and a
  // byte order mark.
  claim if bytes.utf8() is some(whole) { result == whole.lines() }

  if bytes.utf8() is some(text) { return owned_lines(text) }
  owned_lines(escape_invalid_bytes(bytes))
}

fn owned_lines(text: Str) -> List<Text> { text.lines().map(line => copy line) }

// Writes each byte that isn't UTF-8 as \xNN. One replacement character for them all would make
// different words look the same.
fn escape_invalid_bytes(bytes: [u8]) -> Text {
  var text = "", at = 0
  while at < bytes.size {
    if bytes.decode_char(at) is some((char, size)) {
      text.push_char(char)
      at += size
    } else {
      text.add("\\x{bytes[at].hex(2)}")
      at += 1
    }
  }

  text
}

pub fn split(line: Str) -> List<Str> {
  claim result == line.word_list()

  line.words().list()
}

pub spec fn has_digit(word: [u8]) -> Bool {
  any byte in word { '0' <= byte <= '9' }
}

pub spec fn is_word(word: [u8]) -> Bool {
  word.size > 0 and every byte in word { not byte.is_space() }
}

pub fn is_one_word(text: Str) -> Bool { text.words().first() == text }

pub fn has_word(lines: [Text], word: Str) -> Bool { lines.any(line => line.words().has(word)) }

// Times, ids, addresses and sizes all count as numbers, since they all have a digit.
pub fn is_number(word: Str) -> Bool {
  claim result == has_digit(word)

  word.bytes.any(byte => byte.is_digit())
}
