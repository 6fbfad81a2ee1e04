// Turns the bytes of a log into lines, and a line into words.
part proofs/first_line

import ./codes
import ./utf16

// Returns every line, including the blank ones.
pub fn read_lines(bytes: [u8]) -> List<Text> {
  claim if bytes.utf8() is some(whole) { succeeds and are_lines_of(result, whole) }

  if utf16.has_byte_order_mark(bytes) { read_utf8(utf16.decode(bytes)) } else { read_utf8(bytes) }
}

fn read_utf8(bytes: [u8]) -> List<Text> {
  claim if bytes.utf8() is some(whole) { are_lines_of(result, whole) }

  // A log of nothing but its byte order mark has no lines.
  log = bytes.strip_prefix(codes.byte_order_mark) else bytes

  proof first_line_has_the_mark(bytes)

  // Its lines are those that the claim speaks of.
  prove if bytes.utf8() is some(whole) { whole.lines() == log.line_list() }

  // So each is UTF-8 if the whole is.
  prove if is_utf8(bytes) {
    every line in log.line_list() { is_utf8(line) }
  }

  // Most logs have nothing to drop or escape, and that's quicker to see of the whole than of each
  // line.
  if not codes.may_be_in(log) and bytes.utf8() is some(text) {
    proof codes.plain_log_is_kept(log)
    return text.lines().map(line => copy line)
  }

  var lines = List<Text>(), start = 0
  for index, line in log.lines() {
    // Each line so far has its own place.
    invariant lines.size == index

    // And it has been read as the claim says.
    invariant if is_utf8(bytes) {
      every at, text in lines { is_read_as(log.line_list()[at], text) }
    }

    has_bare_lf = log.get(start + line.size) == '\n'
    lines.push(read_line(line, has_bare_lf))
    start += line.size + if has_bare_lf { "\n".size } else { "\r\n".size }
  }

  lines
}

// Every line keeps its number. std's `lines` drops only the line endings, and a byte order mark at
// the start.
spec fn are_lines_of(lines: [Text], whole: Str) -> Bool {
  lines.size == whole.lines().size
    and every index, line in whole.lines() { is_read_as(line, lines[index]) }
}

// Nothing but codes is cut from a line or changed in it, apart from the CR of a line ending that
// they had split.
spec fn is_read_as(line: [u8], text: [u8]) -> Bool {
  plain = codes.outside_codes(line, line.size)
  text == plain or (plain.size < line.size and text + ['\r'] == plain)
}

fn read_line(line: [u8], has_bare_lf: Bool) -> Text {
  claim if is_utf8(line) { is_read_as(line, result) }

  prove if is_utf8(line) { is_utf8(codes.outside_codes(line, line.size)) } by {
    codes.stays_utf8(line, 0)
  }

  var plain = codes.strip(line)

  // CR LF ends a line even with codes between the two.
  if has_bare_lf and plain.size < line.size and plain.last() == '\r' { _ = plain.pop() }
  if plain.utf8() is some(text) { text } else { escape_invalid_bytes(plain) }
}

// Writes each byte that isn't UTF-8 as \xNN. One replacement character for them all would make
// different words look the same.
fn escape_invalid_bytes(bytes: [u8]) -> Text {
  var text = "", at = 0
  text.reserve(bytes.size)
  while at < bytes.size {
    if bytes.decode_char(at) is some((char, size)) {
      text.push_char(char)
      at += size
    } else {
      text.add("\\x{bytes[at].hex(2)}")
      at += 1
    }
  }

  text
}

pub fn split(line: Str) -> List<Str> {
  claim result == line.word_list()

  line.words().list()
}

// Returns true if the escape of a byte from 0x80 to 0xff starts here.
fn is_byte_escape_at(word: [u8], at: Int) -> Bool {
  0 <= at <= word.size - 4
    and word[at] == '\\'
    and word[at + 1] == 'x'
    and word[at + 2] is '8' | '9' | 'a'..='f'
    and word[at + 3] is '0'..='9' | 'a'..='f'
}

// Returns true if \u and four hex digits start here.
fn is_unicode_escape_at(word: [u8], at: Int) -> Bool {
  0 <= at <= word.size - 6
    and word[at] == '\\'
    and word[at + 1] == 'u'
    and word[at + 2..at + 6].all(byte => byte is '0'..='9' | 'a'..='f' | 'A'..='F')
}

spec fn is_hex(byte: u8) -> Bool { '0' <= byte <= '9' or 'a' <= byte <= 'f' }

spec fn spells_byte_escape(word: [u8], at: Int) -> Bool {
  0 <= at
    and at + 4 <= word.size
    and word[at] == '\\'
    and word[at + 1] == 'x'
    and is_hex(word[at + 2])
    and word[at + 2] >= '8'
    and is_hex(word[at + 3])
}

// \u and four hex digits, of either case, start here.
spec fn spells_unicode_escape(word: [u8], at: Int) -> Bool {
  0 <= at
    and at + 6 <= word.size
    and word[at] == '\\'
    and word[at + 1] == 'u'
    and every digit in at + 2..at + 6 { is_hex(word[digit]) or 'A' <= word[digit] <= 'F' }
}

// An escape stands for a letter or a sign, so its digits aren't the word's.
spec fn is_own_digit(word: [u8], at: Int) -> Bool {
  0 <= at < word.size
    and '0' <= word[at] <= '9'
    and not spells_byte_escape(word, at - 2)
    and not spells_byte_escape(word, at - 3)
    and every start in at - 5..at - 1 { not spells_unicode_escape(word, start) }
}

pub spec fn has_digit(word: [u8]) -> Bool {
  any at in 0..word.size { is_own_digit(word, at) }
}

pub spec fn is_word(word: [u8]) -> Bool {
  word.size > 0 and every byte in word { not byte.is_space() }
}

pub fn is_word_between_spaces(text: Str) -> Bool { text.words().first() == text }

// Times, ids, addresses and sizes all count as numbers, since they all have a digit.
pub inline fn is_number(word: Str) -> Bool {
  claim result == has_digit(word)

  // This runs for each word against each template, so it looks for escapes only after a backslash.
  for byte in word.bytes {
    if byte.is_digit() { return true }
    if byte == '\\' { return find_own_digit(word) }
  }

  false
}

fn find_own_digit(word: [u8]) -> Bool {
  claim result == has_digit(word)

  var at = 0
  while at < word.size {
    // No escape is under way, so a digit here is the word's own.
    invariant every start in at - 3..at { not spells_byte_escape(word, start) }
    invariant every start in at - 5..at { not spells_unicode_escape(word, start) }

    if word[at].is_digit() { return true }
    at += if is_unicode_escape_at(word, at) {
      6
    } else if is_byte_escape_at(word, at) {
      4
    } else {
      1
    }
  }

  false
}
