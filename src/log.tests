import ./helpers { utf16_file }

test "blank lines count, and the last line needs no ending" {
  expect read_lines("a\r\n\nb") == ["a", "", "b"]
  expect read_lines("a\n") == ["a"]
  expect read_lines("").is_empty()
}

test "bytes that aren't UTF-8 stay distinct" {
  expect read_lines(concat(["é", [0xe9], "\n", [0xe8]])) == [`é\xe9`, `\xe8`]
}

test "a line keeps its spaces and its case, beside bad bytes too" {
  other = each([u8('x')], [u8(0xff)])
  expect read_lines(concat(["\u{feff} Job\t OK \r\n", other]))[0] == " Job\t OK "
}

test "no line is lost, whatever its bytes" (bytes: List<u8>) {
  // A space keeps them from being read as UTF-16, whose line endings take two bytes.
  start = if utf16.has_byte_order_mark(bytes) { " " } else { "" }
  expect read_lines(concat([start, bytes, "\n"])).size == bytes.count(byte => byte == '\n') + 1
}

// No piece of text ends in a way that the next could make into a code.
table Piece   | bytes: [u8]                | is_code: Bool {
  word        | "OK"                       | false
  space       | " "                        | false
  code_ending | "1;2m"                     | false
  wide_letter | "💾"                       | false
  bad_byte    | [0xe9]                     | false
  lone_return | "\r."                      | false
  spelled_out | `\033[31m`                 | false
  unfinished  | "\x1b[31 "                 | false
  clear       | "\x1b[2J"                  | false
  like_marks  | "\u{fefe}\u{fffe}\u{200b}" | false
  red         | "\x1b[1;31m"               | true
  green       | "\x1b[38:5:2m"             | true
  reset       | "\x1b[m"                   | true
  erase       | "\x1b[K"                   | true
  charset     | "\x1b(B"                   | true
  mark        | "\u{feff}"                 | true
}

test "a line loses its codes and nothing else, and keeps its number" (lines: List<List<Piece>>) {
  ending = each("\n", "\r\n")
  var log = List<u8>(), expected = List<Text>()
  for pieces in lines {
    var text = ""
    for piece in pieces {
      log.extend(piece.bytes)
      if not piece.is_code { text.add(piece.bytes.utf8() else `\xe9`) }
    }

    log.extend(ending)
    expected.push(text)
  }

  expect read_lines(log) == expected
  if lines.last() is some(last) and not last.is_empty() {
    unended = log[..log.size - ending.size]
    expect read_lines(unended) == if unended == "\u{feff}" { [] } else { expected }
  }
}

test "one other character in a code makes it text, unless that's a code too" {
  (before, after, allowed) = each(
    ("", "[1m", "\x1b"),
    ("\x1b", "1m", "["),
    ("\x1b[", "m", "0123456789;:"),
    ("\x1b[1", "", "mK"),
    ("", "(B", "\x1b"),
    ("\x1b", "B", "("),
    ("\x1b(", "", "B"),
  )

  for number in 0..256 {
    byte = u8(number)
    line = "<{before}{Char(byte)}{after}>"
    if allowed.has(byte) {
      expect read_lines(line) == ["<>"]
    } else if before == "\x1b[" and byte is 'm' | 'K' {
      expect read_lines(line) == ["<m>"]
    } else {
      expect read_lines(line).join("\n") == line
    }
  }
}

test "what's left of a line isn't searched again" {
  (start, end) = each(("\x1b[3", "1m"), ("\x1b", "[m"), ("\x1b(", "B"), ("\x1b", ""))
  code = each("\x1b[0m", "\u{feff}")
  expect read_lines("{start}{code}{end}") == [start + end]
}

test "a code can be anywhere, even inside a letter or between CR and LF" {
  log = "café ok\r\n\r\n💾\r\r\nend\r".bytes
  (at, code) = (each(0..=log.size), each("\x1b[K", "\u{feff}"))
  expect read_lines(concat([log[..at], code, log[at..]])) == ["café ok", "", "💾\r", "end\r"]
}

test "a mark alone is a blank line, unless it's the whole log" {
  expect read_lines("a\n\u{feff}") == ["a", ""]
  expect read_lines("\u{feff}\u{feff}") == [""]
  expect read_lines("\u{feff}").is_empty()
}

test "any text has the same lines in UTF-16 as in UTF-8" (parts: List<(Text, Piece)>) {
  ending = each("", "\n", "\r\n")
  text = parts.map(((other, piece)) => "{other}{piece.bytes.utf8_lossy()}{ending}").join("")
  expect read_lines(utf16_file(text.to_utf16(), each(false, true))) == read_lines("\u{feff}{text}")
}

fn is_refused(log: [u8]) -> Bool {
  _ = read_lines(log) catch _ { return true }
  false
}

test "UTF-16 is refused just if it has a byte left over, or a surrogate without its other half" {
  edges: [u16; 7] = [0x000a, 0xd7ff, 0xd800, 0xdbff, 0xdc00, 0xdfff, 0xe000]
  (count, is_big_endian) = (each(0..=4), each(false, true))
  for choice in 0..edges.size.pow(count) {
    units = List.filled_by(count, at => edges[choice / edges.size.pow(at) % edges.size])
    log = utf16_file(units, is_big_endian)
    expect is_refused(log) == (Text.from_utf16(units).to_utf16() != units)
    expect is_refused(log + [0])
  }
}

test "a log is UTF-16 only if it starts with the mark" {
  expect read_lines("o\x00k\x00\n\x00") == ["o\x00k\x00", "\x00"]
  expect read_lines(concat(["a\n", [0xff, 0xfe], "b"])) == ["a", `\xff\xfeb`]
  expect read_lines([0xff]) == [`\xff`] and read_lines([0xfe, 0xfe]) == [`\xfe\xfe`]
}

test "words lie between runs of spaces and tabs" {
  expect split("  login\tfailed:  user=ann ") == ["login", "failed:", "user=ann"]
  expect split(" ").is_empty()
}

test "any word with a digit is a number" {
  expect is_number(each("7", "10.0.0.1", "31ms", "sshd[88]:"))
  expect not is_number(each("failed", "-", "status=ok"))
}

test "a log's own escape counts as the byte that it spells" {
  expect not is_number(`r\xe9ussi`)
  expect is_number(each(`\x16`, `\xE9`, `xe9`, `\x9`, `\x9z`))
}

// With a backslash, a log could spell a whole escape itself, and that reads like the byte.
test "whatever its bytes, a word is a number just if the log has a digit in it" (bytes: List<u8>) {
  line = concat(["a ", bytes.filter(byte => byte is not '\n' | '\\')])
  expect split(read_lines(line)[0]).map(is_number)
    == codes.strip(line).words().map(word => word.any(byte => byte.is_digit()))
}

test "no byte's escape is a number, or hides a digit beside it" {
  byte = u8(each(0x80..=0xff))
  (before, after, has_own_digit) =
    each(("", "", false), (`\x`, "a", false), ("1", "", true), ("", "1", true), (`\x9`, "", true))
  expect is_number(read_lines(concat([before, [byte], after]))[0]) == has_own_digit
}

// Spells all but ASCII as JSON does.
fn escaped(text: Str, is_upper: Bool) -> Text {
  text.to_utf16()
    .map(unit => {
      if unit < 0x80 { return "{Char(u8(unit))}" }
      `\u` + if is_upper { unit.hex(4).upper_ascii() } else { unit.hex(4) }
    })
    .join("")
}

test "escaping a word's letters doesn't change whether it's a number" (parts: List<(Text, Char)>) {
  is_upper = each(false, true)
  for (text, char) in parts {
    word = "{char}{text}{char}".replace(`\`, "")
    expect is_number(escaped(word, is_upper)) == word.bytes.any(byte => byte.is_digit())
  }
}

test "only a whole \\u escape hides its digits, and it hides no others" {
  expect not is_number(each(`\u0000`, `\u043E\u0448`, `\\u00e9`, `\xe9\u00e9\xe9`, `\ud83d\udcbe`))
  expect is_number(each(`\u00e`, `\u00eg`, `\u\u00e`, `\U00e9`, `u00e9`, `1\u00e9`, `\u00e90`))
}
