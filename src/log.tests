test "blank lines count, and the last line needs no ending" {
  expect read_lines("a\r\n\nb") == ["a", "", "b"]
  expect read_lines("a\n") == ["a"]
  expect read_lines("").is_empty()
}

test "bytes that aren't UTF-8 stay distinct" {
  expect read_lines(concat(["é", [0xe9], "\n", [0xe8]])) == [`é\xe9`, `\xe8`]
}

test "a line keeps its spaces and its case, beside bad bytes too" {
  other = each([u8('x')], [u8(0xff)])
  expect read_lines(concat(["\u{feff} Job\t OK \r\n", other]))[0] == " Job\t OK "
}

test "no line is lost, whatever its bytes" (bytes: List<u8>) {
  expect read_lines(concat([bytes, "\n"])).size == bytes.count(byte => byte == '\n') + 1
}

test "words lie between runs of spaces and tabs" {
  expect split("  login\tfailed:  user=ann ") == ["login", "failed:", "user=ann"]
  expect split(" ").is_empty()
}

test "any word with a digit is a number" {
  expect is_number(each("7", "10.0.0.1", "31ms", "sshd[88]:"))
  expect not is_number(each("failed", "-", "status=ok"))
}

test "a log's own escape counts as the byte that it spells" {
  expect not is_number(`r\xe9ussi`)
  expect is_number(each(`\x16`, `\xE9`, `xe9`, `\x9`, `\x9z`))
}

// With a backslash, a log could spell a whole escape itself, and that reads like the byte.
test "whatever its bytes, a word is a number just if the log has a digit in it" (bytes: List<u8>) {
  line = concat(["a ", bytes.filter(byte => byte is not '\n' | '\\')])
  expect split(read_lines(line)[0]).map(is_number)
    == line.words().map(word => word.any(byte => byte.is_digit()))
}

test "no byte's escape is a number, or hides a digit beside it" {
  byte = u8(each(0x80..=0xff))
  (before, after, has_own_digit) =
    each(("", "", false), (`\x`, "a", false), ("1", "", true), ("", "1", true), (`\x9`, "", true))
  expect is_number(read_lines(concat([before, [byte], after]))[0]) == has_own_digit
}
