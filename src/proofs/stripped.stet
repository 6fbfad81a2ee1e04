// What's left of a line without its codes.
part of codes

// No code starts before this offset and ends after it.
spec fn is_between_codes(line: [u8], at: Int) -> Bool {
  every start in 0..at {
    every end in at + 1..=line.size { not is_code(line, start, end) }
  }
}

proof fn codes_are_skipped(line: [u8], start: Int, end: Int, at: Int) {
  require is_code(line, start, end), start <= at <= end
  decreases at - start
  claim outside_codes(line, at) == outside_codes(line, start)

  if at > start { codes_are_skipped(line, start, end, at - 1) }
}

proof fn text_is_kept(line: [u8], start: Int, end: Int) {
  require 0 <= start <= end <= line.size, every at in start..end { not is_in_code(line, at) }
  decreases end - start
  claim outside_codes(line, end) == outside_codes(line, start) + line[start..end]

  if end > start { text_is_kept(line, start, end - 1) }
}

pub spec fn is_plain(bytes: [u8]) -> Bool {
  every at in 0..bytes.size {
    bytes[at] != 0x1b
      and not (at + 2 < bytes.size
        and bytes[at] == 0xef
        and bytes[at + 1] == 0xbb
        and bytes[at + 2] == 0xbf)
  }
}

pub proof fn plain_line_is_kept(line: [u8]) {
  claim if is_plain(line) { outside_codes(line, line.size) == line }

  if is_plain(line) { text_is_kept(line, 0, line.size) }
}

proof fn part_is_plain(bytes: [u8], start: Int, end: Int) {
  require is_plain(bytes), 0 <= start <= end <= bytes.size
  claim is_plain(bytes[start..end])
}

pub proof fn plain_log_is_kept(log: [u8]) {
  require is_plain(log)
  decreases log.size
  claim every line in log.line_list() { outside_codes(line, line.size) == line }

  end = log.find_or_end('\n')
  plain_line_is_kept(log)
  part_is_plain(log, 0, end)
  if end > 0 { part_is_plain(log, 0, end - 1) }
  if end < log.size { plain_log_is_kept(log[end + 1..]) }
}

// Each character is either dropped whole or kept whole.
pub proof fn stays_utf8(line: [u8], at: Int) {
  require 0 <= at <= line.size, is_utf8(line), not is_continuation_byte(line, at)
  require is_utf8(outside_codes(line, at))
  decreases line.size - at
  claim is_utf8(outside_codes(line, line.size))

  if at < line.size {
    next = at + utf8_width(line[at])
    if not is_in_code(line, at) {
      text_is_kept(line, at, next)
      utf8_join(outside_codes(line, at), line[at..next])
    }

    stays_utf8(line, next)
  }
}
