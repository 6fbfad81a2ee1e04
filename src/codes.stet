// Drops a line's color codes and byte order marks, which are no part of its words. Both are called
// codes here.
part proofs/stripped

pub const byte_order_mark = "\u{feff}"
const escape: u8 = 0x1b
const parameters = ascii_set("0123456789;:")

// The bytes in start..end are ESC [, any digits, ; and :, and then m or K. Or they're ESC (B,
// or U+FEFF.
spec fn is_code(line: [u8], start: Int, end: Int) -> Bool {
  if start < 0 or end < start + 3 or end > line.size { return false }
  if line[start] == 0x1b and line[start + 1] == '[' {
    line[end - 1] is 'm' | 'K'
      and every at in start + 2..end - 1 { line[at] is '0'..='9' | ';' | ':' }
  } else {
    end == start + 3
      and (line[start], line[start + 1], line[start + 2]) is (0x1b, '(', 'B') | (0xef, 0xbb, 0xbf)
  }
}

spec fn is_in_code(line: [u8], at: Int) -> Bool {
  any start in 0..=at {
    any end in at + 1..=line.size { is_code(line, start, end) }
  }
}

// The bytes before `end` that aren't in any code, in order.
pub spec fn outside_codes(line: [u8], end: Int) -> [u8] {
  if end <= 0 or end > line.size { return [] }
  outside_codes(line, end - 1) + if is_in_code(line, end - 1) { [] } else { [line[end - 1]] }
}

pub fn may_be_in(bytes: [u8]) -> Bool {
  claim result or is_plain(bytes)

  bytes.has(escape) or bytes.contains(byte_order_mark)
}

// What's left isn't searched again, so it may spell another code.
pub fn strip(line: [u8]) -> List<u8> {
  claim result == outside_codes(line, line.size)

  proof plain_line_is_kept(line)
  if not may_be_in(line) { return line }

  var plain = List<u8>(), at = 0
  plain.reserve(line.size)
  while at < line.size {
    invariant 0 <= at <= line.size
      and plain == outside_codes(line, at)
      and is_between_codes(line, at)

    if code_end(line, at) is some(end) {
      proof codes_are_skipped(line, at, end, end)
      at = end
    } else {
      plain.push(line[at])
      at += 1
    }
  }

  plain
}

// Returns none unless a code starts here.
fn code_end(line: [u8], start: Size) -> Size? {
  claim if result is some(end) { is_code(line, start, end) }
  claim every end in start..=line.size {
    if is_code(line, start, end) { result == end }
  }

  rest = line[start..]
  if rest.starts_with("\x1b(B") or rest.starts_with(byte_order_mark) { return start + 3 }
  if not rest.starts_with("\x1b[") { return none }
  last = line.skip(start + 2, parameters)
  if line.get(last) is some('m' | 'K') { last + 1 } else { none }
}
