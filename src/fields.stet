// Splits a line at signs as well as whitespace, and finds its keys and their values.
part proofs/refilled

const signs = ascii_set(`=,;?&"()[]{}`)

// These are signs too, unless a run of them lies inside a word.
const joiners = ascii_set(":.'")

// The bytes of a line that one word takes.
data Span { start: Size, end: Size }

// Where a key's value lies. It has the words after `key`, up to and including `last`, so it has
// none if those are the same. It begins at `start` in the gap after the key, and stops at `end` in
// the gap after `last`.
data Extent { key: Size, last: Size, start: Size, end: Size }

// A value names its key by position, since a key can be long and a value can have many words.
pub type Role = key(Text) | value(Size) | other

// All that's left of a line without the words that aren't keys. `gaps` has the signs and spaces
// before each word, and then those after the last.
pub type Layout { pub readonly gaps: List<Text>, pub readonly roles: List<Role> }
  claim @gaps.size == @roles.size + 1
  claim every role in @roles {
    if role is :value(key) { key < @roles.size and @roles[key] is :key(_) }
  }

spec data Stretch { start: Int, end: Int }

spec fn is_joining(byte: u8) -> Bool { byte is ':' | '.' | '\'' }

spec fn is_plain(byte: u8) -> Bool {
  byte is not '=' | ',' | ';' | '?' | '&' | '"' | '(' | ')' | '[' | ']' | '{' | '}'
    and not is_joining(byte)
    and not byte.is_space()
}

// Where the words of line[..end] are. Two plain bytes are in one word just if there's nothing but
// joiners between them.
spec fn stretches(line: [u8], end: Int) -> [Stretch] {
  claim every stretch in result { 0 <= stretch.start < stretch.end <= min(end, line.size) }
  claim every at in 1..result.size { result[at - 1].end <= result[at].start }
  claim every stretch in result {
    every at in stretch.start..stretch.end { not line[at].is_space() }
  }

  if end <= 0 or end > line.size { return [] }
  before = stretches(line, end - 1)
  if not is_plain(line[end - 1]) { return before }
  if before.last() is some(last) and every at in last.end..end - 1 { is_joining(line[at]) } {
    before[..before.size - 1] + [Stretch { start: last.start, end }]
  } else {
    before + [Stretch { start: end - 1, end }]
  }
}

pub spec fn word_list(line: [u8]) -> List<List<u8>> {
  text = line.trim()
  stretches(text, text.size).map(stretch => text[stretch.start..stretch.end])
}

// line[..end], with one space for each run of whitespace.
spec fn single_spaced(line: [u8], end: Int) -> [u8] {
  if end <= 0 or end > line.size { return [] }
  before = single_spaced(line, end - 1)
  if not line[end - 1].is_space() { return before + [line[end - 1]] }
  if end > 1 and line[end - 2].is_space() { before } else { before + [' '] }
}

// The line, apart from the amount of whitespace.
pub spec fn tidied(line: [u8]) -> [u8] { single_spaced(line.trim(), line.trim().size) }

// The first `count` of these words, and the gaps around them.
spec fn woven(gaps: [Text], shown: [List<u8>], count: Int) -> [u8] {
  if count < 0 or count > shown.size or count >= gaps.size { return [] }
  if count == 0 { return gaps[0].bytes }
  woven(gaps, shown, count - 1) + shown[count - 1] + gaps[count].bytes
}

pub spec fn Layout.filled(self, shown: [List<u8>]) -> [u8] { woven(@gaps, shown, shown.size) }

spec fn follows_key(gap: [u8]) -> Bool { gap.starts_with("=") or gap.starts_with(`":`) }

// What's left of the gap after a key, from where its value starts.
spec fn opening(gap: [u8]) -> [u8] {
  if gap.starts_with(`": `) {
    gap[3..]
  } else if gap.starts_with(`":`) {
    gap[2..]
  } else if gap.starts_with("=") {
    gap[1..]
  } else {
    gap
  }
}

spec fn quotes_in(gaps: [Text]) -> Int { gaps.sum(gap => gap.bytes.count(byte => byte == '"')) }

// The line's " pair off from the left, and the gap at `at` starts with = and the second of a pair.
spec fn ends_pair(gaps: [Text], at: Int) -> Bool {
  0 <= at < gaps.size
    and gaps[at].starts_with(`="`)
    and quotes_in(gaps) % 2 == 0
    and quotes_in(gaps[..at]) % 2 == 1
}

// If the word at `key` is a key, its value has the word at `position`.
spec fn reaches(gaps: [Text], key: Int, position: Int) -> Bool {
  if not (0 <= key < position < gaps.size) or ends_pair(gaps, key + 1) { return false }
  start = opening(gaps[key + 1])
  if start.is_empty() { return position == key + 1 }
  start[0] is '"' | '\''
    and not start[1..].has(start[0])
    and every later in key + 2..position + 1 { not gaps[later].bytes.has(start[0]) }
}

// A word is in the value of just the key that reaches it. Any other is a key if = or ": follows it.
spec fn has_role(roles: [Role], gaps: [Text], position: Int, word: [u8]) -> Bool {
  0 <= position < min(roles.size, gaps.size - 1)
    and (every key in 0..position {
      (roles[position] is :value(owner) and owner == key)
        == (roles[key] is :key(_) and reaches(gaps, key, position))
    })
    and match roles[position] {
      :value(key) => key < position
      :key(name) => name == word and follows_key(gaps[position + 1])
      :other => not follows_key(gaps[position + 1])
    }
}

// This is the line's layout: it has all but the line's words, and knows the role of each.
pub spec fn Layout.is_of(self, line: [u8]) -> Bool {
  opaque
  @roles.size == word_list(line).size
    and @filled(word_list(line)) == tidied(line)
    and every position, word in word_list(line) { has_role(@roles, @gaps, position, word) }
}

pub fn words(line: Str) -> List<Str> {
  claim result == word_list(line)

  text = line.trim()
  find_words(text).map(span => text[span.start..span.end])
}

pub fn is_word_between_signs(text: Str) -> Bool { words(text) == [text] }

pub fn split(line: Str) -> (List<Str>, Layout) {
  claim result.0 == word_list(line)
    and result.1.roles.size == result.0.size
    and result.1.is_of(line)

  (found, layout, _) = parse(line, wanted: none)
  (found, layout)
}

// Also returns where the values of the `wanted` key lie.
fn parse(line: Str, wanted: Str?) -> (List<Str>, Layout, List<Extent>) {
  claim result.0 == word_list(line)
    and result.1.roles.size == result.0.size
    and result.1.is_of(line)

  text = line.trim()
  spans = find_words(text)
  found = spans.map(span => text[span.start..span.end])
  gaps = List.filled_by(spans.size + 1, position => {
    start = if position == 0 { 0 } else { spans[position - 1].end }
    squeeze(text, start, if position == spans.size { text.size } else { spans[position].start })
  })

  proof gaps_and_words_give_the_line(text, gaps, word_list(line), spans.size)
  (roles, extents) = find_roles(found, gaps, wanted)
  (found, Layout { gaps, roles }, extents)
}

pub fn has_key(line: Str, key: Str) -> Bool {
  line.contains(key) and split(line).1.roles.any(role => role is :key(name) and name == key)
}

// Returns true if the line has this word somewhere that only signs set it apart.
pub fn touches_sign(line: Str, word: Str) -> Bool {
  line.contains(word)
    and line.words().any(piece => piece != word and piece.contains(word) and words(piece).has(word))
}

// Returns each value that this key has in the line, with one space for each run of whitespace.
pub fn values(line: Str, key: Str) -> List<List<u8>> {
  if not line.contains(key) { return [] }
  (found, layout, extents) = parse(line, wanted: key)
  extents.map(extent => extent.text(found, layout.gaps))
}

fn Extent.text(self, found: [Str], gaps: [Text]) -> List<u8> {
  var text = List<u8>(), start = @start
  for position in @key + 1..=@last {
    text.extend(gaps[position].bytes[start..])
    text.extend(found[position])
    start = 0
  }

  text.extend(gaps[@last + 1].bytes[start..@end])
  text
}

spec fn are_at(spans: [Span], expected: [Stretch]) -> Bool {
  spans.size == expected.size and every at, span in spans {
    span.start == expected[at].start and span.end == expected[at].end
  }
}

fn find_words(line: [u8]) -> List<Span> {
  claim are_at(result, stretches(line, line.size))

  var spans = List<Span>(), may_go_on = false
  for at, byte in line {
    // The words so far are right, and the last may go on if only joiners have followed it.
    invariant are_at(spans, stretches(line, at))
    invariant may_go_on
      == (spans.last() is some(last)
        and every between in last.end..at { is_joining(line[between]) })

    if byte.is_space() or signs.has(byte) {
      may_go_on = false
    } else if not joiners.has(byte) {
      if may_go_on {
        spans[spans.size - 1].end = at + 1
      } else {
        spans.push(Span { start: at, end: at + 1 })
      }

      may_go_on = true
    }
  }

  spans
}

// Returns the signs in start..end, with one space for each run of whitespace.
fn squeeze(line: [u8], start: Size, end: Size) -> Text {
  require start <= end <= line.size
  claim single_spaced(line, start) + result.bytes == single_spaced(line, end)

  var gap = ""
  for at in start..end {
    if not line[at].is_space() {
      gap.push(line[at])
    } else if at == 0 or not line[at - 1].is_space() {
      gap.push(' ')
    }
  }

  gap
}

// Returns where in the gap a value would start, or none if no key can come before it.
fn value_start(gap: [u8]) -> Size? {
  claim match result {
    some(start) => follows_key(gap) and start <= gap.size and gap[start..] == opening(gap)
    none => not follows_key(gap)
  }

  if gap.starts_with(`":`) {
    return if gap.get(2) == ' ' { 3 } else { 2 }
  }

  if gap.starts_with("=") { 1 } else { none }
}

fn count_quotes(gap: [u8]) -> Size { gap.count(byte => byte == '"') }

// Says of each gap whether it starts with = and a quote that closes, as after `"/login?next`.
fn find_pair_ends(gaps: [Text]) -> List<Bool> {
  claim result.size == gaps.size and every at in 0..gaps.size { result[at] == ends_pair(gaps, at) }

  var ends = List.filled(gaps.size, false), is_open = false
  for at, gap in gaps {
    invariant is_open == (quotes_in(gaps[..at]) % 2 == 1)
    invariant ends.size == gaps.size and every done in 0..at {
      ends[done] == (gaps[done].starts_with(`="`) and quotes_in(gaps[..done]) % 2 == 1)
    }

    ends[at] = is_open and gap.starts_with(`="`)
    if count_quotes(gap) % 2 == 1 { is_open = not is_open }
  }

  // With one quote left over, there's no telling which of them are pairs.
  if is_open { List.filled(gaps.size, false) } else { ends }
}

// Returns where the value of this key lies, or none if it has none. `start` is where one would
// begin in the gap after the key.
fn find_value(gaps: [Text], key: Size, start: Size) -> Extent? {
  require key + 1 < gaps.size and start <= gaps[key + 1].size
  proved require gaps[key + 1].bytes[start..] == opening(gaps[key + 1])
    and not ends_pair(gaps, key + 1)
  claim if result is some(extent) { extent.key == key }
  claim every position in key + 1..gaps.size - 1 {
    reaches(gaps, key, position) == (result is some(extent) and position <= extent.last)
  }

  word_count = gaps.size - 1
  quote = gaps[key + 1].get(start) else {
    return if key + 1 < word_count { Extent { key, last: key + 1, start, end: 0 } } else { none }
  }

  if quote is not '"' | '\'' { return none }

  // A quote that's never closed takes the rest of the line.
  var last = key, skipped = start + 1
  while last + 1 < word_count and not gaps[last + 1].bytes[skipped..].has(quote) {
    invariant key <= last < word_count and skipped == if last == key { start + 1 } else { 0 }

    (last, skipped) = (last + 1, 0)
  }

  Extent {
    key,
    last,
    start: start + 1,
    end: skipped + gaps[last + 1].bytes[skipped..].find_or_end(quote),
  }
}

// Returns the role of each word, and where the values of the `wanted` key lie.
fn find_roles(found: [Str], gaps: [Text], wanted: Str?) -> (List<Role>, List<Extent>) {
  require gaps.size == found.size + 1
  claim result.0.size == found.size
  claim every position, word in found { has_role(result.0, gaps, position, word) }

  pair_ends = find_pair_ends(gaps)

  // `latest` is the last value that was found.
  var roles = List<Role>(), extents = List<Extent>(), latest: Extent? = none
  roles.reserve(found.size)
  for position, word in found {
    invariant roles.size == position
    invariant if latest is some(extent) { extent.key < position }
    invariant every owner in 0..position {
      every later in position..found.size {
        (latest is some(extent) and extent.key == owner and later <= extent.last)
          == (roles[owner] is :key(_) and reaches(gaps, owner, later))
      }
    }

    if latest is some(extent) and position <= extent.last {
      roles.push(:value(extent.key))
    } else if value_start(gaps[position + 1]) is some(start) {
      roles.push(:key(word))
      if pair_ends[position + 1] { continue }
      latest = find_value(gaps, position, start)
      if wanted == word and latest is some(extent) { extents.push(extent) }
    } else {
      roles.push(:other)
    }
  }

  (roles, extents)
}

// Returns the line that has this layout and these words.
pub fn Layout.fill(self, shown: [Str]) -> Text {
  require shown.size == @roles.size
  claim result == @filled(shown.map(word => copy word.bytes))

  var text = copy @gaps[0]
  for position, word in shown {
    text.add(word)
    text.add(@gaps[position + 1])
  }

  text
}
