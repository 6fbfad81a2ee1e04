import random
import ./helpers { Scrap, scrap_text, with_single_spaces }

// Writes a key as KEY=, and a word in its value as KEY>WORD.
fn described(line: Str) -> List<Text> {
  (found, layout) = split(line)
  List.filled_by(found.size, position => match layout.roles[position] {
    :key(key) => "{key}="
    :value(key) => "{found[key]}>{found[position]}"
    :other => copy found[position]
  })
}

test "signs separate words, but a run of : . and ' inside a word doesn't" {
  expect words("09:00:01 sshd[812]: can't open 'db.log' (code=13): failed.")
    == ["09:00:01", "sshd", "812", "can't", "open", "db.log", "code", "13", "failed"]
  expect words("..a:.'b.. ::1 c.=.d") == ["a:.'b", "1", "c", "d"]
  expect words(each("", " \t", `{}`, ":.'")).is_empty()
}

test "no other character is a sign" {
  char = Char(u8(each(0..=255)))
  is_apart = "=,;?&\"()[]\{} \t\n\r\x0c".contains("{char}")
  expect words("a{char}b").size == if is_apart { 2 } else { 1 }
  expect words("{char}").is_empty() == (is_apart or char is ':' | '.' | '\'')
}

test "a key's value is one word, or all that's in quotes" {
  expect described(`{"msg": "retry n=1 done", "job": {"id": 7}, "tok": "YWJj=="}`) == [
    "msg=", "msg>retry", "msg>n", "msg>1", "msg>done", "job=", "id=", "id>7", "tok=", "tok>YWJj",
  ]
  expect described(`a=b=c d='can't "go' e`) == ["a=", "a>b", "c", "d=", "d>can't", "d>go", "e"]
  expect described(`a="b c`) == ["a=", "a>b", "a>c"]
}

test "a key has no value unless a word or a quote starts it" {
  expect described(each("a= b", "a=.b", "a==b", `a=""b`, `"a":[b]`, `a= "b"`)) == ["a=", "b"]
  expect described(each("a =b", `"a" :b`, "'a': b", "a: b")) == ["a", "b"]
}

test "a backslash escapes nothing" {
  expect described(`a="b \"c\" d"`) == ["a=", "a>b", `a>\`, `c\`, "d"]
}

// The model follows "Fields" in README.md, one byte of the line at a time.
fn is_joiner(byte: u8) -> Bool { ":.'".has(byte) }

fn is_letter(byte: u8?) -> Bool {
  byte is some(it) and not it.is_space() and not `=,;?&"()[]{}`.has(it) and not is_joiner(it)
}

fn is_in_word(line: [u8], at: Int) -> Bool {
  byte = line.get(at) else return false
  if not is_joiner(byte) { return is_letter(byte) }
  is_letter(line[..at].last_where(it => not is_joiner(it)))
    and is_letter(line[at..].first_where(it => not is_joiner(it)))
}

fn is_second_of_pair(line: Str, at: Int) -> Bool {
  line.count(`"`) % 2 == 0 and line[..=at].count(`"`) % 2 == 0
}

// Returns the line's words as `described` does, and the values of the key `a`.
fn model(line: Str) -> (List<Text>, List<Text>) {
  var found = List<Text>(), own_values = List<Text>(), key = "", value = (0, 0)
  for start in 0..line.size {
    if not is_in_word(line, start) or is_in_word(line, start - 1) { continue }
    var end = start
    while is_in_word(line, end) { end += 1 }
    (word, rest) = (line[start..end], line[end..])
    if value.0 <= start < value.1 {
      found.push("{key}>{word}")
      if key == "a" and start == value.0 { own_values.push(word) }
    } else if rest.starts_with("=") or rest.starts_with(`":`) {
      found.push("{word}=")
      if rest.starts_with(`="`) and is_second_of_pair(line, end + 1) { continue }
      key = word
      first = line.size - if rest[0] == '=' { rest.size - 1 } else { rest[2..].trim_start().size }
      var last = first + 1
      if line.get(first) is some('"' | '\'') {
        while last < line.size and (line[last] != line[first] or is_in_word(line, last)) {
          last += 1
        }

        if key == "a" { own_values.push(line[first + 1..last]) }
      }

      value = (first, last)
    } else {
      found.push(word)
    }
  }

  (found, own_values)
}

fn check(line: Str) {
  (found, layout) = split(line)
  expect described(line) == model(line).0 and found == words(line)
  expect values(line, "a") == model(with_single_spaces(line)).1.map(value => copy value.bytes)
  expect layout.fill(found) == with_single_spaces(line)
}

test "any line splits as the model does, and can be put together again" (line: Text) { check(line) }

test "so does a line that's mostly keys, quotes and signs" (seed: u64) {
  var rng = random.new(seed)
  for _ in 0..200 {
    check(scrap_text(List.filled_by(rng.below(16), _ => Scrap.all[rng.below(Scrap.all.size)])))
  }
}

// Any text that can stand in double quotes. An apostrophe could start a value of its own.
fn quotable(edit rng: random.Rng) -> Text {
  scraps = Scrap.all.filter(scrap => scrap is not :member | :quote | :apostrophe)
  scrap_text(List.filled_by(rng.below(6), _ => scraps[rng.below(scraps.size)]))
}

test "no quoted text hides a later field, or takes its value, whatever it ends with" (seed: u64) {
  var rng = random.new(seed), line = "", expected = List<Text>()
  for index in 0..12 {
    (key, text) = ("key{index}", quotable(edit rng))
    (entry, value) = match rng.below(4) {
      0 => ("{key}=ok", copy "ok")
      1 => ("{key}=\"{text}\"", text)
      2 => ("\"{key}\": \"{text}\"", text)
      else => {
        line.add("\"{text}\" ")
        continue
      }
    }

    line.add("{entry} ")
    expected.push("{key}=")
    expected.append(words(value).map(word => "{key}>{word}"))
  }

  expect described(line).filter(word => word.contains("key")) == expected
}
