import random
import ./app { App }
import ./log
import ./grouping { Grouping, Rules }
import ./template { Percent }

pub fn grouped(lines: [Str], protected: [Str] = [], threshold: Percent = 60) -> Grouping {
  grouped_by(lines, Rules { threshold, protected: set_of(protected) })
}

pub fn set_of(words: [Str]) -> Set<Text> { Set.of(words.map(word => copy word)) }

pub fn grouped_by(lines: [Str], rules: Rules) -> Grouping {
  var grouping = Grouping.new(lines.map(line => copy line), rules)
  while not grouping.is_finished() { grouping.group_next_line() }
  grouping
}

// With so few words, generated lines often resemble each other.
pub table Word | text: Str {
  job          | "job"
  ok           | "ok"
  failed       | "failed"
  star         | "<*>"
  fine_code    | "200"
  error_code   | "500"
}

pub type Line = List<Word> where it.size <= 4

pub fn line_text(line: Line) -> Text { line.map(word => word.text).join(" ") }

pub const job_log = """
  job 1 has passed
  job 2 has passed
  disk is full
  job 3 has failed
  job 4 has stalled
  job 5 has passed
  """

pub fn app_for(text: Str, take rules: Rules = Rules {}) -> App {
  App.new(log.read_lines(text), rules)
}

pub fn job_app() -> App { app_for(job_log) }

// This takes several slices to group, since its lines are so long.
pub fn large_log() -> Text { job_log.replace("job", "j".repeat(400_000)) }

// Its last position is a number, then <#>, and then <*>.
pub const backup_log = """
  backup of db finished with 0
  backup of db finished with 1
  backup of db finished with timeout
  backup of db finished with 0
  """

// Its last line loses both a word and a <#>.
pub const nightly_log = """
  nightly backup of db on host alpha took 12s
  nightly backup of db on host alpha took 15s
  nightly backup of db on host beta took forever
  """

pub const succeeded_class = "com.example.billing.events.PaymentSucceeded"
pub const failed_class = "com.example.billing.events.PaymentFailed"

pub fn billing_log() -> Text {
  "INFO worker emitted event {succeeded_class}\nINFO worker emitted event {failed_class}"
}

// The bytes of a UTF-16 file, with its byte order mark.
pub fn utf16_file(units: [u16], is_big_endian: Bool) -> List<u8> {
  var bytes = List<u8>()
  for unit in [u16(0xfeff)] + units {
    if is_big_endian { bytes.put_be16(unit) } else { bytes.put_le16(unit) }
  }

  bytes
}

// The pieces of a structured line. There are few, so that keys, quotes and runs of signs are
// common.
pub table Scrap | text: Str {
  a             | "a"
  b             | "b"
  digit         | "7"
  accent        | "é"
  equals        | "="
  member        | `":`
  quote         | `"`
  apostrophe    | "'"
  colon         | ":"
  dot           | "."
  comma         | ","
  brace         | "}"
  backslash     | `\`
  space         | " "
  tab           | "\t"
}

pub fn scrap_text(scraps: [Scrap]) -> Text { scraps.map(scrap => scrap.text).join("") }

pub fn with_single_spaces(line: Str) -> Text { line.words().list().join(" ") }

pub const charge_log = """
  \{"ts":"09:00:01","event":"charge","result":"ok","ms":261}
  \{"ts":"09:00:02","event":"charge","result":"failed","ms":3012}
  """

pub const status_log = """
  user=ann status=200 took=12ms
  user=bob status=500 took=900ms
  user=bob status=200 took=200ms
  user=cy status=503 took=7ms
  """

pub const sshd_log = """
  09:00:01 sshd[812]: can't open 'db.log' (code=13): failed.
  09:00:02 sshd[813]: can't open 'db.log' (code=2): retrying.
  """

pub const retry_log = """
  \{"msg": "retry n=1 done", "job": \{"id": 7}, "tok": "YWJj=="}
  \{"msg": "retry n=1 done", "job": \{"id": 8}, "tok": "ZGVm=="}
  \{"msg": "retry n=1 failed", "job": \{"id": 9}, "tok": "YWJj=="}
  """

pub const wordless_log = "\{}\n\n\{}\n[]"

// Where the four words of a line stand. `key_of` has the key's position for each word in a value.
pub table Frame | pattern: Str    | keys: [Size] | key_of: [Size?; 4] {
  bare          | "_ _ _ _"       | []           | [none, none, none, none]
  pairs         | "_=_ _=_"       | [0, 2]       | [none, 0, none, 2]
  json          | `{"_":_,"_":_}` | [0, 2]       | [none, 0, none, 2]
  quoted        | `_ _="_=_".`    | [1]          | [none, none, 1, 1]
  empty         | "_= _ _='_"     | [0, 2]       | [none, none, none, 2]
}

pub fn Frame.fill(self, words: [Str]) -> Text {
  var text = copy @pattern
  for word in words { text = text.replace_first("_", word) }
  text
}

pub data FieldLine { frame: Frame, words: Line }

pub fn FieldLine.text(self) -> Text { @frame.fill(@words.map(word => word.text)) }

// Lines in two frames, with so few keys that they often have the same shape.
pub fn field_lines(edit rng: random.Rng, count: Size) -> List<FieldLine> {
  frames = List.filled_by(2, _ => Frame.all[rng.below(Frame.all.size)])
  keys = List.filled_by(2, _ => Word.all[rng.below(Word.all.size)])
  List.filled_by(count, _ => {
    frame = frames[rng.below(2)]
    words = List.filled_by(4, position => {
      if frame.keys.has(position) {
        keys[rng.below(3) / 2]
      } else {
        Word.all[rng.below(Word.all.size)]
      }
    })

    FieldLine { frame, words }
  })
}

// Up to one protected word and two protected keys, under some threshold.
pub fn field_rules(edit rng: random.Rng) -> Rules {
  var rules = Rules { threshold: 10 * rng.below(8), splitting: :at_signs }
  for _ in 0..rng.below(2) { rules.protected.add(Word.all[rng.below(Word.all.size)].text) }
  for _ in 0..rng.below(3) {
    rules.protected_fields.add(Word.all[rng.below(Word.all.size)].text)
  }

  rules
}
