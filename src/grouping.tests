import random
import ./helpers {
  FieldLine, Line, Scrap, Word, charge_log, field_lines, field_rules, grouped, grouped_by,
  line_text, retry_log, scrap_text, set_of, sshd_log, status_log, with_single_spaces, wordless_log,
}

fn summary(grouping: Grouping, lines_read: Size) -> List<Text> {
  grouping.templates[..grouping.template_count(lines_read)].map(
    template => "{template.count(lines_read)} {template.text(lines_read)}"
  )
}

const jobs: [Str; 4] = ["job 1 has passed", "job 2 has passed", "job 3 has failed", "disk is full"]

test "successes and failures land in one template until a word is protected" {
  expect summary(grouped(jobs), 4) == ["3 job <#> has <*>", "1 disk is full"]
  expect summary(grouped(jobs, [each("passed", "failed")]), 4)
    == ["2 job <#> has passed", "1 job 3 has failed", "1 disk is full"]
}

test "a score that just reaches the threshold is enough" {
  expect grouped(jobs, threshold: 66).homes == [0, 0, 0, 1]
  expect grouped(jobs, threshold: 67).homes == [0, 0, 1, 2]
}

test "the highest score wins, and the older template wins a tie" {
  expect grouped(["a b c d e", "a b x y z", "a b c y z"]).homes == [0, 1, 1]
  expect grouped(["a b c d", "a b x y", "a b c y"]).homes == [0, 1, 0]
}

test "a line that's kept out of the best template goes to the next best" {
  expect grouped(["a b c d ok", "a x y d no", "a b c d no"], ["ok"]).homes == [0, 1, 1]
}

test "blank lines share a template" { expect grouped(["", "a", " \t"]).homes == [0, 1, 0] }

// The model keeps nothing but each template's lines, and works everything out from those.
fn is_code(word: Word) -> Bool { word is :fine_code | :error_code }

fn model_percent(members: [Line]) -> Int {
  var same = 0, compared = 0
  for position, word in members[0] {
    if members.all(member => is_code(member[position])) { continue }
    compared += 1
    if members.all(member => member[position] == word) { same += 1 }
  }

  if compared == 0 { 100 } else { 100 * same / compared }
}

fn differ_in_protected(a: Line, b: Line, protected: [Word]) -> Bool {
  for position, word in a {
    if word != b[position] and (protected.has(word) or protected.has(b[position])) { return true }
  }

  false
}

fn model_summary(members: [Line]) -> Text {
  var parts = List<Str>()
  for position, word in members[0] {
    column = members.map(member => member[position])
    wildcard = if column.all(is_code) { "<#>" } else { "<*>" }
    parts.push(if column.all(other => other == word) { word.text } else { wildcard })
  }

  "{members.size} {parts.join(" ")}"
}

fn check_against_model(lines: [Line], protected: [Word], threshold: Percent) {
  texts = lines.map(line_text)
  grouping = grouped(texts.map(text => text[..]), protected.map(word => word.text), threshold)
  var model = List<List<Line>>()
  for index, line in lines {
    var scores = List<(Size, Int, Bool)>()
    for id, members in model {
      if members[0].size != line.size { continue }
      is_kept_out = members.any(member => differ_in_protected(member, line, protected))
      scores.push((id, model_percent(members + [line]), is_kept_out))
    }

    scores.sort_by(((id, percent, _)) => (-percent, id))
    expect scores == grouping.candidates(index)
      .map(it => (it.template, Int(it.score.percent()), it.bar?.position is not none))

    winner =
      scores.first_where(((_, percent, is_kept_out)) => percent >= threshold and not is_kept_out)
    home = if winner is some((id, _, _)) { id } else { model.size }
    model.grow_to(home + 1, [])
    model[home].push(line)
    expect grouping.homes[index] == home
    expect summary(grouping, index + 1) == model.map(members => model_summary(members))
    expect grouping.templates.sum(template => template.count(index + 1)) == index + 1
  }
}

test "every moment of a finished grouping agrees with a plain model" (
  lines: List<Line>,
  protected: List<Word>,
  threshold: Percent,
) {
  check_against_model(lines, protected, threshold)
}

test "a long log of similar lines agrees with the model" (seed: u64, protected: Word?) {
  var rng = random.new(seed), lines = List<Line>()
  for _ in 0..40 {
    lines.push(List.filled_by(4, _ => Word.all[rng.below(Word.all.size)]))
  }

  check_against_model(lines, if protected is some(word) { [word] } else { [] }, 10 * rng.below(7))
}

fn summary_with_fields(text: Str, threshold: Percent = 60) -> List<Text> {
  grouping = grouped_by(text.lines(), Rules { threshold, splitting: :at_signs })
  summary(grouping, grouping.lines.size)
}

test "with fields, a template's text keeps its keys and signs" {
  expect summary_with_fields(charge_log)
    == [`2 {"ts":"<#>","event":"charge","result":"<*>","ms":<#>}`]
  expect summary_with_fields(status_log) == ["4 user=<*> status=<#> took=<#>"]
  expect summary_with_fields(sshd_log) == ["2 <#> sshd[<#>]: can't open 'db.log' (code=<#>): <*>."]
  expect summary_with_fields(retry_log)
    == [`3 {"msg": "retry n=1 <*>", "job": {"id": <#>}, "tok": "<*>=="}`]
}

test "lines with other keys, signs or spaces never merge, but the amount of space is ignored" {
  text = "user=ann ok\nhost=ann ok\nuser=ann, ok\nuser= ann ok\nuser=bob\t ok"
  expect summary_with_fields(text, threshold: 0)
    == ["2 user=<*> ok", "1 host=ann ok", "1 user=ann, ok", "1 user= ann ok"]
  expect summary_with_fields("a1=x\na2=x\n\ta1=x ", threshold: 0) == ["2 a1=x", "1 a2=x"]
}

test "lines with no words are told apart by their signs" {
  expect summary_with_fields(wordless_log) == [`2 {}`, "1 ", "1 []"]
}

test "a protected key holds wherever it is in a line" {
  lines = [
    "a code='not found' code=1",
    "b code='not found' code=1",
    "a code='not found' code=2",
    "a code='not ready' code=1",
  ]

  rules = Rules { threshold: 0, protected_fields: set_of(["code"]), splitting: :at_signs }

  expect summary(grouped_by(lines, rules), 4)
    == ["2 <*> code='not found' code=1", "1 {lines[2]}", "1 {lines[3]}"]
}

fn have_one_shape(a: FieldLine, b: FieldLine) -> Bool {
  a.frame == b.frame and a.frame.keys.all(key => a.words[key] == b.words[key])
}

fn protected_values(line: FieldLine, rules: Rules) -> List<Word> {
  var values = List<Word>()
  for position, word in line.words {
    if line.frame.key_of[position] is some(key)
        and rules.protected_fields.has(line.words[key].text) {
      values.push(word)
    }
  }

  values
}

test "with fields, every moment of a grouping agrees with the model" (seed: u64) {
  var rng = random.new(seed), model = List<List<FieldLine>>()
  (lines, rules) = (field_lines(edit rng, 30), field_rules(edit rng))
  texts = lines.map(line => line.text())
  grouping = grouped_by(texts.map(text => text[..]), rules)
  protected = Word.all.filter(word => rules.protected.has(word.text))
  for index, line in lines {
    var scores = List<(Size, Int, Bool)>()
    for id, members in model {
      if not have_one_shape(members[0], line) { continue }
      is_kept_out = members.any(member => {
        differ_in_protected(member.words, line.words, protected)
          or protected_values(member, rules) != protected_values(line, rules)
      })

      scores.push((id, model_percent((members + [line]).map(it => copy it.words)), is_kept_out))
    }

    scores.sort_by(((id, percent, _)) => (-percent, id))
    expect scores == grouping.candidates(index)
      .map(it => (it.template, Int(it.score.percent()), it.bar?.position is not none))

    home = scores.first_where(
      ((_, percent, is_kept_out)) => percent >= rules.threshold and not is_kept_out
    )?.0 else model.size
    model.grow_to(home + 1, [])
    model[home].push(line)
    expect summary(grouping, index + 1) == model.map(members => {
      plain = model_summary(members.map(it => copy it.words))
      "{members.size} {members[0].frame.fill(plain.words().list()[1..])}"
    })
  }
}

test "with fields off, a protected key still holds wherever it is in a line" {
  lines = [
    "a code='not found' code=1",
    "code='not\t found' b code=1",
    "a code='not found' code=2",
    "a code='not ready' code=1",
    "a code=not code='found 1'",
    "a has no code",
    "b has no code=",
  ]

  expect grouped_by(lines, Rules { threshold: 0 }).templates.size == 1
  rules = Rules { threshold: 0, protected_fields: set_of(["code"]) }
  expect grouped_by(lines, rules).homes == [0, 0, 1, 2, 3, 4, 4]
}

test "with fields on, a protected word that has signs still keeps lines apart" {
  lines = ["a=1 a=2", "a=1 a=3", "a=2 a=1", "a=2 a=3", "a=11 a=3"]
  rules = Rules { protected: set_of(["a=1"]), splitting: :at_signs }
  expect summary(grouped_by(lines, rules), 5) == ["2 a=1 a=<#>", "1 a=2 a=1", "2 a=<#> a=3"]
}

// The words of each value of this key, by the frame that the line was made from.
fn model_values(line: FieldLine, key: Str) -> List<List<Word>> {
  var values = Map<Size, List<Word>>()
  for position, word in line.words {
    if line.frame.key_of[position] is some(at) and line.words[at].text == key {
      values.get_or_insert(at, []).push(word)
    }
  }

  values.values()
}

fn differ_in_carried(a: FieldLine, b: FieldLine, rules: Rules) -> Bool {
  if rules.splitting is :at_spaces {
    return rules.protected_fields.any(key => model_values(a, key) != model_values(b, key))
  }

  (text, other_text) = (a.text(), b.text())
  for position, word in text.words().list() {
    other = other_text.words().list()[position]
    if word != other and (rules.protected.has(word) or rules.protected.has(other)) { return true }
  }

  false
}

test "a protection that's carried over bars just the lines that differ in it" (seed: u64) {
  var rng = random.new(seed)
  lines = field_lines(edit rng, 20)
  texts = lines.map(line => line.text())
  var rules = Rules { threshold: 10 * rng.below(8), splitting: each(Splitting.all) }
  for _ in 0..1 + rng.below(2) {
    at = rng.below(lines.size)
    pieces = texts[at].words().list()
    match rules.splitting {
      :at_spaces => rules.protected_fields.add(lines[at].words[rng.below(3)].text)
      :at_signs => rules.protected.add(pieces[rng.below(pieces.size)])
    }
  }

  grouping = grouped_by(texts.map(text => text[..]), rules)
  for index, line in lines {
    candidates = grouping.candidates(index)
    for candidate in candidates {
      template = grouping.templates[candidate.template]
      members = template.lines.filter(member => member < index).map(member => copy lines[member])
      differs = members.any(member => differ_in_carried(member, line, rules))
      expect (candidate.bar is not none) == (differs or candidate.bar?.position is not none)
      if candidate.template == grouping.homes[index] { expect not differs }
    }

    best = candidates.first_where(it => it.score.percent() >= rules.threshold and it.bar is none)
    expect grouping.homes[index] == (best?.template else grouping.template_count(index))
  }
}

test "a protected field keeps apart just the lines that were written with different values" (
  seed: u64,
) {
  // A few short values, made of so few scraps that they're often nearly the same.
  var rng = random.new(seed), lines = List<Text>(), written = List<List<Text>>()
  quotable = Scrap.all.filter(scrap => scrap is not :member | :quote | :apostrophe)
  scraps = List.filled_by(3, _ => quotable[rng.below(quotable.size)]) + [:space]
  for _ in 0..30 {
    values = List.filled_by(rng.below(3), _ => {
      scrap_text(List.filled_by(rng.below(4), _ => scraps[rng.below(scraps.size)]))
    })

    pattern = [`key="_"`, "key='_'", `"key": "_",`][rng.below(3)]
    line = values.map(value => pattern.replace("_", value)).join(" ")

    // Every line has as many words, so with fields off, only its values can keep it apart.
    lines.push("job ".repeat(12 - line.words().count()) + line)
    written.push(values.map(value => with_single_spaces("<{value}>")))
  }

  splitting = each(Splitting.all)
  rules = Rules { threshold: 0, protected_fields: set_of(["key"]), splitting }
  homes = grouped_by(lines.map(line => line[..]), rules).homes
  for a in 0..lines.size {
    for b in 0..a {
      if written[a] != written[b] {
        expect homes[a] != homes[b]
      } else if splitting is :at_spaces {
        expect homes[a] == homes[b]
      }
    }
  }
}
