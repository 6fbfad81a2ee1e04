// The finished templates, as they're saved.
part proofs/saved

import json { Json }
import ./grouping { Grouping, Rules, line_fits_the_text }
import ./shape { Splitting }
import ./template { Template, word_at }

// Lines and positions count from 1 here, as they do on the screen. What's none is left out, so a
// grouping without fields says nothing of them, unless f has left some protected.
pub data Report is Json {
  lines_read: Size,
  threshold: Int,
  protected: List<Text>,
  fields: Bool?,
  protected_fields: List<Text>?,
  templates: List<Entry>,
}

pub data Entry {
  id: Int,
  template: Text,
  count: Size,
  wildcards: List<Wildcard>,
  examples: List<Example>,
}

pub data Wildcard { position: Int, field: Text? = none, replaced: Text, at_line: Int }
pub data Example { line: Int, text: Text }

// The report has the grouping's rules, and a true entry for each of its templates.
pub spec fn Report.describes(self, grouping: Grouping) -> Bool {
  @lines_read == grouping.lines.size
    and @threshold == grouping.rules.threshold
    and @has_fields_of(grouping.rules)
    and (every word: Text { @protected.has(word) == grouping.rules.protected.has(word) })
    and @templates.size == grouping.templates.size
    and every id, saved in @templates {
      saved.id == id + 1 and saved.describes(grouping.templates[id], grouping.lines)
    }
}

pub spec fn Report.has_fields_of(self, rules: Rules) -> Bool {
  if rules.splitting is :at_spaces and rules.protected_fields.is_empty() {
    return @fields is none and @protected_fields is none
  }

  (if rules.splitting is :at_signs { @fields == true } else { @fields is none })
    and @protected_fields is some(keys)
    and every key: Text { keys.has(key) == rules.protected_fields.has(key) }
}

pub spec fn Entry.describes(self, template: Template, lines: [Text]) -> Bool {
  @count == template.lines.size
    and template.is_spelled_by(@template, lines.size)
    and (every line in template.lines {
      line < lines.size and template.is_fitted_by(lines[line], @template, lines.size)
    })
    and are_wildcards_of(@wildcards, template, lines.size)
    and are_examples_of(@examples, template, lines)
}

// Each wildcard is listed once, with the first line's word and the line that gave it its last form.
pub spec fn are_wildcards_of(listed: [Wildcard], template: Template, lines_read: Size) -> Bool {
  listed.strictly_sorted((a, b) => a.position < b.position)
    and (every wildcard in listed { wildcard.is_in(template, lines_read) })
    and every position, slot in template.slots {
      slot.form(lines_read) is :literal
        or any wildcard in listed { wildcard.position == position + 1 }
    }
}

pub spec fn Wildcard.is_in(self, template: Template, lines_read: Size) -> Bool {
  template.slots.get(@position - 1) is some(slot)
    and slot.form(lines_read) is not :literal
    and @field == template.shape.key_of_value(@position - 1)
    and @replaced == slot.word
    and 1 <= @at_line <= lines_read
    and slot.is_made_by(@at_line - 1, slot.form(lines_read))
}

// The examples are just the lines that are worth showing, in order, each as the log has it.
pub spec fn are_examples_of(listed: [Example], template: Template, lines: [Text]) -> Bool {
  listed.strictly_sorted((a, b) => a.line < b.line)
    and (every example in listed {
      1 <= example.line <= lines.size
        and template.lines.has(example.line - 1)
        and is_worth_showing(template, example.line - 1)
        and example.text == lines[example.line - 1]
    })
    and every line in template.lines {
      if is_worth_showing(template, line) {
        any example in listed { example.line == line + 1 }
      }
    }
}

pub spec fn is_worth_showing(template: Template, line: Size) -> Bool {
  line == template.lines.first()
    or line == template.lines.last()
    or any slot in template.slots { slot.is_changed_by(line) }
}

pub fn of(grouping: Grouping) -> Report {
  require grouping.is_finished()
  claim result.lines_read == grouping.lines.size
  claim result.templates.sum(entry => entry.count) == grouping.lines.size
  claim result.describes(grouping)

  has_fields = grouping.rules.splitting is :at_signs
  Report {
    lines_read: grouping.lines.size,
    threshold: grouping.rules.threshold,
    protected: grouping.rules.protected.keys().sorted(),
    fields: if has_fields { true } else { none },
    protected_fields: if has_fields or not grouping.rules.protected_fields.is_empty() {
      grouping.rules.protected_fields.keys().sorted()
    } else {
      none
    },
    templates: List.filled_by(grouping.templates.size, id => entry(grouping, id)),
  }
}

fn entry(grouping: Grouping, id: Size) -> Entry {
  require grouping.is_finished()
  claim result.id == id + 1 and result.describes(grouping.templates[id], grouping.lines)

  template = grouping.templates[id]
  text = template.text(grouping.lines.size)
  prove every line in template.lines {
    template.is_fitted_by(grouping.lines[line], text, grouping.lines.size)
  } by {
    line_fits_the_text(grouping, line, grouping.lines.size)
  }

  Entry {
    id: id + 1,
    template: text,
    count: template.lines.size,
    wildcards: wildcards(template, grouping.lines.size),
    examples: examples(template, grouping.lines),
  }
}

fn wildcards(template: Template, lines_read: Size) -> List<Wildcard> {
  claim are_wildcards_of(result, template, lines_read)

  var found = List<Wildcard>()
  for position, slot in template.slots {
    if slot.made_at(lines_read) is some(line) {
      found.push(Wildcard {
        position: position + 1,
        field: template.shape.key_of_value(position).map(key => copy key),
        replaced: slot.word,
        at_line: line + 1,
      })
    }
  }

  found
}

fn examples(template: Template, lines: [Text]) -> List<Example> {
  proved require any splitting: Splitting { template.summarizes(lines, splitting) }
  proved require every line in template.lines { line < lines.size }
  claim are_examples_of(result, template, lines)

  example_lines(template, lines.size).map(line => Example { line: line + 1, text: lines[line] })
}

// The first line and the last, and each that changed a position's form, since those show how the
// lines vary. A position changes at most twice: from a word to <#>, and from that to <*>.
fn example_lines(template: Template, lines_read: Size) -> List<Size> {
  proved require every line in template.lines { line < lines_read }
  proved require every slot in template.slots {
    (if slot.differs_at is some(line) { template.lines.has(line) })
      and if slot.plain_at is some(line) { template.lines.has(line) }
  }

  claim result.strictly_sorted((a, b) => a < b)
  claim every line in result {
    template.lines.has(line) and is_worth_showing(template, line)
  }

  claim every line in template.lines {
    if is_worth_showing(template, line) { result.has(line) }
  }

  var lines = template.slots.filter_map(slot => slot.differs_at)
  lines.append(template.slots.filter_map(slot => slot.made_at(lines_read)))
  lines.append([template.lines[0], template.lines[template.lines.size - 1]])
  lines.sort()
  lines.dedup()
  lines
}

pub fn Report.to_json(self) -> Text {
  claim json.means(result, self)

  json.pretty(json.encode(self)) + "\n"
}
