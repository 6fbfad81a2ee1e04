// The finished templates, as they're saved.
import json { Json }
import ./grouping { Grouping }
import ./template { Template }

// Lines and positions count from 1 here, as they do on the screen.
pub data Report is Json {
  lines_read: Size,
  threshold: Int,
  protected: List<Text>,
  templates: List<Entry>,
}

pub data Entry {
  id: Int,
  template: Text,
  count: Size,
  wildcards: List<Wildcard>,
  examples: List<Example>,
}

pub data Wildcard { position: Int, replaced: Text, at_line: Int }
pub data Example { line: Int, text: Text }

pub fn of(grouping: Grouping) -> Report {
  require grouping.is_finished()
  claim result.lines_read == grouping.lines.size
  claim result.templates.sum(entry => entry.count) == grouping.lines.size

  Report {
    lines_read: grouping.lines.size,
    threshold: grouping.rules.threshold,
    protected: grouping.rules.protected.keys().sorted(),
    templates: List.filled_by(grouping.templates.size, id => entry(grouping, id)),
  }
}

fn entry(grouping: Grouping, id: Size) -> Entry {
  claim result.count == grouping.templates[id].lines.size

  template = grouping.templates[id]
  Entry {
    id: id + 1,
    template: template.text(grouping.lines.size),
    count: template.lines.size,
    wildcards: wildcards(template, grouping.lines.size),
    examples: example_lines(template, grouping.lines.size)
      .map(line => Example { line: line + 1, text: grouping.lines[line] }),
  }
}

fn wildcards(template: Template, lines_read: Size) -> List<Wildcard> {
  var found = List<Wildcard>()
  for position, slot in template.slots {
    if slot.made_at(lines_read) is some(line) {
      found.push(Wildcard { position: position + 1, replaced: slot.word, at_line: line + 1 })
    }
  }

  found
}

// The first line and the last, and each that changed a position's form, since those show how the
// lines vary. A position changes at most twice: from a word to <#>, and from that to <*>.
fn example_lines(template: Template, lines_read: Size) -> List<Size> {
  var lines = template.slots.filter_map(slot => slot.differs_at)
  lines.append(template.slots.filter_map(slot => slot.made_at(lines_read)))
  lines.append([template.lines[0], template.lines[template.lines.size - 1]])
  lines.sort()
  lines.dedup()
  lines
}

pub fn Report.to_json(self) -> Text { json.pretty(json.encode(self)) + "\n" }
