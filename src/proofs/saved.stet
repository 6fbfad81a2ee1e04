// What follows for a report that describes a grouping, as `of` claims that its result does.
part of report

// Every <*> that's saved was made by a line at which n stops, and that line is among its examples.
pub proof fn each_loss_is_a_stop_and_an_example(
  saved: Report,
  grouping: Grouping,
  id: Size,
  position: Size,
) {
  require grouping.is_finished() and saved.describes(grouping)
  require id < grouping.templates.size and position < grouping.templates[id].slots.size
  require grouping.templates[id].slots[position].form(grouping.lines.size) is :any_word
  claim any wildcard in saved.templates[id].wildcards {
    wildcard.position == position + 1
      and (if grouping.losses() returns stops { stops.has(wildcard.at_line - 1) })
      and any example in saved.templates[id].examples { example.line == wildcard.at_line }
  }

  template = grouping.templates[id]
  prove saved.templates[id].describes(template, grouping.lines)
  if saved.templates[id].wildcards.first_where(each => each.position == position + 1)
      is some(wildcard) {
    prove template.lines.has(wildcard.at_line - 1)
  }
}

// No saved wildcard stands for a protected word, in any line of its template.
pub proof fn no_protected_word_is_hidden(saved: Report, grouping: Grouping, line: Size) {
  require grouping.is_finished() and saved.describes(grouping) and line < grouping.lines.size
  claim every wildcard in saved.templates[grouping.homes[line]].wildcards {
    every word in saved.protected {
      word_at(grouping.lines, grouping.rules.splitting, line, wildcard.position - 1) != word
    }
  }

  template = grouping.templates[grouping.homes[line]]
  prove every word in saved.protected { grouping.rules.protected.has(word) }
  prove every position, slot in template.slots {
    slot.differs_at is none or every word in grouping.rules.protected {
      word_at(grouping.lines, grouping.rules.splitting, line, position) != word
    }
  }
}
