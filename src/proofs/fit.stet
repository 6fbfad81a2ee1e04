// What a template's text says of its lines.
part of grouping

// A line fits its template's text at any later moment, both word by word, as the screen shows it,
// and as one string, as it's saved.
pub proof fn line_fits_the_text(grouping: Grouping, line: Size, lines_read: Size) {
  require line < lines_read <= grouping.homes.size

  spec template = grouping.templates[grouping.homes[line]]
  claim every position, slot in template.slots {
    word_fits(word_at(grouping.lines, line, position), slot.text(lines_read))
  }

  claim line_fits(grouping.lines[line], template.text(lines_read))
}

// The text is no vaguer than it has to be. It has a wildcard only where the lines read so far
// differ, and <*> only where one of those has no number.
pub proof fn wildcards_are_needed(grouping: Grouping, id: Size, position: Size, lines_read: Size) {
  require id < grouping.templates.size and position < grouping.templates[id].slots.size

  spec template = grouping.templates[id]
  spec slot = template.slots[position]
  spec first = word_at(grouping.lines, template.lines[0], position)
  claim if every line in template.lines {
    line >= lines_read or word_at(grouping.lines, line, position) == first
  } {
    slot.text(lines_read) == first
  } else if every line in template.lines {
    line >= lines_read or has_digit(word_at(grouping.lines, line, position))
  } {
    slot.text(lines_read) == "<#>"
  } else {
    slot.text(lines_read) == "<*>"
  }
}
