// What a template's text says of its lines.
part of grouping

// A line fits its template as that's shown at any later moment.
pub proof fn line_still_fits(grouping: Grouping, line: Size, lines_read: Size) {
  require line < lines_read <= grouping.homes.size
  claim grouping.templates[grouping.homes[line]].slots.size
    == words_of(grouping.lines, grouping.rules.splitting, line).size
  claim every position, slot in grouping.templates[grouping.homes[line]].slots {
    match slot.form(lines_read) {
      :literal => word_at(grouping.lines, grouping.rules.splitting, line, position) == slot.word
      :any_number => has_digit(word_at(grouping.lines, grouping.rules.splitting, line, position))
      :any_word => true
    }
  }
}

// A line fits its template's text at any later moment, both word by word, as the screen shows it,
// and as one string, as it's saved.
pub proof fn line_fits_the_text(grouping: Grouping, line: Size, lines_read: Size) {
  require line < lines_read <= grouping.homes.size

  spec template = grouping.templates[grouping.homes[line]]
  claim every position, slot in template.slots {
    word_fits(
      word_at(grouping.lines, grouping.rules.splitting, line, position),
      slot.text(lines_read),
    )
  }

  claim template.is_fitted_by(grouping.lines[line], template.text(lines_read), lines_read)
}

// With fields on, putting a line's words back in its template's wildcards gives that line, apart
// from the amount of whitespace. No key is ever a wildcard.
pub proof fn wildcards_give_the_line_back(grouping: Grouping, line: Size, lines_read: Size) {
  require line < lines_read <= grouping.homes.size and grouping.rules.splitting is :at_signs

  spec template = grouping.templates[grouping.homes[line]]
  spec own = fields.word_list(grouping.lines[line])
  spec restored = range_list(0, template.slots.size).map(position => {
    slot = template.slots[position]
    if slot.form(lines_read) is :literal { copy slot.text(lines_read).bytes } else { own[position] }
  })

  claim template.shape is :signed(layout)
    and layout.filled(restored) == fields.tidied(grouping.lines[line])
    and every position, role in layout.roles {
      if role is :key(name) { template.slots[position].text(lines_read) == name }
    }

  prove restored == own
  if template.shape is :signed(layout) {
    prove every member in template.lines {
      every position, role in layout.roles {
        if role is :key(name) { word_at(grouping.lines, :at_signs, member, position) == name }
      }
    } by {
      fields.keys_are_words(layout, grouping.lines[member])
    }
  }
}

// The text is no vaguer than it has to be. It has a wildcard only where the lines read so far
// differ, and <*> only where one of those has no number.
pub proof fn wildcards_are_needed(grouping: Grouping, id: Size, position: Size, lines_read: Size) {
  require id < grouping.templates.size and position < grouping.templates[id].slots.size

  spec template = grouping.templates[id]
  spec slot = template.slots[position]
  spec first = word_at(grouping.lines, grouping.rules.splitting, template.lines[0], position)
  claim if every line in template.lines {
    line >= lines_read or word_at(grouping.lines, grouping.rules.splitting, line, position) == first
  } {
    slot.text(lines_read) == first
  } else if every line in template.lines {
    line >= lines_read
      or has_digit(word_at(grouping.lines, grouping.rules.splitting, line, position))
  } {
    slot.text(lines_read) == "<#>"
  } else {
    slot.text(lines_read) == "<*>"
  }
}
