// The line that's blamed for a wildcard is the one that made it.
part of grouping

// The line that ends a word is the first of its template's lines to have another one there.
pub proof fn the_right_line_is_blamed(grouping: Grouping, id: Size, position: Size, blamed: Size) {
  require id < grouping.templates.size and position < grouping.templates[id].slots.size
  require grouping.templates[id].slots[position].differs_at == blamed
  claim blamed < grouping.homes.size and grouping.homes[blamed] == id
  claim word_at(grouping.lines, grouping.rules.splitting, blamed, position)
    != grouping.templates[id].slots[position].word
  claim any line in 0..blamed { grouping.homes[line] == id }
  claim every line in 0..blamed {
    if grouping.homes[line] == id {
      word_at(grouping.lines, grouping.rules.splitting, line, position)
        == grouping.templates[id].slots[position].word
    }
  }
}

// The line that's blamed for a <*> that replaced <#> is the first of its template's lines to have
// no number there.
pub proof fn the_right_line_ends_numbers(
  grouping: Grouping,
  id: Size,
  position: Size,
  lines_read: Size,
  blamed: Size,
) {
  require id < grouping.templates.size and position < grouping.templates[id].slots.size
  require grouping.templates[id].slots[position].has_lost_number(lines_read)
  require grouping.templates[id].slots[position].made_at(lines_read) == blamed
  claim blamed < grouping.homes.size and grouping.homes[blamed] == id
  claim not has_digit(word_at(grouping.lines, grouping.rules.splitting, blamed, position))
  claim every line in 0..blamed {
    if grouping.homes[line] == id {
      has_digit(word_at(grouping.lines, grouping.rules.splitting, line, position))
    }
  }
}
