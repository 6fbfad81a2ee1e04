// Running back shows just what was there at the time.
part of grouping

// `then` is a grouping that stopped partway, and `now` is one that went on from there. It doesn't
// matter whether `then` ever had the later lines.
pub spec fn Grouping.goes_on_from(self, then: Grouping) -> Bool {
  then.homes.is_prefix_of(@homes)
    and then.rules.splitting == @rules.splitting
    and every line in 0..then.homes.size { @lines[line] == then.lines[line] }
}

// Asked about the moment at which `then` stopped, `now` gives the answers that `then` does.
pub proof fn running_back_shows_the_past(now: Grouping, then: Grouping) {
  require now.goes_on_from(then)

  spec moment = then.homes.size
  claim now.template_count(moment) == then.templates.size
  claim every id, was in then.templates { now.templates[id].looks_like(was, moment) }

  prove every id in 0..then.templates.size {
    id < now.templates.size and now.templates[id].looks_like(then.templates[id], moment)
  } by {
    template_is_as_it_was(now, then, id)
  }
}

proof fn template_is_as_it_was(now: Grouping, then: Grouping, id: Size) {
  require now.goes_on_from(then) and id < then.templates.size
  claim id < now.templates.size
    and now.templates[id].looks_like(then.templates[id], then.homes.size)

  moment = then.homes.size
  was = then.templates[id]
  prove now.homes[was.lines[0]] == id
  template = now.templates[id]
  lines_are_as_they_were(template, was, moment)
  prove every position in 0..was.slots.size {
    template.slots[position].looks_like(was.slots[position], moment)
  } by {
    slot_is_as_it_was(
      template.slots[position],
      was.slots[position],
      position,
      template.lines,
      was.lines,
      now.lines,
      then.lines,
      now.rules.splitting,
      moment,
    )
  }
}

proof fn lines_are_as_they_were(template: Template, was: Template, moment: Size) {
  require template.is_in_order() and was.is_in_order()
  require every line in was.lines { line < moment and template.lines.has(line) }
  require every line in template.lines { line >= moment or was.lines.has(line) }
  claim template.lines[..template.count(moment)] == was.lines

  same_members_sorted(template.lines[..template.count(moment)], was.lines, (a, b) => a < b)
}

proof fn slot_is_as_it_was(
  slot: Slot,
  was: Slot,
  position: Size,
  members: [Size],
  members_then: [Size],
  lines: [Text],
  lines_then: [Text],
  splitting: Splitting,
  moment: Size,
) {
  require slot.summarizes(position, members, lines, splitting)
    and was.summarizes(position, members_then, lines_then, splitting)
  require members.size > 0 and members_then.size > 0 and members[0] == members_then[0]
  require every line in members_then {
    line < moment
      and members.has(line)
      and word_at(lines, splitting, line, position)
        == word_at(lines_then, splitting, line, position)
  }

  require every line in members { line >= moment or members_then.has(line) }
  claim slot.looks_like(was, moment)

  prove was.differs_at
    == if slot.differs_at is some(at) and at < moment { slot.differs_at } else { none }
  prove was.plain_at == if slot.plain_at is some(at) and at < moment { slot.plain_at } else { none }
}

// So a line's score against a template is the one that it had when it was first read.
pub proof fn scores_are_as_they_were(
  template: Template,
  was: Template,
  moment: Size,
  words: [Str],
) {
  require template.looks_like(was, moment) and words.size == was.slots.size
  claim template.score(words, moment) == was.score(words, moment)

  // The slots compare alike one by one, so their tallies agree.
  prove every position in 0..words.size {
    template.slots[position].compare(words[position], moment)
      == was.slots[position].compare(words[position], moment)
  }

  prove template.tally(words, moment, :same) == was.tally(words, moment, :same)
}
