// A protection keeps lines apart, even once f has carried it over.
part of grouping

pub proof fn protected_words_keep_lines_apart(
  grouping: Grouping,
  a: Size,
  b: Size,
  position: Size,
  word: Text,
) {
  require a < grouping.homes.size and b < grouping.homes.size
  require grouping.rules.protected.has(word)
    and position < words_of(grouping.lines, grouping.rules.splitting, a).size
  require word_at(grouping.lines, grouping.rules.splitting, a, position) == word
    and word_at(grouping.lines, grouping.rules.splitting, b, position) != word
  claim grouping.homes[a] != grouping.homes[b]
}

// Lines that share a template have one layout, with the same words in the values of a protected
// key.
pub proof fn protected_fields_keep_lines_apart(grouping: Grouping, a: Size, b: Size) {
  require a < grouping.homes.size and b < grouping.homes.size
  require grouping.rules.splitting is :at_signs and grouping.homes[a] == grouping.homes[b]

  spec words = fields.word_list(grouping.lines[a])
  spec others = fields.word_list(grouping.lines[b])
  claim grouping.templates[grouping.homes[a]].shape is :signed(layout)
    and layout.is_of(grouping.lines[a])
    and layout.is_of(grouping.lines[b])
    and every position, role in layout.roles {
      if role is :value(key)
          and any name in grouping.rules.protected_fields { name == words[key] } {
        words[position] == others[position]
      }
    }

  template = grouping.templates[grouping.homes[a]]
  prove template.lines.has(a) and template.lines.has(b)
  if template.shape is :signed(layout) {
    fields.keys_are_words(layout, grouping.lines[a])
    prove every position, role in layout.roles {
      if role is :value(key)
          and any name in grouping.rules.protected_fields { name == words[key] } {
        template.shape.is_in_field(position, grouping.rules.protected_fields)
      }
    }
  }
}

// With fields off, lines that share a template have the same values for a protected key.
pub proof fn fields_stay_protected(grouping: Grouping, a: Size, b: Size, key: Text) {
  require a < grouping.homes.size and b < grouping.homes.size
  require grouping.rules.splitting is :at_spaces and grouping.rules.protected_fields.has(key)
  require grouping.homes[a] == grouping.homes[b]
  claim if carried.footprints(grouping.carried_over, grouping.lines[a]) returns _
      and carried.footprints(grouping.carried_over, grouping.lines[b]) returns _ {
    fields.values(grouping.lines[a], key) == fields.values(grouping.lines[b], key)
  }
}

// With fields on, they have a protected word that signs would split in just the same places.
pub proof fn words_stay_protected(
  grouping: Grouping,
  a: Size,
  b: Size,
  position: Size,
  word: Text,
) {
  require a < grouping.homes.size and b < grouping.homes.size
  require grouping.rules.splitting is :at_signs and grouping.rules.protected.has(word)
  require fields.word_list(word) != [word.bytes]
  require grouping.homes[a] == grouping.homes[b]
  require grouping.lines[a].word_list().get(position) == word
  claim if carried.footprints(grouping.carried_over, grouping.lines[a]) returns _
      and carried.footprints(grouping.carried_over, grouping.lines[b]) returns _ {
    grouping.lines[b].word_list().get(position) == word
  }

  template = grouping.templates[grouping.homes[a]]
  prove template.lines.has(a) and template.lines.has(b)
  prove grouping.carried_over.has(Protection { kind: :word, name: word })
}
