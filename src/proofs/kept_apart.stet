// A protection that f has carried over still keeps lines apart.
part of grouping

// With fields off, lines that share a template have the same values for a protected key.
pub proof fn fields_stay_protected(grouping: Grouping, a: Size, b: Size, key: Text) {
  require a < grouping.homes.size and b < grouping.homes.size
  require grouping.rules.splitting is :at_spaces and grouping.rules.protected_fields.has(key)
  require grouping.homes[a] == grouping.homes[b]
  claim if carried.footprints(grouping.carried_over, grouping.lines[a]) returns _
      and carried.footprints(grouping.carried_over, grouping.lines[b]) returns _ {
    fields.values(grouping.lines[a], key) == fields.values(grouping.lines[b], key)
  }
}

// With fields on, they have a protected word that signs would split in just the same places.
pub proof fn words_stay_protected(
  grouping: Grouping,
  a: Size,
  b: Size,
  position: Size,
  word: Text,
) {
  require a < grouping.homes.size and b < grouping.homes.size
  require grouping.rules.splitting is :at_signs and grouping.rules.protected.has(word)
  require fields.word_list(word) != [word.bytes]
  require grouping.homes[a] == grouping.homes[b]
  require grouping.lines[a].word_list().get(position) == word
  claim if carried.footprints(grouping.carried_over, grouping.lines[a]) returns _
      and carried.footprints(grouping.carried_over, grouping.lines[b]) returns _ {
    grouping.lines[b].word_list().get(position) == word
  }

  template = grouping.templates[grouping.homes[a]]
  prove template.lines.has(a) and template.lines.has(b)
  prove grouping.carried_over.has(Protection { kind: :word, name: word })
}
