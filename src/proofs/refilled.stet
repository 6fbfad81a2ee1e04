// A line's gaps and words, woven together again, are that line.
part of fields

proof fn gaps_and_words_give_the_line(line: [u8], gaps: [Text], found: [List<u8>], count: Int) {
  spec places = stretches(line, line.size)

  require found.size == places.size and gaps.size == places.size + 1 and 0 <= count <= places.size
  require every at, place in places { found[at] == line[place.start..place.end] }
  require every at, gap in gaps {
    single_spaced(line, gap_start(places, at)) + gap.bytes
      == single_spaced(line, gap_end(line, places, at))
  }

  claim woven(gaps, found, count) == single_spaced(line, gap_end(line, places, count))

  if count > 0 {
    gaps_and_words_give_the_line(line, gaps, found, count - 1)
    words_are_kept(line, places[count - 1].start, places[count - 1].end)
  }
}

spec fn gap_start(places: [Stretch], at: Int) -> Int {
  if 0 < at <= places.size { places[at - 1].end } else { 0 }
}

spec fn gap_end(line: [u8], places: [Stretch], at: Int) -> Int {
  if 0 <= at < places.size { places[at].start } else { line.size }
}

proof fn words_are_kept(line: [u8], start: Int, end: Int) {
  require 0 <= start <= end <= line.size and every at in start..end { not line[at].is_space() }
  claim single_spaced(line, start) + line[start..end] == single_spaced(line, end)

  if start < end { words_are_kept(line, start, end - 1) }
}

pub proof fn keys_are_words(layout: Layout, line: [u8]) {
  require layout.is_of(line)
  claim layout.roles.size == word_list(line).size
  claim every position, role in layout.roles {
    if role is :key(name) { name == word_list(line)[position] }
  }
}
