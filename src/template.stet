// A template, and how a line is scored against one.
//
// A template only ever gains lines, and it records the line at which each word gave way. So it also
// says how it looked at any earlier moment. A moment is given as `lines_read`, and a line as its
// index in the log.
import ./carried { Footprint }
import ./fields
import ./log { has_digit, is_number, is_word }
import ./protection { Bar }
import ./shape { Shape, Splitting }

pub type Percent = Int where 0 <= it <= 100

// One position in a template.
pub data Slot {
  // What the template's first line has here.
  word: Text,
  // The first of its lines that has a different word here, and so made this a wildcard.
  differs_at: Size?,
  // The first of its lines whose word here isn't a number.
  plain_at: Size?,
}

pub type Form = literal | any_number | any_word

// How one word of a line compares with a slot. Two numbers say nothing about whether the lines are
// alike, so they're left out of the score.
pub type Likeness = same | different | numbers

pub data Score { same: Size, compared: Size } where same <= compared

// `footprints` has what all of its lines have of each protection that f has carried over.
pub data Template {
  shape: Shape,
  footprints: List<Footprint>,
  slots: List<Slot>,
  lines: List<Size>,
} where lines.size > 0, shape.size() == slots.size

// The slot has noted all that this line's word changes in it, at that line or before.
pub spec fn Slot.covers(self, line: Int, word: [u8]) -> Bool {
  (word == @word or (@differs_at is some(at) and at <= line))
    and (has_digit(word) or (@plain_at is some(plain) and plain <= line))
}

// The slot is a true summary of one position in these lines of the log.
pub spec fn Slot.summarizes(
  self,
  position: Int,
  members: [Size],
  lines: [Text],
  splitting: Splitting,
) -> Bool {
  (every line in members { @covers(line, word_at(lines, splitting, line, position)) })
    and (if @plain_at is some(plain) {
      members.has(plain) and not has_digit(word_at(lines, splitting, plain, position))
    })
    and @word == word_at(lines, splitting, members.first() else 0, position)
    and if @differs_at is some(at) {
      members.has(at) and word_at(lines, splitting, at, position) != @word
    }
}

pub spec fn words_of(lines: [Text], splitting: Splitting, line: Int) -> List<List<u8>> {
  if 0 <= line < lines.size { splitting.word_list(lines[line]) } else { [] }
}

pub spec fn word_at(lines: [Text], splitting: Splitting, line: Int, position: Int) -> List<u8> {
  words = words_of(lines, splitting, line)
  if 0 <= position < words.size { words[position] } else { [] }
}

pub spec fn Template.summarizes(self, lines: [Text], splitting: Splitting) -> Bool {
  (every line in @lines { words_of(lines, splitting, line).size == @slots.size })
    and (every line in @lines { line < lines.size and @shape.is_of(lines[line], splitting) })
    and every position, slot in @slots { slot.summarizes(position, @lines, lines, splitting) }
}

pub spec fn Template.is_in_order(self) -> Bool {
  every later in 0..@lines.size {
    every earlier in 0..later { @lines[earlier] < @lines[later] }
  }
}

pub spec fn Template.lines_before(self, lines_read: Int) -> Int {
  @lines.count(line => line < lines_read)
}

// Each line has a protected word just where the first line has it.
pub spec fn Template.respects(
  self,
  protected: Set<Text>,
  lines: [Text],
  splitting: Splitting,
) -> Bool {
  every line in @lines {
    every position, slot in @slots {
      every word in protected {
        (word_at(lines, splitting, line, position) == word) == (slot.word == word)
      }
    }
  }
}

// Each line has the first line's words in the values of these keys.
pub spec fn Template.respects_fields(
  self,
  keys: Set<Text>,
  lines: [Text],
  splitting: Splitting,
) -> Bool {
  every line in @lines {
    every position, slot in @slots {
      if @shape.is_in_field(position, keys) {
        word_at(lines, splitting, line, position) == slot.word
      }
    }
  }
}

// `shown` is one word of a template's text.
pub spec fn word_fits(word: [u8], shown: [u8]) -> Bool {
  shown == word or shown == "<*>" or (shown == "<#>" and has_digit(word))
}

// This reads a template's text as its user would, and knows nothing of slots.
pub spec fn line_fits(line: [u8], text: [u8]) -> Bool {
  line.word_list().size == text.word_list().size
    and every position, shown in text.word_list() { word_fits(line.word_list()[position], shown) }
}

fn has_happened(line: Size?, lines_read: Int) -> Bool { line is some(at) and at < lines_read }

pub fn Slot.form(self, lines_read: Size) -> Form {
  if not has_happened(@differs_at, lines_read) { return :literal }
  if has_happened(@plain_at, lines_read) { :any_word } else { :any_number }
}

// The slot didn't have this form before the line, and did after it.
pub spec fn Slot.is_made_by(self, line: Size, form: Form) -> Bool {
  line < Size.largest() and @form(line) != form and @form(line + 1) == form
}

pub spec fn Slot.is_changed_by(self, line: Size) -> Bool {
  line < Size.largest() and @form(line) != @form(line + 1)
}

// Returns the line that made the wildcard as it's shown at that moment, if there is one.
pub fn Slot.made_at(self, lines_read: Size) -> Size? {
  claim match result {
    some(line) => line < lines_read and @is_made_by(line, @form(lines_read))
    none => @form(lines_read) is :literal
  }

  if @form(lines_read) is :literal { return none }
  differs_at = try @differs_at
  if @plain_at is some(plain) and differs_at < plain < lines_read { plain } else { differs_at }
}

// Returns true if the slot is a <*> at that moment, and was a <#> before that.
pub fn Slot.has_lost_number(self, lines_read: Size) -> Bool {
  @made_at(lines_read) is some(line) and @form(line) is :any_number
}

// Returns true if this line made a <*> here, whether from a word or from <#>.
pub fn Slot.is_word_lost_at(self, line: Size) -> Bool {
  claim result == @is_made_by(line, :any_word)

  @form(line) is not :any_word and @form(line + 1) is :any_word
}

pub fn Slot.text(self, lines_read: Size) -> Str {
  match @form(lines_read) {
    :literal => @word
    :any_number => "<#>"
    :any_word => "<*>"
  }
}

pub fn Slot.compare(self, word: Str, lines_read: Size) -> Likeness {
  if not has_happened(@plain_at, lines_read) {
    return if is_number(word) { :numbers } else { :different }
  }

  if not has_happened(@differs_at, lines_read) and @word == word { :same } else { :different }
}

// Lines that hold nothing but numbers are as alike as they can be.
pub fn Score.percent(self) -> Percent {
  if @compared == 0 { 100 } else { @same * 100 / @compared }
}

pub fn Template.new(
  line: Size,
  words: [Str],
  take shape: Shape,
  take footprints: List<Footprint>,
) -> Template {
  require words.size == shape.size()
  claim result.shape == old shape and result.footprints == old footprints
  claim result.lines == [line] and result.slots.size == words.size
  claim every position, slot in result.slots {
    slot.word == words[position] and slot.differs_at is none and slot.covers(line, words[position])
  }

  slots = words.map(word => Slot {
    word,
    differs_at: none,
    plain_at: if is_number(word) { none } else { line },
  })

  Template { shape, footprints, slots, lines: [line] }
}

// A merge only fills in what hadn't happened yet.
pub spec fn Slot.follows(self, before: Slot, line: Size, word: [u8]) -> Bool {
  @word == before.word
    and (if before.differs_at is none and word != @word {
      @differs_at == line
    } else {
      @differs_at == before.differs_at
    })
    and (if before.plain_at is none and not has_digit(word) {
      @plain_at == line
    } else {
      @plain_at == before.plain_at
    })
}

pub fn Template.merge(edit self, line: Size, words: [Str]) {
  require words.size == @slots.size

  claim @shape == old @shape and @footprints == old @footprints
  claim @lines == old @lines + [line] and @slots.size == words.size
  claim every position, slot in @slots {
    slot.follows((old @slots)[position], line, words[position])
  }

  for position, word in words {
    edit slot = @slots[position]
    if slot.differs_at is none and slot.word != word { slot.differs_at = line }
    if slot.plain_at is none and not is_number(word) { slot.plain_at = line }
  }

  @lines.push(line)
}

// How many of the line's words compare with their slots in this way.
pub spec fn Template.tally(self, words: [Str], lines_read: Size, likeness: Likeness) -> Int {
  range_list(0, min(words.size, @slots.size))
    .count(position => @slots[position].compare(words[position], lines_read) == likeness)
}

pub fn Template.score(self, words: [Str], lines_read: Size) -> Score {
  require words.size == @slots.size
  claim result.same == @tally(words, lines_read, :same)
  claim result.compared == result.same + @tally(words, lines_read, :different)

  var same = 0, different = 0
  for position, word in words {
    match @slots[position].compare(word, lines_read) {
      :same => same += 1
      :different => different += 1
      :numbers => {}
    }
  }

  Score { same, compared: same + different }
}

// Returns the leftmost protection that keeps this line out. At one position, the template's word
// comes first, then the line's, and then their field. The line has the template's shape.
pub fn Template.conflict(
  self,
  words: [Str],
  protected: Set<Text>,
  protected_fields: Set<Text>,
) -> Bar? {
  from self, words

  require words.size == @slots.size
  claim if result is none {
    every position, slot in @slots {
      every word in protected { (words[position] == word) == (slot.word == word) }
    }
  }

  claim if result is none {
    every position, slot in @slots {
      if @shape.is_in_field(position, protected_fields) { words[position] == slot.word }
    }
  }

  // Nothing else keeps a line out, and the reason that's given is true.
  claim if result is some(bar) {
    bar.position is some(position)
      and position < words.size
      and words[position] != @slots[position].word
      and match bar.kind {
        :word => protected.has(bar.name)
          and (bar.name == words[position] or bar.name == @slots[position].word)
        :field => @shape.is_in_field(position, protected_fields)
          and @shape.key_of_value(position) == bar.name
      }
  }

  for position, word in words {
    own = @slots[position].word
    if own == word { continue }
    if protected.has(own) { return Bar { kind: :word, name: own, rival: word, position } }
    if protected.has(word) { return Bar { kind: :word, name: word, rival: own, position } }
    if @shape.key_of_value(position) is some(key) and protected_fields.has(key) {
      return Bar { kind: :field, name: key, position }
    }
  }

  none
}

pub fn Template.count(self, lines_read: Size) -> Size {
  claim if @is_in_order() { result == @lines_before(lines_read) }

  @lines.partition_point(line => line < lines_read)
}

// The line fits the template's text at that moment. With signs, the line is what the text would be
// with the line's own words, each of which fits the word that's there.
pub spec fn Template.is_fitted_by(self, line: [u8], text: [u8], lines_read: Size) -> Bool {
  :signed(layout) = @shape else return line_fits(line, text)
  words = fields.word_list(line)
  @is_spelled_by(text, lines_read)
    and layout.filled(words) == fields.tidied(line)
    and words.size == @slots.size
    and every position, slot in @slots { word_fits(words[position], slot.text(lines_read)) }
}

pub spec fn Template.is_spelled_by(self, text: [u8], lines_read: Size) -> Bool {
  if @shape is :signed(layout) {
    return text == layout.filled(@slots.map(slot => copy slot.text(lines_read).bytes))
  }

  text.word_list().size == @slots.size
    and every position, slot in @slots { text.word_list()[position] == slot.text(lines_read) }
}

pub fn Template.text(self, lines_read: Size) -> Text {
  claim if @shape is :signed(_) or every slot in @slots { is_word(slot.word) } {
    @is_spelled_by(result, lines_read)
  }

  @shape.fill(@slots.map(slot => slot.text(lines_read)))
}

// At that moment it has the lines that `was` has in all, and its slots look like those of `was`.
pub spec fn Template.looks_like(self, was: Template, moment: Size) -> Bool {
  @lines[..@count(moment)] == was.lines
    and @slots.size == was.slots.size
    and every position, slot in @slots { slot.looks_like(was.slots[position], moment) }
}

// This is all that the screen asks of a slot.
pub spec fn Slot.looks_like(self, was: Slot, moment: Size) -> Bool {
  @word == was.word
    and @form(moment) == was.form(moment)
    and @text(moment) == was.text(moment)
    and @made_at(moment) == was.made_at(moment)
    and @has_lost_number(moment) == was.has_lost_number(moment)
    and (every line in 0..moment { @is_word_lost_at(line) == was.is_word_lost_at(line) })
    and every word: Text { @compare(word, moment) == was.compare(word, moment) }
}
