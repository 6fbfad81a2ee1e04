// A template, and how a line is scored against one.
//
// A template only ever gains lines, and it records the line at which each word gave way. So it also
// says how it looked at any earlier moment. A moment is given as `lines_read`, and a line as its
// index in the log.
import ./log { is_number }

pub type Percent = Int where 0 <= it <= 100

// One position in a template.
pub data Slot {
  // What the template's first line has here.
  word: Text,
  // The first of its lines that has a different word here, and so made this a wildcard.
  differs_at: Size?,
  // The first of its lines whose word here isn't a number.
  plain_at: Size?,
}

pub type Form = literal | any_number | any_word

// How one word of a line compares with a slot. Two numbers say nothing about whether the lines are
// alike, so they're left out of the score.
pub type Likeness = same | different | numbers

pub data Score { same: Size, compared: Size } where same <= compared

pub data Template { slots: List<Slot>, lines: List<Size> } where lines.size > 0

fn has_happened(line: Size?, lines_read: Int) -> Bool { line is some(at) and at < lines_read }

pub fn Slot.form(self, lines_read: Size) -> Form {
  if not has_happened(@differs_at, lines_read) { return :literal }
  if has_happened(@plain_at, lines_read) { :any_word } else { :any_number }
}

// Returns true if this line made a wildcard here, and not just by having a different number.
pub fn Slot.is_word_lost_at(self, line: Size) -> Bool {
  @differs_at == line and @form(line + 1) is :any_word
}

pub fn Slot.text(self, lines_read: Size) -> Str {
  match @form(lines_read) {
    :literal => @word
    :any_number => "<#>"
    :any_word => "<*>"
  }
}

pub fn Slot.compare(self, word: Str, lines_read: Size) -> Likeness {
  if not has_happened(@plain_at, lines_read) {
    return if is_number(word) { :numbers } else { :different }
  }

  if not has_happened(@differs_at, lines_read) and @word == word { :same } else { :different }
}

// Lines that hold nothing but numbers are as alike as they can be.
pub fn Score.percent(self) -> Percent {
  if @compared == 0 { 100 } else { @same * 100 / @compared }
}

pub fn Template.new(line: Size, words: [Str]) -> Template {
  slots = words.map(word => Slot {
    word,
    differs_at: none,
    plain_at: if is_number(word) { none } else { line },
  })

  Template { slots, lines: [line] }
}

pub fn Template.merge(edit self, line: Size, words: [Str]) {
  require words.size == @slots.size

  for position, word in words {
    edit slot = @slots[position]
    if slot.differs_at is none and slot.word != word { slot.differs_at = line }
    if slot.plain_at is none and not is_number(word) { slot.plain_at = line }
  }

  @lines.push(line)
}

pub fn Template.score(self, words: [Str], lines_read: Size) -> Score {
  require words.size == @slots.size

  var same = 0, different = 0
  for position, word in words {
    match @slots[position].compare(word, lines_read) {
      :same => same += 1
      :different => different += 1
      :numbers => {}
    }
  }

  Score { same, compared: same + different }
}

// Returns the first position at which a protected word keeps this line out.
pub fn Template.conflict(self, words: [Str], protected: Set<Text>) -> Size? {
  require words.size == @slots.size

  for position, word in words {
    own = @slots[position].word
    if own != word and (protected.has(own) or protected.has(word)) { return position }
  }

  none
}

pub fn Template.count(self, lines_read: Size) -> Size {
  @lines.partition_point(line => line < lines_read)
}

pub fn Template.text(self, lines_read: Size) -> Text {
  @slots.map(slot => slot.text(lines_read)).join(" ")
}
