// The two ways to split a line, and what lines must have in common to be scored against each other.
import ./fields { Layout }
import ./log

pub type Splitting = at_spaces | at_signs

// Lines that are split only at spaces have the same shape if they have as many words.
pub type Shape = spaced(Size) | signed(Layout)

pub fn Splitting.words(self, line: Str) -> List<Str> {
  match self {
    :at_spaces => log.split(line)
    :at_signs => fields.words(line)
  }
}

pub fn Splitting.word(self, line: Str, position: Size) -> Str? {
  match self {
    :at_spaces => line.words().get(position)
    :at_signs => fields.words(line).get(position)
  }
}

pub fn Splitting.has_word(self, line: Str, word: Str) -> Bool {
  match self {
    :at_spaces => line.words().has(word)
    :at_signs => line.contains(word) and fields.words(line).has(word)
  }
}

pub fn Splitting.split(self, line: Str) -> (List<Str>, Shape) {
  match self {
    :at_spaces => {
      words = log.split(line)
      size = words.size
      (words, :spaced(size))
    }
    :at_signs => {
      (words, layout) = fields.split(line)
      (words, :signed(layout))
    }
  }
}

// How many words a line of this shape has.
pub fn Shape.size(self) -> Size {
  match self {
    :spaced(size) => size
    :signed(layout) => layout.roles.size
  }
}

// Returns the signs and spaces before this position, or after the last word if it's the size.
pub fn Shape.gap(self, position: Size) -> Str {
  match self {
    :spaced(size) => if 0 < position < size { " " } else { "" }
    :signed(layout) => layout.gaps[position]
  }
}

pub fn Shape.is_blank(self) -> Bool { @size() == 0 and @gap(0).is_empty() }

// Returns the key in whose value this position is.
pub fn Shape.key_of_value(self, position: Size) -> Str? {
  :signed(layout) = self else return none
  :value(key) = layout.roles[position] else return none
  :key(name) = layout.roles[key] else panic("a value belongs to a key")
  name
}

// Returns the key that's at this position, or whose value is.
pub fn Shape.field(self, position: Size) -> Str? {
  if self is :signed(layout) and layout.roles[position] is :key(name) { return name }
  @key_of_value(position)
}

pub fn Shape.is_in_field(self, position: Size, keys: Set<Text>) -> Bool {
  @key_of_value(position) is some(key) and keys.has(key)
}

// Returns the line that has this shape and these words.
pub fn Shape.fill(self, words: [Str]) -> Text {
  require words.size == @size()

  match self {
    :spaced(_) => words.join(" ")
    :signed(layout) => layout.fill(words)
  }
}
