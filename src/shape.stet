// The two ways to split a line, and what lines must have in common to be scored against each other.
import ./fields { Layout }
import ./log

pub type Splitting = at_spaces | at_signs

// Lines that are split only at spaces have the same shape if they have as many words.
pub type Shape = spaced(Size) | signed(Layout)

pub spec fn Splitting.word_list(self, line: [u8]) -> List<List<u8>> {
  match self {
    :at_spaces => line.word_list()
    :at_signs => fields.word_list(line)
  }
}

pub spec fn Shape.is_of(self, line: [u8], splitting: Splitting) -> Bool {
  @size() == splitting.word_list(line).size and match self {
    :spaced(_) => splitting is :at_spaces
    :signed(layout) => splitting is :at_signs and layout.is_of(line)
  }
}

pub fn Splitting.words(self, line: Str) -> List<Str> {
  claim result == @word_list(line)

  match self {
    :at_spaces => log.split(line)
    :at_signs => fields.words(line)
  }
}

pub fn Splitting.word(self, line: Str, position: Size) -> Str? {
  match self {
    :at_spaces => line.words().get(position)
    :at_signs => fields.words(line).get(position)
  }
}

pub fn Splitting.has_word(self, line: Str, word: Str) -> Bool {
  match self {
    :at_spaces => line.words().has(word)
    :at_signs => line.contains(word) and fields.words(line).has(word)
  }
}

pub fn Splitting.split(self, line: Str) -> (List<Str>, Shape) {
  claim result.0 == @word_list(line) and result.1.is_of(line, self)

  match self {
    :at_spaces => {
      words = log.split(line)
      size = words.size
      (words, :spaced(size))
    }
    :at_signs => {
      (words, layout) = fields.split(line)
      (words, :signed(layout))
    }
  }
}

// How many words a line of this shape has.
pub fn Shape.size(self) -> Size {
  match self {
    :spaced(size) => size
    :signed(layout) => layout.roles.size
  }
}

// Returns the signs and spaces before this position, or after the last word if it's the size.
pub fn Shape.gap(self, position: Size) -> Str {
  match self {
    :spaced(size) => if 0 < position < size { " " } else { "" }
    :signed(layout) => layout.gaps[position]
  }
}

pub fn Shape.is_blank(self) -> Bool { @size() == 0 and @gap(0).is_empty() }

// Returns the key in whose value this position is.
pub fn Shape.key_of_value(self, position: Size) -> Str? {
  require position < @size()
  claim if self is :signed(layout) and layout.roles[position] is :value(key) {
    layout.roles[key] is :key(name) and result == name
  } else {
    result is none
  }

  :signed(layout) = self else return none
  :value(key) = layout.roles[position] else return none
  :key(name) = layout.roles[key] else never
  name
}

// Returns the key that's at this position, or whose value is.
pub fn Shape.field(self, position: Size) -> Str? {
  if self is :signed(layout) and layout.roles[position] is :key(name) { return name }
  @key_of_value(position)
}

pub spec fn Shape.is_in_field(self, position: Size, keys: Set<Text>) -> Bool {
  require position < @size()
  claim result == any key in keys { @key_of_value(position) == key }

  @key_of_value(position) is some(key) and keys.has(key)
}

// Returns the line that has this shape and these words.
pub fn Shape.fill(self, words: [Str]) -> Text {
  require words.size == @size()

  match self {
    :spaced(_) => words.join(" ")
    :signed(layout) => layout.fill(words)
  }
}
