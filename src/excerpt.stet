// Shortens a word so that it can still be told from its rival, the word that it's set against.
import printf
import unicode
import extra/tui

// With this many columns, there's room for the first difference between two ellipses.
pub const min_columns = 8

pub type Excerpt {
  pub readonly whole: Text,
  pub readonly width: Size,
  // The word is cut in two where it first differs from its rival.
  shared: Text,
  rest: Text,
  // The wider of the two words' rests. Both words are cut by this, so both keep the same part of
  // what they share. Otherwise a run of x's could look the same as a longer one.
  rest_width: Size,
}

// With no rival, or one that looks the same, it's the start of the word that's kept.
pub fn Excerpt.new(word: Str, rival: Str = "") -> Excerpt {
  whole = printf.replace_control_chars(word)
  (own, other) = (visible(whole), visible(printf.replace_control_chars(rival)))
  common = if own == other { 0 } else { own.common_prefix(other).size }
  at = min(unicode.grapheme_start(own, common), unicode.grapheme_start(other, common))
  Excerpt {
    whole,
    width: tui.display_width(whole),
    shared: own[..at],
    rest: own[at..],
    rest_width: max(tui.display_width(own[at..]), tui.display_width(other[at..])),
  }
}

// Leaves out what takes no room, since a difference there wouldn't tell two words apart.
fn visible(text: Str) -> Text {
  if text.is_ascii() or text.chars.all(char => unicode.char_width(char) > 0) { return text }
  unicode.graphemes(text).filter(grapheme => tui.display_width(grapheme) > 0).join("")
}

// Returns the whole word if it fits, and otherwise the part around its first difference.
pub fn Excerpt.within(self, columns: Size) -> Text {
  if @width <= columns { return @whole }

  // An ending that leaves a little room for what leads up to it is kept whole.
  rest_columns = if @rest_width + min_columns / 2 <= columns { @rest_width } else { columns / 2 }
  start = keep_end(@shared, columns - rest_columns)
  start + tui.truncate(@rest, columns - tui.display_width(start))
}

// `unicode.truncate_start` would read all of a huge word, at each width that a sentence tries.
fn keep_end(text: Str, columns: Size) -> Text {
  var at = text.size, used = 0
  while at > 0 and used <= columns {
    start = unicode.grapheme_start(text, at - 1)
    used += tui.display_width(text[start..at])
    at = start
  }

  unicode.truncate_start(text[at..], columns)
}
