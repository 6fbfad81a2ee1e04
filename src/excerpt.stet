// Shortens a word so that it can still be told from its rival, the word that it's set against.
import printf
import unicode
import extra/tui

// With this many columns, there's room for a letter of up to six between two ellipses.
pub const min_columns = 8

// No more of a text than this is cleaned or measured, on either side of the place that matters in
// it. That fills a large screen, and a word can have many megabytes.
const max_bytes = 8_000

// Returns the start of a log's text, made safe to show.
pub fn printable(text: Str) -> Text {
  start = printf.replace_control_chars(text.first_bytes(max_bytes))
  if text.size > max_bytes { start + "…" } else { start }
}

fn printable_end(text: Str) -> Text {
  end = printf.replace_control_chars(text.last_bytes(max_bytes))
  if text.size > max_bytes { "…" + end } else { end }
}

pub type Excerpt {
  pub readonly width: Size,
  // The word is cut in two where it first differs from its rival.
  shared: Text,
  rest: Text,
  // The wider of the two words' rests. Both words are cut by this, so both keep the same part of
  // what they share. Otherwise a run of x's could look the same as a longer one.
  rest_width: Size,
  // The wider of the two letters that differ. In some scripts, one takes several columns.
  letter_width: Size,
}

// With no rival, or one that looks the same, it's the start of the word that's kept.
pub fn Excerpt.new(word: Str, rival: Str = "") -> Excerpt {
  (at, rival_at) = first_visible_difference(word, rival) else (0, 0)
  (shared, rest) = (printable_end(word[..at]), printable(word[at..]))
  rival_rest = printable(rival[rival_at..])
  Excerpt {
    width: tui.display_width(shared + rest),
    rest_width: max(tui.display_width(rest), tui.display_width(rival_rest)),
    letter_width: max(
      tui.display_width(first_grapheme(rest)),
      tui.display_width(first_grapheme(rival_rest)),
    ),
    shared,
    rest,
  }
}

pub fn look_the_same(word: Str, rival: Str) -> Bool {
  first_visible_difference(word, rival) is none
}

// Returns the place in each word where they first look different. It passes over what takes no
// room, and over one control character against another.
fn first_visible_difference(word: Str, rival: Str) -> (Size, Size)? {
  var at: Size = 0, rival_at: Size = 0
  while at < word.size or rival_at < rival.size {
    common = word[at..].common_prefix(rival[rival_at..]).size
    same = min(
      unicode.grapheme_start(word[at..], common),
      unicode.grapheme_start(rival[rival_at..], common),
    )
    at += same
    rival_at += same

    (own, other) = (first_grapheme(word[at..]), first_grapheme(rival[rival_at..]))
    if is_invisible(own) {
      at += own.size
    } else if is_invisible(other) {
      rival_at += other.size
    } else if printable(own) == printable(other) {
      at += own.size
      rival_at += other.size
    } else {
      return (at, rival_at)
    }
  }

  none
}

fn first_grapheme(text: Str) -> Str { unicode.graphemes(text).first() else "" }

fn is_invisible(grapheme: Str) -> Bool {
  not grapheme.is_empty() and tui.display_width(printable(grapheme)) == 0
}

// Returns the whole word if it fits, and otherwise the part around its first difference.
pub fn Excerpt.within(self, columns: Size) -> Text {
  if @width <= columns { return @shared + @rest }

  // An ending that leaves a little room for what leads up to it is kept whole.
  rest_columns = if @rest_width + min_columns / 2 <= columns {
    @rest_width
  } else {
    max(columns / 2, min(@letter_width + 1, columns - 1))
  }

  start = keep_end(@shared, columns - rest_columns)
  start + tui.truncate(@rest, columns - tui.display_width(start))
}

// `unicode.truncate_start` would read all of a huge word, at each width that a sentence tries.
fn keep_end(text: Str, columns: Size) -> Text {
  var at = text.size, used = 0
  while at > 0 and used <= columns {
    start = unicode.grapheme_start(text, at - 1)
    used += tui.display_width(text[start..at])
    at = start
  }

  unicode.truncate_start(text[at..], columns)
}
