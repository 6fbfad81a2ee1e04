// A sentence that quotes words from the log. They're kept whole until it's drawn, since only then
// is it known how much room they have.
import printf
import unicode
import extra/tui
import ./excerpt { Excerpt }

// No word is cut to less than this. Two of them fit the status line of 80 columns.
const min_word_columns = 12

// What a row of a paragraph leaves for the text around two words that are cut.
const frame_columns = 20

type Part = text(Text) | word(Excerpt)

pub type Sentence { parts: List<Part> }

pub fn Sentence.new(text: Str = "") -> Sentence { Sentence { parts: [] }.add(text) }

pub fn Sentence.add(take self, text: Str) -> Sentence {
  if not text.is_empty() { @parts.push(:text(printf.replace_control_chars(text))) }
  self
}

// `rival` is the word that this one is set against.
pub fn Sentence.quote(take self, word: Str, rival: Str = "") -> Sentence {
  @parts.push(:word(Excerpt(word, rival)))
  self
}

// Goes on with another sentence. Either may be empty.
pub fn Sentence.then(take self, next: Sentence) -> Sentence {
  if not @is_empty() and not next.is_empty() { @parts.push(:text(" ")) }
  @parts.extend(next.parts)
  self
}

pub fn Sentence.is_empty(self) -> Bool { @parts.is_empty() }

pub fn Sentence.whole(self) -> Text { @cut(Size.largest(), Size.largest()) }

// Cuts each word that's wider than `limit`, to that or to `max_cut`.
fn Sentence.cut(self, limit: Size, max_cut: Size) -> Text {
  @parts
    .map(part => match part {
      :text(text) => copy text
      :word(word) => "“{word.within(if word.width > limit { min(limit, max_cut) } else { limit })}”"
    })
    .join("")
}

// Returns the sentence for one row, with its longest words cut as far as they have to be.
pub fn Sentence.line(self, columns: Size) -> Text {
  limit = largest(min_word_columns, columns, it => tui.display_width(@cut(it, it)) <= columns)
  @cut(limit, limit)
}

// Returns the sentence in at most `rows` rows, or in more if it can't be cut that far. A word that
// can't be whole is cut to less than half a row, so that two can be compared side by side.
pub fn Sentence.paragraph(self, columns: Size, rows: Size) -> List<Text> {
  whole = @whole()
  if tui.display_width(whole) <= columns * rows {
    for may_break_words in [false, true] {
      wrapped = wrap(whole, columns, may_break_words)
      if wrapped.size <= rows { return wrapped }
    }
  }

  max_cut = max((columns - frame_columns) / 2, min_word_columns)
  limit =
    largest(min_word_columns, columns * rows, it => wrap(@cut(it, max_cut), columns).size <= rows)
  wrap(@cut(limit, max_cut), columns)
}

// Searches low..=high for the largest number that fits, and returns `low` if it finds none.
pub fn largest(low: Size, high: Size, fits: fn(Size) -> Bool) -> Size {
  var best = low, too_large: Int = high + 1
  while best + 1 < too_large {
    middle: Size = (best + too_large) / 2
    if fits(middle) { best = middle } else { too_large = middle }
  }

  best
}

// Starts a new row at a space if that keeps a word in one piece. `tui.wrap` would also break at a
// slash or an ellipsis, and leave a row unused before a word that's wider than any.
fn wrap(text: Str, columns: Size, may_break_words: Bool = false) -> List<Text> {
  var rows = List<Text>(), row = "", used = 0
  for word in text.words() {
    width = tui.display_width(word)
    needed = if may_break_words or width > columns { 1 } else { width }
    if used > 0 {
      row.add(" ")
      used = if used + 1 + needed > columns { columns } else { used + 1 }
    }

    for grapheme in unicode.graphemes(word) {
      if used > 0 and used + tui.display_width(grapheme) > columns {
        rows.push(replace(edit row, "").trim_end())
        used = 0
      }

      row.add(grapheme)
      used += tui.display_width(grapheme)
    }
  }

  rows + [row]
}
