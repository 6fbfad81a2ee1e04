// Lays out rows of words. A log is other people's text, so every word is cleaned before it's shown.
import printf
import extra/tui { Run, Style }
import ./log
import ./template { Slot }

pub const plain = Style {}
pub const muted = Style { dim: true }
pub const strong = Style { bold: true }
pub const number = Style { color: :cyan }
pub const matching = Style { color: :green }
pub const differing = Style { color: :red, bold: true }
pub const protected = Style { color: :magenta, bold: true, italic: true }
pub const wildcard = Style { color: :yellow, bold: true }

pub fn cell(text: Str, style: Style = plain) -> Run {
  Run { text: printf.replace_control_chars(text), style }
}

// For a word in a sentence, which has to leave room for the rest.
pub fn quoted(word: Str) -> Text { "“{tui.truncate(cell(word).text, 24)}”" }

pub fn template_name(id: Size) -> Text { "T{id + 1}" }

pub fn slot_cell(slot: Slot, lines_read: Size, protected_words: Set<Text>) -> Run {
  cell(slot.text(lines_read), match slot.form(lines_read) {
    :literal => if protected_words.has(slot.word) { protected } else { plain }
    :any_number => number
    :any_word => wildcard
  })
}

// Joins the cells with spaces. If the one at `focus` would fall beyond `room` columns, the row
// starts later, and begins with an ellipsis.
pub fn row(cells: [Run], focus: Size, room: Int) -> List<Run> {
  if cells.is_empty() { return [cell("(blank)", muted)] }

  // This leaves room for an ellipsis at each end.
  var first = focus, used = 4 + tui.display_width(cells[focus].text)
  while first > 0 {
    used += 1 + tui.display_width(cells[first - 1].text)
    if used > room { break }
    first -= 1
  }

  var runs = List<Run>()
  if first > 0 { runs.push(cell("… ", muted)) }
  for position, shown in cells[first..].first_items(max(room, 1)) {
    if position > 0 { runs.push(cell(" ")) }
    runs.push(shown)
  }

  runs
}

// One line of a table of words. `lead` stays in place when the words scroll.
pub data TableRow { lead: Run, words: List<Run> }

const max_word_columns = 24
const squeezed_number_columns = 8

fn padded(run: Run, width: Size) -> Run {
  text = tui.truncate(run.text, width)
  Run { text: text + " ".repeat(width - tui.display_width(text)), style: run.style }
}

// Lines up rows that have the same number of words. If they don't fit, the positions where the
// first row has a number give up their room first, since a timestamp can take a third of a screen.
pub fn aligned(rows: [TableRow], focus: Size, room: Int) -> List<List<Run>> {
  var lead_width = 0, widths = List.filled(rows[0].words.size, 0)
  for each_row in rows {
    lead_width = max(lead_width, tui.display_width(each_row.lead.text) + 2)
    for position, word in each_row.words {
      widths[position] = max(widths[position], min(tui.display_width(word.text), max_word_columns))
    }
  }

  if lead_width + widths.sum() + widths.size > room {
    for position, word in rows[0].words {
      if position != focus and log.is_number(word.text) {
        widths[position] = min(widths[position], squeezed_number_columns)
      }
    }
  }

  rows.map(each_row => {
    words = List.filled_by(widths.size, at => padded(each_row.words[at], widths[at]))
    [padded(each_row.lead, lead_width)] + row(words, focus, room - lead_width)
  })
}
