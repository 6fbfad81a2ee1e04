// Lays out rows of words. A log is other people's text, so every word is cleaned before it's shown.
import printf
import extra/tui { Run, Style }
import ./template { Slot }

pub const plain = Style {}
pub const muted = Style { dim: true }
pub const strong = Style { bold: true }
pub const number = Style { color: :cyan }
pub const wildcard = Style { color: :yellow, bold: true }

pub fn cell(text: Str, style: Style = plain) -> Run {
  Run { text: printf.replace_control_chars(text), style }
}

// For a word in a sentence, which has to leave room for the rest.
pub fn quoted(word: Str) -> Text { "“{tui.truncate(cell(word).text, 24)}”" }

pub fn template_name(id: Size) -> Text { "T{id + 1}" }

pub fn slot_cell(slot: Slot, lines_read: Size) -> Run {
  cell(slot.text(lines_read), match slot.form(lines_read) {
    :literal => plain
    :any_number => number
    :any_word => wildcard
  })
}

// Joins the cells with spaces. If the one at `focus` would fall beyond `room` columns, the row
// starts later, and begins with an ellipsis.
pub fn row(cells: [Run], focus: Size, room: Int) -> List<Run> {
  if cells.is_empty() { return [cell("(blank)", muted)] }

  // This leaves room for an ellipsis at each end.
  var first = focus, used = 4 + tui.display_width(cells[focus].text)
  while first > 0 {
    used += 1 + tui.display_width(cells[first - 1].text)
    if used > room { break }
    first -= 1
  }

  var runs = List<Run>()
  if first > 0 { runs.push(cell("… ", muted)) }
  for position, shown in cells[first..].first_items(max(room, 1)) {
    if position > 0 { runs.push(cell(" ")) }
    runs.push(shown)
  }

  runs
}
