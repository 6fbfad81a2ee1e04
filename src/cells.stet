// Lays out rows of words. A log is other people's text, so every word is cleaned before it's shown.
import extra/tui { Run, Style }
import ./excerpt { Excerpt }
import ./log
import ./shape { Shape }
import ./template { Slot }

pub const plain = Style {}
pub const muted = Style { dim: true }
pub const strong = Style { bold: true }
pub const number = Style { color: :cyan }
pub const matching = Style { color: :green }
pub const differing = Style { color: :red, bold: true }
pub const protected = Style { color: :magenta, bold: true, italic: true }
pub const wildcard = Style { color: :yellow, bold: true }

pub fn cell(text: Str, style: Style = plain) -> Run { Run { text: excerpt.printable(text), style } }

// A word as the log has it. It's cleaned and cut only once it has its place on the screen.
pub data Word { text: Str, style: Style = plain }

pub fn Word.cell(self) -> Run { cell(@text, @style) }

fn Word.width(self) -> Size { tui.display_width(excerpt.printable(@text)) }

pub fn template_name(id: Size) -> Text { "T{id + 1}" }

pub fn slot_word(slot: Slot, lines_read: Size, protected_words: Set<Text>) -> Word {
  style = match slot.form(lines_read) {
    :literal => if protected_words.has(slot.word) { protected } else { plain }
    :any_number => number
    :any_word => wildcard
  }

  Word { text: slot.text(lines_read), style }
}

pub const blank = "(blank)"

// Joins the words with the shape's signs and spaces. If the one at `focus` would fall beyond `room`
// columns, the row starts later, and begins with an ellipsis.
pub fn row(words: [Word], shape: Shape, focus: Size, room: Int) -> List<Run> {
  if shape.is_blank() { return [cell(blank, muted)] }
  if words.is_empty() { return [cell(shape.gap(0))] }

  // This leaves room for an ellipsis at each end. Each sign takes one column.
  var first = focus, used = 4 + words[focus].width()
  while first > 0 {
    used += shape.gap(first).size + words[first - 1].width()
    if used > room { break }
    first -= 1
  }

  // Any signs that start the line can also have the first ellipsis's room.
  is_from_start = first == 0 and shape.gap(0).size <= 2 + max(room - used, 0)
  var runs: List<Run> = [if is_from_start { cell(shape.gap(0)) } else { cell("… ", muted) }]
  for offset, word in words[first..].first_items(max(room, 1)) {
    runs.append([word.cell(), cell(shape.gap(first + offset + 1))])
  }

  runs
}

// One line of a table of words. `lead` stays in place when the words scroll.
pub data TableRow { lead: Run, words: List<Word> }

// What a word or a number is cut to if the table is short of room.
const squeezed_word_columns = 24
const squeezed_number_columns = excerpt.min_columns

// The room that the positions in first..end take, with an ellipsis at each end that has more.
fn span(widths: [Size], first: Size, end: Size) -> Int {
  ellipses = [first > 0, end < widths.size].count(has_more => has_more)
  widths[first..end].sum() + (end - first - 1) + 2 * ellipses
}

// Returns the positions to show, as far to the left as leaves `focus` in view. None is shown in
// part, since the edge of the screen could make two words look the same.
fn window(widths: [Size], focus: Size, room: Int) -> (Size, Size) {
  if span(widths, 0, widths.size) <= room { return (0, widths.size) }

  var first = focus, end: Size = focus + 1
  while first > 0 and span(widths, first - 1, end) <= room { first -= 1 }
  while end < widths.size and span(widths, first, end + 1) <= room { end += 1 }
  (first, end)
}

// Returns the first position to show, and the widths from there on. The other positions give up
// their room for the focus, and those where `words` has a number do so first, since a timestamp can
// take a third of a screen.
fn share_room(words: [Word], wanted: [Size], focus: Size, room: Int) -> (Size, List<Size>) {
  gives_way = List.filled_by(words.size, at => at != focus and log.is_number(words[at].text))
  var widths: List<Size> = List.filled_by(words.size, at => {
    min(wanted[at], if gives_way[at] { squeezed_number_columns } else { squeezed_word_columns })
  })

  if span(wanted, focus, focus + 1) <= room { widths[focus] = wanted[focus] }
  (first, end) = window(widths, focus, room)

  // Spare room makes as many words whole as it can, and the rest goes to a long one.
  var spare = room - span(widths, first, end)
  order =
    List.filled_by(end - first, at => first + at).sorted_by(at => (at != focus, gives_way[at]))
  for at in order {
    if wanted[at] - widths[at] > spare { continue }
    spare -= wanted[at] - widths[at]
    widths[at] = wanted[at]
  }

  long = order.first_where(at => wanted[at] > max(widths[at], squeezed_word_columns))
  if spare > 0 and long is some(at) { widths[at] += spare }
  (first, copy widths[first..end])
}

// Returns the word that this one has to be told from. The first row is set against the row `rival`,
// or failing that any that differs from it, and the others are set against the first.
fn rival_of(word: Str, rows: [TableRow], position: Size, rival: Size) -> Str {
  for index in [0, rival] + List.filled_by(rows.size, index => index) {
    other = rows[index].words[position].text
    if not excerpt.look_the_same(word, other) { return other }
  }

  ""
}

fn padded(text: Str, style: Style, width: Size) -> Run {
  Run { text: text + " ".repeat(width - tui.display_width(text)), style }
}

// Lines up rows that have the same number of words, and keeps the position `focus` in view. If they
// have no words, each shows `if_empty`.
pub fn aligned(
  rows: [TableRow],
  focus: Size,
  room: Int,
  rival: Size = 0,
  if_empty: Str = blank,
) -> List<List<Run>> {
  var lead_width = 0, wanted = List.filled(rows[0].words.size, Size(0))
  for each_row in rows {
    lead_width = max(lead_width, tui.display_width(each_row.lead.text) + 2)
    for position, word in each_row.words { wanted[position] = max(wanted[position], word.width()) }
  }

  leads = rows.map(each_row => padded(each_row.lead.text, each_row.lead.style, lead_width))
  if wanted.is_empty() { return leads.map(lead => [lead, cell(if_empty, muted)]) }

  (first, widths) = share_room(rows[0].words, wanted, focus, room - lead_width)
  List.filled_by(rows.size, index => {
    var runs: List<Run> = [leads[index]]
    if first > 0 { runs.push(cell("… ", muted)) }
    for offset, width in widths {
      word = rows[index].words[first + offset]
      shown = Excerpt(word.text, rival_of(word.text, rows, first + offset, rival)).within(width)
      if offset > 0 { runs.push(cell(" ")) }
      runs.push(padded(shown, word.style, width))
    }

    if first + widths.size < wanted.size { runs.push(cell(" …", muted)) }
    runs
  })
}
