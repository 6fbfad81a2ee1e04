// The upper panel, which shows the current step of the current line.
import extra/term_ui as ui
import extra/tui { Run }
import ./app { App }
import ./cells { TableRow, Word, cell, muted, strong, template_name }
import ./grouping { Candidate }
import ./log
import ./sentence { Sentence }

pub fn show(app: App) {
  title = "Line {(app.line + 1).with_commas()} of {app.grouping.lines.size.with_commas()}"
  ui.panel(title, height: :percent(50), padding: (1, 0), () => {
    ui.label(cell(app.grouping.lines[app.line].replace("\t", " ")).text, style: muted)
    ui.with_size((columns, rows) => match app.phase {
      :split => split_step(app, columns * rows)
      :score => score_step(app, columns, rows)
      :place => place_step(app, columns, rows)
    })
  })
}

fn styled(app: App, text: Str) -> Word {
  if app.grouping.rules.protected.has(text) { return Word { text, style: cells.protected } }
  Word { text, style: if log.is_number(text) { cells.number } else { strong } }
}

fn line_row(app: App) -> TableRow {
  words = app.grouping.words(app.line).map(word => styled(app, word))
  TableRow { lead: cell("this line", muted), words }
}

// The table scrolls with the chosen word, if that's in a template of the same length. `rival`
// is the row that this line is chiefly set against.
fn show_table(app: App, rows: [TableRow], rival: Size, columns: Size) {
  follows = app.chosen_slots().size == rows[0].words.size
  if_empty = if app.grouping.templates[app.home()].shape.is_blank() {
    cells.blank
  } else {
    "(no words)"
  }

  for runs in cells.aligned(
    rows,
    if follows { app.position } else { 0 },
    columns,
    rival,
    if_empty,
  ) {
    ui.styled_text(runs, wraps: false)
  }
}

fn split_step(app: App, max_words: Size) {
  words = app.grouping.words(app.line)
  ui.label("Split into {words.size.with_noun("word", "words")}.", style: strong)
  if words.any(log.is_number) {
    ui.label("Those with a digit are numbers, and two numbers don't affect a score.")
  }

  var runs = List<Run>()
  for word in words.first_items(max_words) {
    runs.append([cell("[", muted), styled(app, word).cell(), cell("] ", muted)])
  }

  ui.label("")
  ui.styled_text(runs)
}

fn score_step(app: App, columns: Size, rows: Size) {
  candidates = app.grouping.candidates(app.line)
  if candidates.is_empty() { return ui.text(no_candidates(app), style: strong) }

  // The winner is always shown, however many that scored higher were barred.
  var shown = copy candidates.first_items(max(rows - 3, 1))
  winner = candidates.find_where(candidate => candidate.template == app.home())
  if winner is some(rank) and rank >= shown.size { shown[shown.size - 1] = candidates[rank] }

  hidden = candidates.size - shown.size
  more = if hidden > 0 { " ({hidden.with_commas()} not shown)" } else { "" }
  likeness = if app.grouping.rules.splitting is :at_signs { "shape" } else { "length" }
  ui.label(
    "Scored against {candidates.size.with_noun("template", "templates")} of the same {likeness}{more}.",
    style: strong,
  )
  ui.label("")
  chosen = shown.find_where(candidate => candidate.template == app.selected) else 0
  table_rows = [line_row(app)] + shown.map(candidate => candidate_row(app, candidate))
  show_table(app, table_rows, rival: chosen + 1, columns)
}

fn no_candidates(app: App) -> Text {
  if app.grouping.rules.splitting is :at_signs { return "No template has this shape yet." }
  "No template has {app.grouping.words(app.line).size.with_noun("word", "words")} yet."
}

fn candidate_row(app: App, candidate: Candidate) -> TableRow {
  (verdict, style) = if candidate.template == app.home() {
    ("best", cells.matching)
  } else if candidate.score.percent() < app.grouping.rules.threshold {
    ("low", muted)
  } else if candidate.bar is not none {
    ("barred", cells.protected)
  } else {
    ("", cells.plain)
  }

  slots = app.grouping.templates[candidate.template].slots
  var words = List<Word>()
  for position, word in app.grouping.words(app.line) {
    word_style = match slots[position].compare(word, app.line) {
      :same => cells.matching
      :different => cells.differing
      :numbers => muted
    }

    words.push(Word { text: slots[position].text(app.line), style: word_style })
  }

  if candidate.bar?.position is some(position) { words[position].style = cells.protected }
  score = candidate.score
  points = "{score.same}/{score.compared} " + "{score.percent()}%".pad_start(4)
  name = template_name(candidate.template).pad_end(template_name(app.template_count() - 1).size)
  TableRow { lead: cell("{name} {points} {verdict}", style), words }
}

fn place_step(app: App, columns: Size, rows: Size) {
  name = template_name(app.home())
  candidates = app.grouping.candidates(app.line)
  var table_rows: List<TableRow> = [line_row(app), home_row(app, "{name} now", app.line + 1)]
  if candidates.first_where(candidate => candidate.template == app.home()) is some(winner) {
    ui.label("Merged into {name}, with a score of {winner.score.percent()}%.", style: strong)
    table_rows.insert(1, home_row(app, "{name} was", app.line))
  } else {
    ui.label("Given its own template, {name}.", style: strong)
  }

  ui.label("")
  show_table(app, table_rows, rival: 1, columns)
  ui.label("")

  // The losses may take all the rows that are left, apart from one for the reason.
  reason = why_not_best(app, candidates)
  rows_left = rows - 3 - table_rows.size
  losses = describe_losses(app, columns, max(rows_left - if reason is none { 0 } else { 1 }, 1))
  for row in losses { ui.label(row, style: cells.wildcard) }
  if reason is some(text) {
    for row in text.paragraph(columns, max(rows_left - losses.size, 1)) { ui.label(row) }
  }
}

// The line's template at that moment, with whatever this line changes in it underlined.
fn home_row(app: App, lead: Str, lines_read: Size) -> TableRow {
  from app

  words = app.grouping.templates[app.home()].slots.map(slot => {
    var shown = cells.slot_word(slot, lines_read, app.grouping.rules.protected)
    shown.style.underline = slot.form(app.line) != slot.form(app.line + 1)
    shown
  })

  TableRow { lead: cell(lead, muted), words }
}

// Returns the rows of the ▲ sentence. If it has no room for every loss, it starts from the chosen
// one, so that the arrows reach them all, and counts those that it leaves out.
fn describe_losses(app: App, columns: Size, rows: Size) -> List<Text> {
  var lost = List<Size>()
  for position, slot in app.grouping.templates[app.home()].slots {
    if slot.is_word_lost_at(app.line) { lost.push(position) }
  }

  if lost.is_empty() { return [] }

  // No loss is told in less than a column, so there's no need to try more than this many.
  max_count = max(columns * rows, 1)
  if lost.size <= max_count {
    all = loss_sentence(app, lost, lost.size).paragraph(columns, rows)
    if all.size <= rows { return all }
  }

  rest = lost[(lost.find_last_where(position => position <= app.position) else 0)..]
  count = sentence.largest(1, min(rest.size, max_count), it => {
    loss_sentence(app, rest[..it], lost.size).paragraph(columns, rows).size <= rows
  })

  loss_sentence(app, rest[..count], lost.size).paragraph(columns, rows)
}

fn loss_sentence(app: App, positions: [Size], total: Size) -> Sentence {
  slots = app.grouping.templates[app.home()].slots
  words = app.grouping.words(app.line)
  var text = Sentence("▲ ")
  for index, position in positions {
    if index > 0 { text = text.add(", and ") }
    (lost, brought) = (slots[position].word[..], words[position])
    text = if slots[position].has_lost_number(app.line + 1) {
      text.add("<#> was lost to ").quote(brought)
    } else {
      text.quote(lost, brought).add(" was lost to ").quote(brought, lost)
    }
  }

  hidden = total - positions.size
  text.add(if hidden > 0 { ", and {hidden.with_commas()} more." } else { "." })
}

// Explains why the line didn't go to the template that scored highest.
fn why_not_best(app: App, candidates: [Candidate]) -> Sentence? {
  best = candidates.first() else return Sentence(no_candidates(app))
  if best.template == app.home() { return none }

  scored = "{template_name(best.template)} scored {best.score.percent()}%"
  threshold = app.grouping.rules.threshold
  if best.score.percent() < threshold {
    return Sentence("{scored}, the highest, but a merge takes {threshold}%.")
  }

  bar = best.bar else panic("only a protection keeps a line out of the best template")
  Sentence("{scored}, but {bar.kind.prefix}").quote(bar.name, bar.rival).add(" is protected.")
}
