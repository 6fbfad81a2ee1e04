// The upper panel, which shows the current step of the current line.
import extra/term_ui as ui
import extra/tui { Run }
import ./app { App }
import ./cells { cell, muted, strong }
import ./log

pub fn show(app: App) {
  title = "Line {(app.line + 1).with_commas()} of {app.grouping.lines.size.with_commas()}"
  ui.panel(title, height: :percent(50), padding: (1, 0), () => {
    ui.label(cell(app.grouping.lines[app.line].replace("\t", " ")).text, style: muted)
    ui.with_size((columns, rows) => match app.phase {
      :split => split_step(app, columns * rows)
      :score => ui.label("Scoring")
      :place => ui.label("Placed in T{app.grouping.homes[app.line] + 1}.")
    })
  })
}

fn split_step(app: App, max_words: Size) {
  words = app.grouping.words(app.line)
  ui.label("Split into {words.size.with_noun("word", "words")}.", style: strong)
  if words.any(log.is_number) {
    ui.label("Those with a digit are numbers, and two numbers don't affect a score.")
  }

  var runs = List<Run>()
  for word in words.first_items(max_words) {
    style = if log.is_number(word) { cells.number } else { strong }
    runs.append([cell("[", muted), cell(word, style), cell("] ", muted)])
  }

  ui.label("")
  ui.styled_text(runs)
}
