// The screen's layout, and what each key does.
import extra/term_ui as ui
import extra/tui { Run, Style }
import ./app { App, Phase }
import ./cells { cell, muted }
import ./line_view

// This runs again after every key or timer, so the state changes only inside a handler.
pub fn show(edit app: App) {
  header(app)
  line_view.show(app)
  templates(app)
  stepping_keys(edit app)
  if ui.is_pressed(:char('q'), help: "quit") { ui.quit() }
  ui.key_help()
}

fn header(app: App) {
  var runs = List<Run>()
  for phase in Phase.all {
    if phase is not :split { runs.push(cell("›", muted)) }
    style = if phase == app.phase { Style { reverse: true, bold: true } } else { muted }
    runs.push(cell(" {phase.name} ", style))
  }

  runs.push(cell("  merge at {app.grouping.rules.threshold}%"))
  ui.styled_text(runs, wraps: false)
}

fn templates(app: App) {
  lines_read = app.lines_read()
  count = app.grouping.template_count(lines_read)
  title = "{count.with_noun("template", "templates")} from {lines_read.with_noun("line", "lines")}"
  ui.panel(title, height: :fill, padding: (1, 0), () => ui.scroll_list("templates", count, id => {
    template = app.grouping.templates[id]
    ui.label(cell("T{id + 1} {template.count(lines_read)}× {template.text(lines_read)}").text)
  }))
}

fn stepping_keys(edit app: App) {
  if ui.is_pressed(:char(' '), help: "step") { app.step() }
  if ui.is_pressed(:backspace) { app.step_back() }
  if ui.is_pressed(:char('.')) { app.next_line() }
  if ui.is_pressed(:char(',')) { app.previous_line() }
  if ui.is_pressed(:char('g')) { app.go_to_start() }
  if ui.is_pressed(:char('G'), help: "end") { app.go_to_end() }
}
