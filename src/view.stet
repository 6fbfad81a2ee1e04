// The screen's layout, and what each key does.
import extra/term_ui as ui
import extra/tui { Run, Style }
import ./app { App, Phase }
import ./cells { cell, muted }
import ./dialogs
import ./line_view
import ./saving { Files }
import ./template_view

const threshold_step = 5
const time_per_step = 250ms

// A notice's words are shortened only if it would take more rows than this.
const notice_rows = 4

// A row of 80 columns has room to tell two words apart, but not beside a key.
const field_status_rows = 2

// A list would otherwise restyle its whole selected row, and hide which word is chosen.
pub const theme = ui.Theme { focus: Style {}, selection: Style {}, inactive_selection: Style {} }

// This runs again after every key or timer, so the state changes only inside a handler.
pub fn show(edit app: App, files: Files) {
  // Only y lets a save replace someone else's file, or quits with unsaved rules. Ctrl-C is handled
  // outside the view.
  claim before saving.save(_, _, may_replace) {
    not may_replace or last ui.is_pressed(:char('y'), :plain, _) returned true
  }

  claim before ui.quit() {
    last ui.is_pressed(:char('y'), :plain, _) returned true
      or last App.has_unsaved_rules(_) returned false
  }

  if app.is_grouping() { progress(edit app) } else { steps(edit app, files) }
  if ui.is_pressed(:char('q'), help: "quit") {
    if app.has_unsaved_rules() { app.dialog = :unsaved_rules } else { ui.quit() }
  }

  if app.dialog is none { ui.key_help() } else { ui.label("") }
  dialogs.show(edit app, files)
}

fn progress(edit app: App) {
  (done, total) = (app.grouping.homes.size, app.grouping.lines.size)
  header(app)
  ui.panel("Grouping", height: :fill, gap: 1, padding: (2, 1), () => {
    templates = app.grouping.templates.size.with_noun("template", "templates")
    ui.label("{done.with_commas()} of {total.with_commas()} lines, in {templates}")
    ui.progress_bar(done, total)
  })

  threshold_keys(edit app)
  if app.can_cancel_replay() and ui.is_pressed(:escape, help: "undo the change") {
    app.cancel_replay()
  }

  if ui.every("group", 1ms) { app.group_a_slice() }
}

fn steps(edit app: App, files: Files) {
  // Any key dismisses the notice, and pauses a run. That's all that r does during one.
  ui.intercept_keys(event => {
    app.dismiss_notice()
    was_running = replace(edit app.is_running, false)
    was_running and event is :key(:char('r'), :plain)
  })

  header(app)
  line_view.show(app)
  template_view.show(edit app)
  status_line(app)
  stepping_keys(edit app)
  running_keys(edit app)
  rule_keys(edit app)
  if ui.is_pressed(:char('s'), help: "save") { saving.save(edit app, files, may_replace: false) }
  if ui.is_pressed(:char('?'), help: "keys") { app.dialog = :help }
}

fn header(app: App) {
  var runs = List<Run>()
  for phase in Phase.all {
    if phase is not :split { runs.push(cell("›", muted)) }
    style = if phase == app.phase { Style { reverse: true, bold: true } } else { muted }
    runs.push(cell(" {phase.name} ", style))
  }

  runs.push(cell("  merge at {app.grouping.rules.threshold}%"))
  if app.grouping.rules.splitting is :at_signs { runs.push(cell("  fields")) }
  protected =
    app.grouping.rules.protected.keys() + app.grouping.rules.protected_fields.map(key => "{key}=")
  if not protected.is_empty() { runs.push(cell("  protected:")) }
  for name in protected { runs.push(cell(" {name}", cells.protected)) }
  ui.styled_text(runs, wraps: false)
}

// A notice or a value's status that needs more than a row takes them from the list of templates.
fn status_line(app: App) {
  ui.with_size(height: :fit, (columns, _) => {
    room = max(columns - 1, 0)
    if app.notice.is_empty() {
      status = template_view.describe_chosen_word(app)
      if app.chosen_value_key() is none { return ui.label(" {status.line(room)}") }
      for row in status.paragraph(room, field_status_rows) { ui.label(" {row}") }
      return
    }

    for row in app.notice.paragraph(room, notice_rows) { ui.label(" {row}", style: cells.strong) }
  })
}

fn stepping_keys(edit app: App) {
  if ui.is_pressed(:char(' '), help: "step") { app.step() }
  if ui.is_pressed(:backspace) { app.step_back() }
  if ui.is_pressed(:char('.')) { app.next_line() }
  if ui.is_pressed(:char(',')) { app.previous_line() }
  if ui.is_pressed(:char('g')) { app.go_to_start() }
  if ui.is_pressed(:char('G')) { app.go_to_end() }
  if ui.is_pressed(:char('n'), help: "next loss") { app.next_loss() }
  if ui.is_pressed(:char('N')) { app.previous_loss() }
  if ui.is_pressed(:enter, help: "go back") { app.run_back() }
}

fn running_keys(edit app: App) {
  if ui.is_pressed(:char('r'), help: if app.is_running { "pause" } else { "run" }) {
    app.is_running = true
  }

  if ui.is_pressed(:char('R')) {
    app.go_to_start()
    app.is_running = true
  }

  if app.is_running and ui.every("run", time_per_step) { app.run_step() }
}

fn rule_keys(edit app: App) {
  if ui.is_pressed(:char('p'), help: "protect") { app.toggle_chosen_word() }
  if ui.is_pressed(:char('P')) { app.toggle_chosen_field() }
  if ui.is_pressed(:char('f')) { app.toggle_fields() }
  if ui.is_pressed(:char('w')) { app.list_words() }
  threshold_keys(edit app)
}

fn threshold_keys(edit app: App) {
  if ui.is_pressed(:char('+')) { app.change_threshold(threshold_step) }
  if ui.is_pressed(:char('-')) { app.change_threshold(-threshold_step) }
}
