// The lower panel, which lists the templates as they are at this step, and describes the chosen
// word.
import extra/term_ui as ui
import extra/tui { Run, Style }
import ./app { App }
import ./cells { cell, muted, strong, template_name }
import ./sentence { Sentence }

pub fn show(edit app: App) {
  claim before ui.list(_, count) { count == (old app).template_count() }

  lines_read = app.lines_read()
  count = app.template_count()
  title = "{count.with_noun("template", "templates")} from {lines_read.with_noun("line", "lines")}"
  ui.panel(title, height: :fill, padding: (1, 0), () => ui.with_size((columns, _) => {
    chosen = ui.list("templates", count, app.selected, id => {
      ui.styled_text(template_row(app, id, columns), wraps: false)
    })

    if chosen != app.selected { app.select(chosen) }
  }))

  if ui.is_pressed(:left) { app.select_previous_word() }
  if ui.is_pressed(:right) { app.select_next_word() }
}

fn template_row(app: App, id: Size, columns: Size) -> List<Run> {
  // The row is laid out from the template's words as they were at this step.
  claim before cells.row(words, shape, _, _) {
    slots = app.grouping.templates[id].slots
    shape == app.grouping.templates[id].shape
      and words.size == slots.size
      and every position, slot in slots { words[position].text == slot.text(app.lines_read()) }
  }

  template = app.grouping.templates[id]
  lines_read = app.lines_read()
  is_selected = id == app.selected
  name = template_name(id).pad_end(template_name(app.template_count()).size)
  count = template.count(lines_read).with_commas().pad_start(lines_read.with_commas().size)
  lead = cell(
    "{if is_selected { "›" } else { " " }} {name} {count}× ",
    if is_selected { strong } else { muted },
  )

  var words =
    template.slots.map(slot => cells.slot_word(slot, lines_read, app.grouping.rules.protected))
  if is_selected and not words.is_empty() { words[app.position].style.reverse = true }
  room = columns - tui.display_width(lead.text) - 1  // The list may draw a scrollbar.
  [lead] + cells.row(words, template.shape, if is_selected { app.position } else { 0 }, room)
}

pub fn describe_chosen_word(app: App) -> Sentence {
  slot = app.chosen_slot() else return Sentence()
  start = if app.chosen_value_key() is some(key) {
    Sentence("Field ").quote(key).add(": ")
  } else {
    Sentence()
  }

  line = app.chosen_wildcard_line()
    else return start.add("Every line here has ").quote(slot.word).add(".")

  other = app.grouping.words(line)[app.position]
  at_line = "at line {(line + 1).with_commas()}, which has "
  if slot.has_lost_number(app.lines_read()) {
    return start.add("<#> became <*> {at_line}").quote(other).add(".")
  }

  start.quote(slot.word, other).add(" became a wildcard {at_line}").quote(other, slot.word).add(".")
}
