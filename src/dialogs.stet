// The boxes that open over the screen.
import extra/term_ui as ui
import extra/tui
import ./app { App, WordList }
import ./cells { cell, muted, strong, template_name }
import ./saving { Files }

const keys: [(Str, Str)] = [
  ("Space  Backspace", "one step on or back: split, score, place"),
  (".  ,", "one line on or back"),
  ("g  G", "the first line, the last line"),
  ("n  N", "the next or previous line that loses a word"),
  ("r  R", "run from here, or replay from the start"),
  ("arrows", "choose a template, and a word in it"),
  ("Enter", "run back to where that word became a wildcard"),
  ("w", "list the words behind that wildcard"),
  ("p", "protect that word, or stop protecting it"),
  ("+  -", "raise or lower the threshold"),
  ("s", "save the templates of the whole log"),
  ("q", "quit"),
]

pub fn show(edit app: App, files: Files) {
  dialog = app.dialog else return
  match dialog {
    :help => help(edit app)
    :words(_) => word_list(edit app)
    :replace_file => replace_file(edit app, files)
    :unsaved_rules => unsaved_rules(edit app, files)
  }
}

fn is_dismissed() -> Bool {
  ui.is_pressed(:escape, help: "close") or ui.is_pressed(:char('q'))
}

fn help(edit app: App) {
  ui.dialog("help", "Keys", width: :fixed(70), () => {
    for (key, action) in keys {
      ui.styled_text([cell(key.pad_end(18), strong), cell(action)])
    }

    ui.label("")
    ui.styled_text([
      cell("<*>", cells.wildcard),
      cell(" stands for any word, and "),
      cell("<#>", cells.number),
      cell(" for any word with a digit."),
    ])
    if is_dismissed() or ui.is_pressed(:char('?')) { app.dialog = none }
    ui.key_help()
  })
}

fn word_list(edit app: App) {
  ui.dialog(
    "words",
    "Word {app.position + 1} of {template_name(app.selected)}",
    width: :fixed(64),
    () => {
      some(:words(list)) = edit app.dialog else return
      list.selected = ui.list(
        "words",
        list.words.size,
        list.selected,
        height: :fixed(min(list.words.size, 12)),
        index => { word_row(list, index) },
      )

      chosen = list.words[list.selected]
      if ui.is_pressed(:char('p'), help: "protect or unprotect") {
        app.dialog = none
        app.toggle_protection(chosen.word)
      } else if ui.is_pressed(:enter, help: "run back to it") {
        app.dialog = none
        app.visit(chosen.first_line)
      } else if is_dismissed() {
        app.dialog = none
      }

      ui.label("")
      ui.key_help()
    },
  )
}

fn word_row(list: WordList, index: Size) {
  entry = list.words[index]
  count = entry.count.with_commas().pad_start(list.words[0].count.with_commas().size)
  ui.row(() => {
    style = tui.Style { reverse: index == list.selected }
    ui.label(cell("{count}× {entry.word}").text, style: style, width: :fill)
    ui.label(" from line {(entry.first_line + 1).with_commas()}", style: muted)
  })
}

fn replace_file(edit app: App, files: Files) {
  ui.dialog("replace", "Replace the file?", gap: 1, () => {
    ui.text(cell("{files.out.display()} is already there.").text)
    if ui.is_pressed(:char('y'), help: "replace it") {
      app.dialog = none
      saving.save(edit app, files, may_replace: true)
    }

    if is_dismissed() or ui.is_pressed(:char('n')) { app.dialog = none }
    ui.key_help()
  })
}

fn unsaved_rules(edit app: App, files: Files) {
  ui.dialog("unsaved", "Quit without saving?", gap: 1, () => {
    ui.text("You've changed the protected words or the threshold, and haven't saved the result.")
    if ui.is_pressed(:char('y'), help: "quit") { ui.quit() }
    if not app.is_grouping() and ui.is_pressed(:char('s'), help: "save") {
      app.dialog = none
      saving.save(edit app, files, may_replace: false)
    }

    if is_dismissed() or ui.is_pressed(:char('n')) { app.dialog = none }
    ui.key_help()
  })
}
