// The boxes that open over the screen.
import extra/term_ui as ui
import extra/tui
import ./app { App, WordList }
import ./cells { cell, muted, strong, template_name }
import ./excerpt { Excerpt }
import ./grouping { Rules }
import ./saving { Files }

const keys: [(Str, Str)] = [
  ("Space  Backspace", "one step on or back: split, score, place"),
  (".  ,", "one line on or back"),
  ("g  G", "the first line, the last line"),
  ("n  N", "the next or previous line that loses a word"),
  ("r  R", "run from here, or replay from the start"),
  ("arrows", "choose a template, and a word in it"),
  ("Enter", "run back to where that word became a wildcard"),
  ("w", "list the words behind that wildcard"),
  ("p", "protect that word, or stop protecting it"),
  ("P", "protect that word's field, or stop protecting it"),
  ("f", "turn fields on or off, for JSON and key=value"),
  ("+  -", "raise or lower the threshold"),
  ("s", "save the templates of the whole log"),
  ("q", "quit"),
]

pub fn show(edit app: App, files: Files) {
  dialog = app.dialog else return
  match dialog {
    :help => help(edit app)
    :words(list) => word_list(edit app, list_width(list, app.lines_read()))
    :replace_file => replace_file(edit app, files)
    :unsaved_rules => unsaved_rules(edit app, files)
  }
}

fn is_dismissed() -> Bool {
  ui.is_pressed(:escape, help: "close") or ui.is_pressed(:char('q'))
}

fn help(edit app: App) {
  ui.dialog("help", "Keys", width: :fixed(70), () => {
    for (key, action) in keys {
      ui.styled_text([cell(key.pad_end(18), strong), cell(action)])
    }

    ui.label("")
    ui.styled_text([
      cell("<*>", cells.wildcard),
      cell(" stands for any word, and "),
      cell("<#>", cells.number),
      cell(" for any word with a digit."),
    ])
    ui.label("P needs fields (f). --protect-field KEY does it from the start.")
    if is_dismissed() or ui.is_pressed(:char('?')) { app.dialog = none }
    ui.key_help()
  })
}

const max_listed_words = 12

// Wide enough for the longest word, whose bytes are no fewer than its columns, beside the border,
// a count and a line number. The screen's edge limits it.
fn list_width(list: WordList, lines_read: Size) -> Size {
  max(64, list.longest + 2 * lines_read.with_commas().size + 18)
}

fn word_list(edit app: App, width: Size) {
  ui.dialog(
    "words",
    "Word {app.position + 1} of {template_name(app.selected)}",
    width: :fixed(width),
    () => {
      some(:words(list)) = edit app.dialog else return
      list.selected = ui.list(
        "words",
        list.words.size,
        list.selected,
        height: :fixed(min(list.words.size, max_listed_words)),
        index => { word_row(list, index) },
      )

      chosen = list.words[list.selected]
      if ui.is_pressed(:char('p'), help: "protect or unprotect") {
        app.dialog = none
        app.toggle_protection(:word, chosen.word)
      } else if ui.is_pressed(:enter, help: "run back to it") {
        app.dialog = none
        app.visit(chosen.first_line)
      } else if is_dismissed() {
        app.dialog = none
      }

      ui.label("")
      ui.key_help()
    },
  )
}

fn word_row(list: WordList, index: Size) {
  entry = list.words[index]
  count = entry.count.with_commas().pad_start(list.words[0].count.with_commas().size)
  ui.row(() => {
    style = tui.Style { reverse: index == list.selected }
    ui.with_size(height: :fixed(1), (columns, _) => {
      word = Excerpt(entry.word, most_alike(list, index)).within(max(columns - count.size - 2, 0))
      ui.label("{count}× {word}", style: style)
    })

    ui.label(" from line {(entry.first_line + 1).with_commas()}", style: muted)
  })
}

// Of the words that can be on the screen with this one, returns the one that starts most like it.
fn most_alike(list: WordList, index: Size) -> Text {
  word = list.words[index].word
  nearby = list.words[max(index - max_listed_words, 0)..].first_items(2 * max_listed_words)
  closest = nearby.max_by(other => {
    if other.word == word { -1 } else { word.common_prefix(other.word).size }
  })

  closest?.word else ""
}

fn replace_file(edit app: App, files: Files) {
  ui.dialog("replace", "Replace the file?", gap: 1, () => {
    ui.text(cell("{files.out.display()} is already there.").text)
    if ui.is_pressed(:char('y'), help: "replace it") {
      app.dialog = none
      saving.save(edit app, files, may_replace: true)
    }

    if is_dismissed() or ui.is_pressed(:char('n')) { app.dialog = none }
    ui.key_help()
  })
}

fn describe_change(before: Rules, now: Rules) -> Text {
  has_fields = now.splitting is :at_signs
  var changes = List<Text>()
  if now.splitting != before.splitting {
    changes.push("turned fields {if has_fields { "on" } else { "off" }}")
  }

  if now != (Rules { ..before, splitting: now.splitting }) {
    protected = if has_fields or now.protected_fields != before.protected_fields {
      "words, the protected fields"
    } else {
      "words"
    }

    changes.push("changed the protected {protected} or the threshold")
  }

  changes.join(" and ")
}

fn unsaved_rules(edit app: App, files: Files) {
  ui.dialog("unsaved", "Quit without saving?", gap: 1, () => {
    change = describe_change(app.recorded_rules, app.grouping.rules)
    ui.text("You've {change}, and haven't saved the result.")
    if ui.is_pressed(:char('y'), help: "quit") { ui.quit() }
    if not app.is_grouping() and ui.is_pressed(:char('s'), help: "save") {
      app.dialog = none
      saving.save(edit app, files, may_replace: false)
    }

    if is_dismissed() or ui.is_pressed(:char('n')) { app.dialog = none }
    ui.key_help()
  })
}
