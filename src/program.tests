// The one way in which a screen test presses keys. A Session runs the whole view with no terminal.
import extra/term_ui as ui
import extra/tui
import ./app { App }
import ./grouping { Rules }
import ./helpers { app_for, job_log }
import ./saving { Files }
import ./view

pub const up = "\x1b[A"
pub const down = "\x1b[B"
pub const right = "\x1b[C"
pub const left = "\x1b[D"

pub const fields_on = Rules { splitting: :at_signs }

pub data Program { app: App, session: ui.Session }

// A large log's first grouping is still under way, until `finish` is called.
pub fn Program.new(
  text: Str = job_log,
  take rules: Rules = Rules {},
  size: (Int, Int) = (80, 24),
) -> Program {
  Program.of(app_for(text, rules), size)
}

pub fn Program.of(take app: App, size: (Int, Int) = (80, 24)) -> Program {
  Program { app, session: ui.Session.new(size, view.theme) }
}

pub fn Program.render(edit self) -> tui.Frame {
  @session.render((edit provider) => with ui.View = edit provider {
    view.show(edit @app, Files("jobs.log", "templates.json"))
  })
}

// Types the keys, and returns the text on the screen.
pub fn Program.press(edit self, keys: Str) -> Text {
  @session.send_keys(keys)
  @render().text()
}

// Lets this much time pass `count` times, and draws the screen after each.
pub fn Program.wait(edit self, time: Duration, count: Int = 1) {
  for _ in 0..count {
    @session.advance(time)
    _ = @render()
  }
}

// Waits for the grouping to end, and returns the text on the screen.
pub fn Program.finish(edit self) -> Text {
  while @app.is_grouping() { @wait(1ms) }
  @render().text()
}

pub fn row_with(screen: Str, text: Str) -> Text {
  screen.lines().first_where(row => row.contains(text)) else panic("no {text} in\n{screen}")
}

// The rows of the lower panel, with single spaces and no mark on the chosen one.
pub fn listed_templates(screen: Str) -> List<Text> {
  screen.lines()
    .filter(row => row.contains("×"))
    .map(row => row.replace("│", "").replace("›", "").words().list().join(" "))
}

pub fn header_has_fields(screen: Str) -> Bool { row_with(screen, "merge at").contains("fields") }
