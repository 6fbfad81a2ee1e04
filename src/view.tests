// A Session runs the view with no terminal.
import ./helpers { job_app }

fn render(edit session: ui.Session, edit app: App) -> tui.Frame {
  session.render((edit provider) => with ui.View = edit provider { show(edit app) })
}

// Returns the text on the screen after these keys are typed.
fn screen_after(keys: Str) -> Text {
  var app = job_app(), session = ui.Session.new((80, 24))
  session.send_keys(keys)
  render(edit session, edit app).text()
}

test "the first line starts out split, with no templates" {
  screen = screen_after("")
  expect screen.contains("Line 1 of 6") and screen.contains("[job] [1] [has] [passed]")
  expect screen.contains("0 templates from 0 lines")
}

test "the templates are shown as they were at each line" {
  expect screen_after("  ").contains("1× job 1 has passed")
  expect screen_after("G").contains("5× job <#> has <*>")
  expect screen_after("G,,,,").contains("2× job <#> has passed")
  expect screen_after("G\x7f").contains("2 templates from 5 lines")
  expect screen_after("Gg") == screen_after("")
}
