import ./helpers { job_app }

test "a line is split, scored and placed, and only then counts as read" {
  var app = job_app(), seen = List<(Size, Phase, Size)>()
  for _ in 0..4 {
    seen.push((app.line, app.phase, app.lines_read()))
    app.step()
  }

  expect seen == [(0, :split, 0), (0, :score, 0), (0, :place, 1), (1, :split, 1)]
}

test "a step back undoes a step" {
  var app = job_app()
  for _ in 0..each(0..6) { app.step() }
  before = (app.line, app.phase)
  app.step()
  app.step_back()
  expect (app.line, app.phase) == before
}

test "stepping stops at both ends" {
  var app = job_app()
  app.step_back()
  app.previous_line()
  expect app.line == 0 and app.phase is :split

  app.go_to_end()
  app.step()
  app.next_line()
  expect app.lines_read() == app.grouping.lines.size
}
