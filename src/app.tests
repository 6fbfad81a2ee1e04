import random
import ./helpers { Word, app_for, field_lines, field_rules, grouped_by, job_app, line_text }
import ./log
import ./report

test "a line is split, scored and placed, and only then counts as read" {
  var app = job_app(), seen = List<(Size, Phase, Size)>()
  for _ in 0..4 {
    seen.push((app.line, app.phase, app.lines_read()))
    app.step()
  }

  expect seen == [(0, :split, 0), (0, :score, 0), (0, :place, 1), (1, :split, 1)]
}

test "a step back undoes a step" {
  var app = job_app()
  for _ in 0..each(0..6) { app.step() }
  before = (app.line, app.phase)
  app.step()
  app.step_back()
  expect (app.line, app.phase) == before
}

test "stepping stops at both ends" {
  var app = job_app()
  app.step_back()
  app.previous_line()
  expect app.line == 0 and app.phase is :split

  app.go_to_end()
  app.step()
  app.next_line()
  expect app.lines_read() == app.grouping.lines.size
}

// The tests below work out what each line changed from the words of the log alone.
type Form = word | number | anything

// Lines of three words, which all have the first in common so that they often merge.
fn similar_lines(seed: u64, threshold: Percent) -> App {
  var rng = random.new(seed), lines = List<Text>()
  for _ in 0..12 {
    lines.push(line_text([:job] + List.filled_by(2, _ => Word.all[rng.below(Word.all.size)])))
  }

  App.new(lines, Rules { threshold })
}

fn form_after(app: App, id: Size, position: Size, lines_read: Size) -> Form {
  var words = List<Str>()
  for line in 0..lines_read {
    if app.grouping.homes[line] == id { words.push(app.grouping.words(line)[position]) }
  }

  if words.all(word => word == words[0]) { return :word }
  if words.all(word => word is "200" | "500") { :number } else { :anything }
}

// The lines that changed this position's form, in order.
fn changes(app: App, id: Size, position: Size, lines_read: Size) -> List<Size> {
  List
    .filled_by(lines_read, line => Size(line))
    .filter(line => form_after(app, id, position, line) != form_after(app, id, position, line + 1))
}

// Each line that made a <*>, with the leftmost position where it did.
fn expected_stops(app: App) -> List<(Size, Size)> {
  var stops = List<(Size, Size)>()
  for line, id in app.grouping.homes {
    lost = [0, 1, 2].find_where(
      position => form_after(app, id, position, line) is not :anything
        and form_after(app, id, position, line + 1) is :anything
    )
    if lost is some(position) { stops.push((line, position)) }
  }

  stops
}

test "n, N and a run stop at just the lines that make a <*>" (seed: u64, threshold: Percent) {
  var app = similar_lines(seed, threshold)
  stops = expected_stops(app)
  for stop in stops {
    app.next_loss()
    expect (app.line, app.position) == stop
  }

  app.next_loss()
  expect app.notice.whole().starts_with("No later line")

  // N looks before the current line, and a run always pauses at the last.
  earlier = stops.filter(((line, _)) => line < app.last_line())
  app.go_to_end()
  for stop in earlier.reversed() {
    app.previous_loss()
    expect (app.line, app.position) == stop
  }

  var pauses = List<(Size, Size)>()
  app.go_to_start()
  while app.lines_read() <= app.last_line() {
    app.is_running = true
    app.run_step()
    if not app.is_running and app.line < app.last_line() { pauses.push((app.line, app.position)) }
  }

  expect pauses == earlier
}

test "a wildcard is blamed on the line that gave it its form" (seed: u64, threshold: Percent) {
  var app = similar_lines(seed, threshold)
  for line in 0..=app.last_line() {
    app.go_to(line, :place)
    for position in 0..3 {
      app.position = position
      expect app.chosen_wildcard_line() == changes(app, app.selected, position, line + 1).last()
    }
  }
}

test "every line that changed a position's form is saved" (seed: u64, threshold: Percent) {
  app = similar_lines(seed, threshold)
  homes = app.grouping.homes
  for id, entry in report.of(app.grouping).templates {
    var examples =
      Set.of([homes.find(id), homes.find_last_where(home => home == id)].filter_map(it => it))
    var wildcards = List<(Int, Int)>()
    for position in 0..3 {
      lines = changes(app, id, position, homes.size)
      examples.extend(lines)
      if lines.last() is some(line) { wildcards.push((position + 1, line + 1)) }
    }

    expect entry.wildcards.map(wildcard => (wildcard.position, wildcard.at_line)) == wildcards
    expect entry.examples.map(example => example.line - 1)
      == examples.keys().sorted().map(line => Int(line))
  }
}

test "p takes back any loss, and a second p undoes that" (seed: u64, threshold: Percent) {
  start = similar_lines(seed, threshold)
  for (line, position) in expected_stops(start) {
    var app = copy start
    app.go_to(line, :place)
    was_number = form_after(app, app.home(), position, line) is :number
    owner = if was_number { line } else { app.grouping.templates[app.home()].lines[0] }
    app.toggle_chosen_word()
    expect app.grouping.rules.protected.keys() == [app.grouping.words(owner)[position]]
    app.toggle_chosen_word()
    expect app.grouping.rules == start.grouping.rules and app.line == line
  }
}

test "n stops at a word that's lost in a Latin-1 log" {
  bytes = concat(["paiement 1 a r", [0xe9], "ussi\npaiement 2 a ", [0xe9], "chou", [0xe9]])
  var app = App.new(log.read_lines(bytes), Rules {})
  app.next_loss()
  expect (app.line, app.position) == (1, 3)
  expect app.grouping.templates[0].text(2) == "paiement <#> a <*>"
}

test "at any step, P toggles just the chosen field, and a second P undoes that" (seed: u64) {
  var rng = random.new(seed)
  lines = field_lines(edit rng, 12)
  var app = App.new(lines.map(line => line.text()), field_rules(edit rng))
  for _ in 0..2 + rng.below(34) { app.step() }
  app.select(rng.below(app.template_count()))
  app.position = rng.below(4)

  (before, first) = (copy app, lines[app.grouping.templates[app.selected].lines[0]])
  var expected = copy before.grouping.rules
  key = if first.frame.keys.has(app.position) {
    app.position
  } else {
    first.frame.key_of[app.position]
  }

  if key is some(at) and not expected.protected_fields.swap_remove(first.words[at].text) {
    expected.protected_fields.add(first.words[at].text)
  }

  app.toggle_chosen_field()
  expect app.grouping.rules == expected and (app.line, app.phase) == (before.line, before.phase)
  app.toggle_chosen_field()
  expect app.grouping.rules == before.grouping.rules and app.grouping.homes == before.grouping.homes
}

test "templates of other shapes don't use up a slice, since a line isn't compared with them" {
  app = App.new(List.filled_by(3000, line => "token{line}="), Rules { splitting: :at_signs })
  expect not app.is_grouping() and app.grouping.templates.size == 3000
}

// A session that's at any step, after any changes of the rules.
fn wandered(seed: u64) -> App {
  var rng = random.new(seed)
  lines = field_lines(edit rng, 12).map(line => line.text())
  var app = App.new(lines, each(Rules {}, field_rules(edit rng)))
  for _ in 0..1 + rng.below(8) {
    app.go_to(rng.below(lines.size), Phase.all[rng.below(Phase.all.size)])
    app.select(rng.below(lines.size))
    for _ in 0..rng.below(4) { app.select_next_word() }
    match rng.below(5) {
      0 => app.toggle_chosen_word()
      1 => app.toggle_chosen_field()
      2 => app.change_threshold(-20)
      3 => app.toggle_fields()
      else => {}
    }
  }

  app
}

test "f keeps the lines, the step and the other rules, and a second f undoes it" (seed: u64) {
  before = wandered(seed)
  var app = copy before
  app.toggle_fields()
  rules = app.grouping.rules
  expect rules.splitting != before.grouping.rules.splitting
  expect rules == (Rules { ..before.grouping.rules, splitting: rules.splitting })
  expect app.grouping == grouped_by(before.grouping.lines.map(line => line[..]), rules)
  expect (app.line, app.phase, app.position) == (before.line, before.phase, 0)
  expect app.selected == app.grouping.homes[before.grouping.templates[before.selected].lines[0]]

  app.toggle_fields()
  expect app.grouping == before.grouping and (app.line, app.phase) == (before.line, before.phase)
  expect app.has_unsaved_rules() == before.has_unsaved_rules()
}
