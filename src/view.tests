// Stepping, running and the header. The other screen tests are in files of their own, by subject.
import random
import system { FakeDisk }
import ./grouping { Rules }
import ./helpers {
  Line, Scrap, Word, backup_log, field_lines, field_rules, job_log, line_text, nightly_log,
  scrap_text, status_log,
}
import ./program { Program, down, fields_on, left, listed_templates, right, row_with, up }
import ./shape

with Fs, Disk, FileInfo, FileControl = FakeDisk.new()

test "the first line starts out split, with no templates" {
  screen = Program().press("")
  expect screen.contains("Line 1 of 6") and screen.contains("[job] [1] [has] [passed]")
  expect screen.contains("0 templates from 0 lines")
}

test "the templates are shown as they were at each line" {
  expect Program().press("  ").contains("1× job 1 has passed")
  expect Program().press("G").contains("5× job <#> has <*>")
  expect Program().press("G,,,,").contains("2× job <#> has passed")
  expect Program().press("G\x7f").contains("2 templates from 5 lines")
  expect Program().press("Gg") == Program().press("")
}

// Ten short lines that often merge, under some threshold and at most one protected word.
fn random_app(seed: u64) -> App {
  var rng = random.new(seed), lines = List<Text>(), protected = Set<Text>()
  for _ in 0..10 {
    size = [0, 2, 3, 3, 3][rng.below(5)]
    lines.push(line_text(List.filled_by(size, _ => Word.all[rng.below(Word.all.size)])))
  }

  if rng.below(2) == 0 { protected.add(Word.all[rng.below(Word.all.size)].text) }
  App.new(lines, Rules { threshold: 10 * rng.below(7), protected })
}

// Works the rows of the lower panel out from the words of the lines that have been read.
fn expected_templates(app: App, lines_read: Size) -> List<Text> {
  var groups = Map<Size, List<List<Str>>>()
  for line, id in app.grouping.homes[..lines_read] {
    groups.get_or_insert(id, []).push(app.grouping.lines[line].words().list())
  }

  groups.map((id, members) => {
    words = List.filled_by(members[0].size, position => {
      column = members.map(member => member[position])
      if column.all(word => word == column[0]) { return column[0] }
      if column.all(word => word is "200" | "500") { "<#>" } else { "<*>" }
    })

    "T{id + 1} {members.size}× {if words.is_empty() { "(blank)" } else { words.join(" ") }}"
  })
}

test "at every step, the screen lists each line that's been read under a template that fits" (
  seed: u64,
) {
  var program = Program.of(random_app(seed), (80, 40))
  for steps in 1..3 * program.app.grouping.lines.size {
    screen = program.press(" ")
    expect listed_templates(screen) == expected_templates(program.app, (steps + 1) / 3)
  }
}

// Steps forward to where `app` is, in a log whose later lines are all blank.
fn without_later_lines(app: App) -> App {
  lines = app.grouping.lines
  var other = App.new(
    lines[..=app.line] + List.filled(app.last_line() - app.line, Text()),
    app.grouping.rules,
  )
  other.dismiss_notice()  // It may warn of a protected word that only the later lines have.
  while (other.line, other.phase) != (app.line, app.phase) { other.step() }
  other.select(app.selected)
  while other.position > app.position { other.select_previous_word() }
  while other.position < app.position { other.select_next_word() }
  other
}

test "running back shows nothing of the later lines, in any word or color" (seed: u64) {
  set_time_limit(120s)
  var rng = random.new(seed)
  app = if each(false, true) {
    App.new(field_lines(edit rng, 10).map(line => line.text()), field_rules(edit rng))
  } else {
    random_app(seed)
  }

  var program = Program.of(app, (80, 40))
  _ = program.press("G")
  for _ in 1..3 * program.app.grouping.lines.size {
    _ = program.press("\x7f" + [up, down, left, right][rng.below(4)])
    var other = Program.of(without_later_lines(program.app), (80, 40))
    expect program.render().runs() == other.render().runs()

    // The same goes for the words behind a wildcard.
    expect program.press("w") == other.press("w")
    _ = program.press("\x1b")
  }
}

test "Enter runs back to the line that made the chosen wildcard" {
  screen = Program().press("G{right.repeat(3)}\r")
  expect screen.contains("Line 4 of 6")
  expect screen.contains("“passed” became a wildcard at line 4, which has “failed”.")
  expect Program().press("G{right}\r").contains("Line 2 of 6")
}

test "Enter explains itself on a word that isn't a wildcard yet, until the next key" {
  expect Program().press("..{right.repeat(3)}\r").contains("Choose a wildcard first")
  expect Program().press("..{right.repeat(3)}\r{left}").contains("Every line here has “has”.")
}

test "n and N find the lines that lose a word, and skip those that lose a number" {
  expect Program().press(each("n", "GN")).contains("“passed” became a wildcard at line 4")
  expect Program().press("nn").contains("No later line")
  expect Program().press("nN").contains("No earlier line")
}

test "n and N stop at a word that follows two numbers" {
  var program = Program(backup_log)
  screen = program.press(each("n", "GN"))
  expect screen.contains("Line 3 of 4") and screen.contains("Merged into T1, with a score of 83%.")
  expect screen.contains("▲ <#> was lost to “timeout”.")
  expect ui.highlighted_text(program.render()).ends_with("<*>")
  expect Program(backup_log).press("nn").contains("No later line")
}

test "Enter and the status line give the line that made the wildcard as it's shown" {
  keys = "G{right.repeat(5)}"
  expect Program(backup_log).press(keys).contains("<#> became <*> at line 3, which has “timeout”.")
  expect Program(backup_log).press("{keys}\r").contains("Line 3 of 4")

  earlier = Program(backup_log).press("{keys}\r,{each("", "\r")}")
  expect earlier.contains("Line 2 of 4") and earlier.contains("2× backup of db finished with <#>")
  expect earlier.contains("“0” became a wildcard at line 2, which has “1”.")
}

test "a line that loses a word and a <#> names both, and the leftmost is chosen" {
  screen = Program(nightly_log).press("n")
  expect screen.contains("Line 3 of 3") and screen.contains("with a score of 77%.")
  expect screen.contains("▲ “alpha” was lost to “beta”, and <#> was lost to “forever”.")
  expect screen.contains("“alpha” became a wildcard at line 3, which has “beta”.")
}

test "a run steps by itself, and pauses at a lost word and at the end" {
  var program = Program()
  _ = program.press(each("r", "GR"))
  program.wait(time_per_step, 3)
  expect program.app.line == 1

  program.wait(time_per_step, 37)
  expect program.app.lines_read() == 4 and program.app.notice.whole().starts_with("Paused")

  var finished = Program()
  _ = finished.press("nr")
  finished.wait(time_per_step, 40)
  expect finished.app.lines_read() == 6 and not finished.app.is_running
}

test "a run pauses at a word that follows two numbers" {
  var program = Program(backup_log)
  _ = program.press("GR")
  program.wait(time_per_step, 40)
  expect program.app.lines_read() == 3 and program.app.position == 5
  expect program.app.notice.whole().starts_with("Paused")
}

test "any key pauses a run" {
  var program = Program()
  _ = program.press(each("rr", "rx", "r?"))
  program.wait(time_per_step, 9)
  expect program.app.line == 0
}

test "the header shows fields just while they're on" {
  expect row_with(Program(status_log, fields_on).press(""), "merge at").contains("60%  fields")
  expect not row_with(Program(status_log).press(""), "merge at").contains("fields")
}

test "the header tells a protected word from a protected field" {
  expect Program(status_log, fields_on)
    .press("G{right.repeat(2)}Pp")
    .contains("protected: status status=")
}

test "no keys can break the screen, at any size" (
  lines: List<Line>,
  keys: List<u8>,
  size: (u8, u8),
  scraps: List<List<Scrap>>,
) {
  var text: Text = job_log
  for line in lines { text.add("\n{line_text(line)}") }
  splitting = each(shape.Splitting.all)
  if splitting is :at_signs {
    text = ([copy status_log] + scraps.map(line => scrap_text(line))).join("\n")
  }

  var program = Program(text, Rules { splitting }, (size.0 % 100, size.1 % 30))
  all_keys = " |.|,|g|G|n|N|r|R|p|P|f|w|+|-|s|y|?|q|\x7f|\r|\x1b|{up}|{down}|{left}|{right}"
  choices = all_keys.split('|').list()
  for key in keys.first_items(40) {
    program.session.advance(time_per_step)
    _ = program.press(choices[key % choices.size])
    expect program.app.selected < max(program.app.template_count(), 1)
    expect program.app.position < max(program.app.chosen_slots().size, 1)
  }
}
