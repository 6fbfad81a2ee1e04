import random
import system { FakeDisk }
import ./grouping { Rules }
import ./helpers {
  Line, Scrap, Word, field_lines, field_rules, scrap_text, backup_log, billing_log, charge_log,
  sshd_log, status_log, wordless_log, failed_class, job_log, large_log, line_text, nightly_log,
  set_of, succeeded_class,
}
import ./program { Program, down, fields_on, left, listed_templates, right, row_with, up }
import ./sentence { Sentence }
import ./shape

with Fs, Disk, FileInfo, FileControl = FakeDisk.new()

test "the first line starts out split, with no templates" {
  screen = Program().press("")
  expect screen.contains("Line 1 of 6") and screen.contains("[job] [1] [has] [passed]")
  expect screen.contains("0 templates from 0 lines")
}

test "the templates are shown as they were at each line" {
  expect Program().press("  ").contains("1× job 1 has passed")
  expect Program().press("G").contains("5× job <#> has <*>")
  expect Program().press("G,,,,").contains("2× job <#> has passed")
  expect Program().press("G\x7f").contains("2 templates from 5 lines")
  expect Program().press("Gg") == Program().press("")
}

// Ten short lines that often merge, under some threshold and at most one protected word.
fn random_app(seed: u64) -> App {
  var rng = random.new(seed), lines = List<Text>(), protected = Set<Text>()
  for _ in 0..10 {
    size = [0, 2, 3, 3, 3][rng.below(5)]
    lines.push(line_text(List.filled_by(size, _ => Word.all[rng.below(Word.all.size)])))
  }

  if rng.below(2) == 0 { protected.add(Word.all[rng.below(Word.all.size)].text) }
  App.new(lines, Rules { threshold: 10 * rng.below(7), protected })
}

// Works the rows of the lower panel out from the words of the lines that have been read.
fn expected_templates(app: App, lines_read: Size) -> List<Text> {
  var groups = Map<Size, List<List<Str>>>()
  for line, id in app.grouping.homes[..lines_read] {
    groups.get_or_insert(id, []).push(app.grouping.lines[line].words().list())
  }

  groups.map((id, members) => {
    words = List.filled_by(members[0].size, position => {
      column = members.map(member => member[position])
      if column.all(word => word == column[0]) { return column[0] }
      if column.all(word => word is "200" | "500") { "<#>" } else { "<*>" }
    })

    "T{id + 1} {members.size}× {if words.is_empty() { "(blank)" } else { words.join(" ") }}"
  })
}

test "at every step, the screen lists each line that's been read under a template that fits" (
  seed: u64,
) {
  var program = Program.of(random_app(seed), (80, 40))
  for steps in 1..3 * program.app.grouping.lines.size {
    screen = program.press(" ")
    expect listed_templates(screen) == expected_templates(program.app, (steps + 1) / 3)
  }
}

test "the arrows reach the last of more templates than the panel holds" {
  text = List.filled_by(120, size => "word ".repeat(size + 1)).join("\n")
  screen = Program(text).press("G{up}{down}")
  expect screen.contains("120 templates from 120 lines") and screen.contains("› T120   1×")
  expect Program(text).press("G{up.repeat(119)}").contains("› T1     1×")
}

// Steps forward to where `app` is, in a log whose later lines are all blank.
fn without_later_lines(app: App) -> App {
  lines = app.grouping.lines
  var other = App.new(
    lines[..=app.line] + List.filled(app.last_line() - app.line, Text()),
    app.grouping.rules,
  )
  other.dismiss_notice()  // It may warn of a protected word that only the later lines have.
  while (other.line, other.phase) != (app.line, app.phase) { other.step() }
  other.select(app.selected)
  while other.position > app.position { other.select_previous_word() }
  while other.position < app.position { other.select_next_word() }
  other
}

test "running back shows nothing of the later lines, in any word or color" (seed: u64) {
  set_time_limit(120s)
  var rng = random.new(seed)
  app = if each(false, true) {
    App.new(field_lines(edit rng, 10).map(line => line.text()), field_rules(edit rng))
  } else {
    random_app(seed)
  }

  var program = Program.of(app, (80, 40))
  _ = program.press("G")
  for _ in 1..3 * program.app.grouping.lines.size {
    _ = program.press("\x7f" + [up, down, left, right][rng.below(4)])
    var other = Program.of(without_later_lines(program.app), (80, 40))
    expect program.render().runs() == other.render().runs()

    // The same goes for the words behind a wildcard.
    expect program.press("w") == other.press("w")
    _ = program.press("\x1b")
  }
}

test "the arrows choose a word, and stop at the template's ends" {
  (keys, word) =
    each(("G{left}{right}", "<#>"), ("G{right.repeat(9)}{down}", "full"), ("G{down}{up}", "job"))
  var program = Program()
  _ = program.press(keys)
  expect ui.highlighted_text(program.render()).ends_with(word)
}

test "Enter runs back to the line that made the chosen wildcard" {
  screen = Program().press("G{right.repeat(3)}\r")
  expect screen.contains("Line 4 of 6")
  expect screen.contains("“passed” became a wildcard at line 4, which has “failed”.")
  expect Program().press("G{right}\r").contains("Line 2 of 6")
}

test "Enter explains itself on a word that isn't a wildcard yet, until the next key" {
  expect Program().press("..{right.repeat(3)}\r").contains("Choose a wildcard first")
  expect Program().press("..{right.repeat(3)}\r{left}").contains("Every line here has “has”.")
}

test "n and N find the lines that lose a word, and skip those that lose a number" {
  expect Program().press(each("n", "GN")).contains("“passed” became a wildcard at line 4")
  expect Program().press("nn").contains("No later line")
  expect Program().press("nN").contains("No earlier line")
}

test "n and N stop at a word that follows two numbers" {
  var program = Program(backup_log)
  screen = program.press(each("n", "GN"))
  expect screen.contains("Line 3 of 4") and screen.contains("Merged into T1, with a score of 83%.")
  expect screen.contains("▲ <#> was lost to “timeout”.")
  expect ui.highlighted_text(program.render()).ends_with("<*>")
  expect Program(backup_log).press("nn").contains("No later line")
}

test "Enter and the status line give the line that made the wildcard as it's shown" {
  keys = "G{right.repeat(5)}"
  expect Program(backup_log).press(keys).contains("<#> became <*> at line 3, which has “timeout”.")
  expect Program(backup_log).press("{keys}\r").contains("Line 3 of 4")

  earlier = Program(backup_log).press("{keys}\r,{each("", "\r")}")
  expect earlier.contains("Line 2 of 4") and earlier.contains("2× backup of db finished with <#>")
  expect earlier.contains("“0” became a wildcard at line 2, which has “1”.")
}

test "a line that loses a word and a <#> names both, and the leftmost is chosen" {
  screen = Program(nightly_log).press("n")
  expect screen.contains("Line 3 of 3") and screen.contains("with a score of 77%.")
  expect screen.contains("▲ “alpha” was lost to “beta”, and <#> was lost to “forever”.")
  expect screen.contains("“alpha” became a wildcard at line 3, which has “beta”.")
}

test "a line is scored word by word against the templates of its length" {
  expect Program().press(" ").contains("No template has 4 words yet.")
  screen = Program().press("n\x7f")
  expect screen.contains("Scored against 1 template of the same length.")
  expect screen.contains("this line         job 3   has failed")
  expect screen.contains("T1 2/3  66% best  job <#> has passed")
}

test "scoring a long line scrolls to the word that's about to be lost" {
  start = "word ".repeat(30)
  screen = Program("{start}passed\ndisk full\n{start}failed").press("..  ")
  expect screen.contains("word failed") and screen.contains("Every line here has “passed”.")
}

test "a merge shows the template before and after" {
  screen = Program().press("n")
  expect screen.contains("Merged into T1, with a score of 66%.")
  expect screen.contains("T1 was     job <#> has passed")
  expect screen.contains("T1 now     job <#> has <*>")
  expect screen.contains("“passed” was lost to “failed”.")
}

test "long words are whole where there's room for them" {
  screen = Program(billing_log(), size: (160, 24)).press("n")
  expect row_with(screen, "this line").contains(failed_class)
  expect row_with(screen, "T1 was").contains(succeeded_class)
  expect screen.contains("▲ “{succeeded_class}” was lost to “{failed_class}”.")
  expect screen.contains(
    "“{succeeded_class}” became a wildcard at line 2, which has “{failed_class}”."
  )

  scores = Program(billing_log(), size: (160, 24)).press("n\x7f")
  expect row_with(scores, "this line").contains(failed_class)
  expect row_with(scores, "best").contains(succeeded_class)
}

test "words that have no room still show where they first differ" {
  (start, end) = ("request for the page {"x".repeat(100)}", "y".repeat(100))
  screen = Program("{start}ok{end}\n{start}no{end}").press("n")
  expect row_with(screen, "this line").contains("xno")
    and row_with(screen, "T1 was").contains("xok")
  sentence = row_with(screen, each("▲", "became a wildcard"))
  expect sentence.contains("xok") and sentence.contains("xno")
}

test "squeezed words show where they differ, in a script with wide letters too" {
  start = "the job has ended {"x".repeat(34)}"
  screen = Program("{start}ok 2027/users/स्त्री/photos\n{start}no 2027/users/क्ष्मी/photos").press("n")
  expect row_with(screen, "T1 was").contains("स्त्री")
    and row_with(screen, "this line").contains("क्ष्मी")
}

test "a notice and a reason name a long word whole" {
  screen = Program(billing_log(), size: (90, 24)).press("np")
  expect screen.contains("Replayed with “{succeeded_class}” protected.")
  expect screen.contains("T1 scored 80%, but “{succeeded_class}” is protected.")
  expect Program(billing_log())
    .press(".{right.repeat(4)}")
    .contains("Every line here has “{succeeded_class}”.")
}

test "a notice of up to four rows is shown whole, above the keys" (seed: u64) {
  var rng = random.new(seed), notice = Sentence("Notice"), columns = 80 + rng.below(80)
  loop {
    word = filler(edit rng) + "s"
    longer = if rng.below(2) == 0 { notice.add(" {word}") } else { notice.add(" ").quote(word) }

    // A row can lose a column to its margin, and one where a wide letter doesn't fit.
    if tui.display_width(longer.whole()) > 4 * (columns - 2) { break }
    notice = longer
  }

  var program = Program(size: (columns, 24 + rng.below(20)))
  program.app.notice = notice
  shown = program.render().text().words().list().join("")
  expect shown.contains("╯{notice.whole().replace(" ", "")}spacestep")
}

test "the arrows reach the losses that the ▲ sentence has no room for" {
  letters = "a b c d e f g h i j k l".words().list()
  lines = ["old", "new"].map(
    age => "same ".repeat(20) + letters.map(letter => "{age}-{letter}").join(" ")
  )
  first = loss_sentence(Program(lines.join("\n")).press("n"))
  expect first.starts_with("“old-a”waslostto“new-a”,") and first.ends_with("“new-f”,and6more.")
  expect loss_sentence(Program(lines.join("\n")).press("n{right.repeat(11)}"))
    == "“old-l”waslostto“new-l”,and11more."
}

test "the score table sets this line against whichever template is chosen" {
  x = "x".repeat(100)
  lines = ["a b c Q{x}ok{x}ok", "a d e Z{x}ok{x}Q", "a b c Z{x}ok{x}Z"].join("\n")
  against_first = Program(lines).press("G\x7f")
  expect row_with(against_first, "this line").contains("Zx")
  expect row_with(against_first, "best").contains("Qx")

  against_second = Program(lines).press("G\x7f{down}")
  expect row_with(against_second, "this line").contains("xZ")
  expect row_with(against_second, "low").contains("xQ")
}

test "a line that gets its own template says why" {
  screen = Program("job has passed\njob was lost").press("G")
  expect screen.contains("Given its own template, T2.")
  expect screen.contains("T1 scored 33%, the highest, but a merge takes 60%.")
}

test "p protects the word that was lost, and replays the same line" {
  screen = Program().press("np")
  expect screen.contains("Line 4 of 6") and screen.contains("protected: passed")
  expect screen.contains("T1 scored 66%, but “passed” is protected.")
  expect Program().press("np\x7f").contains("T1 2/3  66% barred")

  end = Program().press("npG")
  expect end.contains("3× job <#> has passed") and end.contains("2× job <#> has <*>")
}

test "a second p takes the protection off" {
  expect Program().press("nppG") == Program().press("nG")
}

test "p needs a word" {
  expect Program().press("p").contains("no word to protect")
  expect Program("\n").press("Gp").contains("no word to protect")
}

test "the winner's score is shown below any number of barred templates" {
  words = ["a", "b", "c", "d", "e", "f", "g", "h", "i"]
  lines =
    words.map(word => "job has now ended {word}") + ["job is all done x", "job is now ended x"]
  screen = Program(lines.join("\n"), Rules { protected: set_of(words) }).press("G\x7f")
  expect screen.contains("(4 not shown)") and screen.contains("T10 3/5  60% best")
}

test "+ and - change the threshold, from 0 to 100" {
  expect Program().press("G++").contains("4 templates from 6 lines")
  expect Program().press("G++--") == Program().press("G")
  expect Program().press("+".repeat(30)).contains("merge at 100%")
  expect Program().press("-".repeat(30)).contains("merge at 0%")
}

test "w lists the words behind a wildcard so far, with the commonest first" {
  screen = Program().press("nGw")
  expect screen.contains("3× passed") and screen.contains("1× stalled")
  expect Program().press("nw").contains("2× passed")
    and not Program().press("nw").contains("stalled")
  expect Program().press("nw\x1b") == Program().press("n")
}

test "a word in that list can be protected, or followed to its first line" {
  screen = Program().press("nGw{down}p")
  expect screen.contains("protected: failed") and screen.contains("1× job 3 has failed")
  expect Program().press("nGw{down}{down}\r").contains("Line 5 of 6")
}

test "that list shows long words whole if it can, and otherwise where they differ" {
  start = "x".repeat(100)
  lines = ["{start}ok", "other", "{start}no"].map(word => "job has ended {word}").join("\n")
  wide = Program(lines, size: (160, 24)).press("nGw")
  expect wide.contains("1× {start}ok") and wide.contains("1× {start}no")

  narrow = Program(lines).press("nGw")
  expect narrow.contains("xok from line 1") and narrow.contains("xno from line 3")
}

test "? lists the keys" {
  expect Program().press("?").contains("raise or lower the threshold")
  expect Program().press("?").contains("protect that word's field")
  expect Program().press("?").contains("turn fields on or off")
  expect Program()
    .press("?")
    .contains("P needs fields (f). --protect-field KEY does it from the start.")
}

test "a run steps by itself, and pauses at a lost word and at the end" {
  var program = Program()
  _ = program.press(each("r", "GR"))
  program.wait(time_per_step, 3)
  expect program.app.line == 1

  program.wait(time_per_step, 37)
  expect program.app.lines_read() == 4 and program.app.notice.whole().starts_with("Paused")

  var finished = Program()
  _ = finished.press("nr")
  finished.wait(time_per_step, 40)
  expect finished.app.lines_read() == 6 and not finished.app.is_running
}

test "a run pauses at a word that follows two numbers" {
  var program = Program(backup_log)
  _ = program.press("GR")
  program.wait(time_per_step, 40)
  expect program.app.lines_read() == 3 and program.app.position == 5
  expect program.app.notice.whole().starts_with("Paused")
}

test "any key pauses a run" {
  var program = Program()
  _ = program.press(each("rr", "rx", "r?"))
  program.wait(time_per_step, 9)
  expect program.app.line == 0
}

test "a large log shows its progress, and a replay of it comes back to the same step" {
  var program = Program(large_log())
  expect program.press("Gps").contains("4 of 6 lines, in 2 templates")
  expect program.finish().contains("Line 1 of 6")
  expect program.press("np").contains("Grouping")
  expect program.finish().contains("T1 scored 66%, but “passed” is protected.")
}

test "half a grouping can't be saved, even from the question that q asks" {
  var program = Program(large_log())
  expect program.press("+sqs").contains("Quit without saving?")
  expect program.app.is_grouping() and Fs.files.is_empty()
}

test "a second save asks before it replaces what another session has saved since" {
  var jobs = Program(job_log), backups = Program(backup_log)
  expect jobs.press("s").contains("Saved")
  expect backups.press("sy").contains("Saved")
  expect jobs.press("nps").contains("Replace the file?")
  expect Fs.files["templates.json"].contains("backup of db")
}

// What can happen to templates.json while two sessions are open.
type Turn = save(is_first: Bool, agrees: Bool) | edit_by_hand | cut_short | remove

test "whoever else uses the file, a save asks just when it would replace their work" (
  turns: List<Turn>,
) {
  var programs = [Program(job_log), Program(backup_log)], author: Size? = none
  for turn in turns.first_items(12) {
    before = copy Fs.files.get("templates.json")
    match turn {
      :save(is_first, agrees) => {
        who = if is_first { 0 } else { 1 }
        asks = programs[who].press("s").contains("Replace the file?")
        expect asks == (before is not none and author != who)
        if asks {
          _ = programs[who].press(if agrees { "y" } else { "n" })
        }

        if asks and not agrees {
          expect Fs.files.get("templates.json") == before
        } else {
          expect Fs.files["templates.json"].contains(programs[who].app.grouping.lines[0])
          author = who
        }
      }
      // This keeps the file's size.
      :edit_by_hand => if before is some(contents) {
        Fs.files["templates.json"] = contents.replace("<", "[")
        author = none
      }
      :cut_short => if before is some(contents) {
        Fs.files["templates.json"] = copy contents[..contents.size / 2]
        author = none
      }
      :remove => _ = Fs.files.swap_remove("templates.json")
    }
  }
}

test "Escape undoes every change since the grouping was last finished" {
  var program = Program(large_log())
  _ = program.finish()
  expect program.press("np++").contains("merge at 70%")
  _ = program.press("\x1b")
  expect program.finish().contains("Merged into T1")
  expect not program.app.has_unsaved_rules()
}

// Two lines that merge. Wherever their words differ, the first difference is Q against Z, and
// nothing else on the screen has those letters.
data LongLines { old_words: List<Text>, new_words: List<Text>, size: (Int, Int) }

fn filler(edit rng: random.Rng) -> Text {
  pieces = ["x", "x", "/ab", "a.b-", "世", "e\u{301}"]
  pieces[rng.below(pieces.size)].repeat(rng.below([4, 20, 40, 150][rng.below(4)]))
}

fn long_lines(seed: u64) -> LongLines {
  var rng = random.new(seed), old_words = List<Text>(), new_words = List<Text>()
  count = 1 + rng.below([2, 4, 12][rng.below(3)])
  always_lost = rng.below(count)
  for position in 0..count {
    start = filler(edit rng)
    is_lost = position == always_lost or rng.below(2) == 0
    old_words.push(if is_lost { "{start}Q{filler(edit rng)}" } else { "{start}s" })
    new_words.push(if is_lost { "{start}Z{filler(edit rng)}" } else { "{start}s" })
  }

  size = if rng.below(2) == 0 { (80, 24) } else { (80 + rng.below(140), 24 + rng.below(20)) }
  LongLines { old_words, new_words, size }
}

// Returns the screen at the second line's last step, or the one before, with this position chosen.
fn LongLines.screen(self, position: Size, is_scoring: Bool = false) -> Text {
  lines = [@old_words, @new_words].map(words => words.join(" "))
  var app = App.new(lines, Rules { threshold: 0 })
  app.next_loss()
  if is_scoring { app.step_back() }
  while app.position > position { app.select_previous_word() }
  while app.position < position { app.select_next_word() }
  Program.of(app, @size).render().text()
}

fn LongLines.losses(self) -> List<(Size, Text, Text)> {
  List
    .filled_by(@old_words.size, at => (Size(at), copy @old_words[at], copy @new_words[at]))
    .filter(((_, old_word, new_word)) => old_word != new_word)
}

// The words in a row of the table, after its lead.
fn table_words(screen: Str, lead: Str) -> List<Text> {
  (_, rest) = row_with(screen, lead).cut_text(lead)
  (rest else panic("the row has its lead")).replace("│", "").words().map(word => copy word)
}

test "a table shows where its words differ, and cuts none that it has room for" (seed: u64) {
  lines = long_lines(seed)
  is_scoring = each(false, true)
  (lead, lead_columns) = if is_scoring { ("% best", 21) } else { ("T1 was", 11) }
  room = lines.size.0 - 4 - lead_columns
  widths = List.filled_by(
    lines.old_words.size,
    at => max(tui.display_width(lines.old_words[at]), tui.display_width(lines.new_words[at])),
  )

  for (position, old_word, new_word) in lines.losses() {
    screen = lines.screen(position, is_scoring)
    (above, below) = (table_words(screen, "this line"), table_words(screen, lead))
    expect above.size == below.size and above.any(word => word.contains("Z"))
    for at, word in above {
      expect word.contains("Z") == below[at].contains("Q")

      // Only the words that the lines share can look the same.
      if word == below[at] and word.size > "……".size {
        pieces = word.split_text("…")
        expect lines.old_words.any(
          own => own.ends_with("s") and pieces.all(piece => own.contains(piece))
        )
      }
    }

    if widths[position] + 4 <= room { expect above.has(new_word) and below.has(old_word) }
    if widths.sum() + widths.size - 1 <= room {
      expect above == lines.new_words and below == lines.old_words
    }
  }
}

// The ▲ sentence, with its rows joined and its spaces left out.
fn loss_sentence(screen: Str) -> Text {
  (_, rest) = screen.cut_text("▲")
  (sentence, _) = (rest else panic("no ▲ in\n{screen}")).cut_text("╰")
  sentence.replace("│", "").words().list().join("")
}

test "a sentence shows where its words differ, and cuts none that it has room for" (seed: u64) {
  lines = long_lines(seed)
  losses = lines.losses()
  for (position, old_word, new_word) in losses {
    screen = lines.screen(position)
    status = row_with(screen, "” became a wildcard at line 2, which has “")
    expect status.contains("Q") and status.contains("Z") and status.trim().ends_with("”.")
    whole = " “{old_word}” became a wildcard at line 2, which has “{new_word}”."
    if tui.display_width(whole) <= lines.size.0 { expect status.starts_with(whole) }

    // Every loss is either named legibly or counted.
    sentence = loss_sentence(screen)
    named = sentence.count("waslostto")
    expect named > 0 and sentence.count("Q") == named and sentence.count("Z") == named
    expect sentence.ends_with(if named < losses.size { "{losses.size - named}more." } else { "”." })

    // It has at least three rows, and a word that fits a row can have one to itself.
    fits_a_row = [old_word, new_word].all(word => tui.display_width(word) + 10 <= lines.size.0)
    if losses.size == 1 and fits_a_row { expect sentence == "“{old_word}”waslostto“{new_word}”." }
  }
}

test "even on a small terminal, no word is said to be lost to one that looks the same" (
  seed: u64,
  columns: u8,
  rows: u8,
) {
  lines = LongLines { ..long_lines(seed), size: (20 + columns % 60, 8 + rows % 24) }
  for (position, _, _) in lines.losses() {
    // A sentence may run off the screen, but each word that it quotes to its end has its
    // difference.
    for piece in lines.screen(position).split_text("“")[1..] {
      (quoted, rest) = piece.cut_text("”")
      if rest is not none { expect quoted.contains("Q") or quoted.contains("Z") }
    }
  }
}

test "no keys can break the screen, at any size" (
  lines: List<Line>,
  keys: List<u8>,
  size: (u8, u8),
  scraps: List<List<Scrap>>,
) {
  var text: Text = job_log
  for line in lines { text.add("\n{line_text(line)}") }
  splitting = each(shape.Splitting.all)
  if splitting is :at_signs {
    text = ([copy status_log] + scraps.map(line => scrap_text(line))).join("\n")
  }

  var program = Program(text, Rules { splitting }, (size.0 % 100, size.1 % 30))
  all_keys = " |.|,|g|G|n|N|r|R|p|P|f|w|+|-|s|y|?|q|\x7f|\r|\x1b|{up}|{down}|{left}|{right}"
  choices = all_keys.split('|').list()
  for key in keys.first_items(40) {
    program.session.advance(time_per_step)
    _ = program.press(choices[key % choices.size])
    expect program.app.selected < max(program.app.template_count(), 1)
    expect program.app.position < max(program.app.chosen_slots().size, 1)
  }
}

test "words that are far larger than any screen still show where they differ" {
  run = each("\x00", "x", "世", "e\u{301}").repeat(40_000)
  (start, end) = each(("", run[..]), (run[..], ""), (run[..], run[..]))
  lines = "job has ended {start}Q{end}\njob has ended {start}Z{end}"
  screen = Program(lines).press("n")
  expect row_with(screen, "this line").contains("Z") and row_with(screen, "T1 was").contains("Q")
  for sentence in [loss_sentence(screen), row_with(screen, "became a wildcard")] {
    expect sentence.contains("Q") and sentence.contains("Z")
  }

  list = Program(lines).press("nw")
  expect row_with(list, "from line 1").contains("Q") and row_with(list, "from line 2").contains("Z")
}

test "with fields, the split step shows the words between the signs" {
  screen = Program(charge_log, fields_on).press("")
  expect screen.contains("Split into 8 words.")
    and screen.contains("[ts] [09:00:01] [event] [charge] [result] [ok] [ms] [261]")
  expect Program(sshd_log, fields_on).press("").contains("Split into 9 words.")
}

test "with fields, a line is scored against the templates of its shape" {
  expect Program("a=1\nb=1", fields_on).press(".  ").contains("No template has this shape yet.")
  expect Program("a=1\nb=1\na=2", fields_on)
    .press("G\x7f")
    .contains("Scored against 1 template of the same shape.")
}

test "n and Enter reach a lost value, and the status line names its key" {
  screen = Program(charge_log, fields_on).press(each("n", "G\r"))
  expect screen.contains("Line 2 of 2") and screen.contains("Merged into T1, with a score of 83%.")
  expect screen.contains("▲ “ok” was lost to “failed”.")
  expect screen.contains("Field “result”: “ok” became a wildcard at line 2, which has “failed”.")
  expect listed_templates(screen) == [`T1 2× {"ts":"<#>","event":"charge","result":"<*>","ms":<#>}`]
  expect Program(charge_log, fields_on)
    .press("n{left.repeat(2)}")
    .contains("Field “event”: Every line here has “charge”.")
  expect Program("a b=1\na b=2\na b=no", fields_on)
    .press("n")
    .contains("Field “b”: <#> became <*> at line 3")
}

test "the status line names no key for a word that isn't in a value" {
  expect not Program(charge_log, fields_on).press("n{left}").contains("Field")
  screen = Program(sshd_log, fields_on).press("n")
  expect screen.contains("with a score of 83%.") and not screen.contains("Field")
}

test "w and p work on the words between the signs" {
  list = Program(status_log, fields_on).press("G{right}w")
  expect list.contains("Word 2 of T1") and list.contains("2× bob") and list.contains("1× cy")
  expect Program(charge_log, fields_on)
    .press("np")
    .contains("T1 scored 83%, but “ok” is protected.")
  expect Program(charge_log, fields_on).press("nw{down}p").contains("protected: failed")
}

test "a line of only signs isn't shown as blank, and has no word to protect or look behind" {
  expect listed_templates(Program(wordless_log, fields_on).press("G"))
    == [`T1 2× {}`, "T2 1× (blank)", "T3 1× []"]
  screen = Program(wordless_log, fields_on).press(each("G", "G,", "G,\x7f"))
  expect screen.count("(blank)") == 1 and row_with(screen, "this line").contains("(no words)")
  expect row_with(Program(wordless_log, fields_on).press(".."), "this line").contains("(blank)")

  (key, reason) =
    each(("p", "no word to protect"), ("P", "no field to protect"), ("w", "no word to look behind"))
  refused = Program(wordless_log, fields_on).press("G{up}{up}{key}")
  expect refused.contains(reason) and not refused.contains("protected:")
}

test "beside any key, the status line shows where two long values differ" (seed: u64) {
  var rng = random.new(seed)
  (key, start) = ("K{filler(edit rng)}", filler(edit rng))
  lines = ["Q", "Z"].map(letter => "job has {key}={start}{letter}{filler(edit rng)}")
  screen = Program(lines.join("\n"), fields_on, (80 + rng.below(2) * rng.below(140), 24)).press("n")
  (_, some(status)) = screen.cut_last_text("╯") else panic("the list has a border")
  expect status.contains("Field “K") and status.contains("Q") and status.contains("Z")
  expect status.count("“") == 3 and status.count("”") == 3
}

test "P on a key or its value protects the field, and a second P undoes that" {
  choice = "G{right.repeat(each(2, 3))}"
  screen = Program(status_log, fields_on).press("{choice}P")
  expect screen.contains("protected: status=")
    and screen.contains("Replayed with the field “status” protected.")
  expect listed_templates(screen) == [
    "T1 2× user=<*> status=200 took=<#>",
    "T2 1× user=bob status=500 took=900ms",
    "T3 1× user=cy status=503 took=7ms",
  ]

  expect Program(status_log, fields_on)
    .press("{choice}P,,")
    .contains("T1 scored 75%, but the field “status” is protected.")
  expect Program(status_log, fields_on).press("{choice}P,,\x7f").contains("T1 3/4  75% barred")
  expect Program(status_log, fields_on).press("{choice}Pq").contains("Quit without saving?")
  expect Program(status_log, fields_on)
    .press("{choice}PP")
    .contains("Replayed without protecting the field “status”.")
  expect Program(status_log, fields_on).press("{choice}PPG")
    == Program(status_log, fields_on).press("{choice}G")
}

test "the header shows fields just while they're on" {
  expect row_with(Program(status_log, fields_on).press(""), "merge at").contains("60%  fields")
  expect not row_with(Program(status_log).press(""), "merge at").contains("fields")
}

test "the header tells a protected word from a protected field" {
  expect Program(status_log, fields_on)
    .press("G{right.repeat(2)}Pp")
    .contains("protected: status status=")
}

test "P changes nothing on any other word, or without --fields, and says why" {
  (splitting, keys, reason) = each(
    (shape.Splitting.at_signs, "G{right}", "There's no field to protect here."),
    (shape.Splitting.at_signs, "G{right.repeat(8)}", "There's no field to protect here."),
    (shape.Splitting.at_signs, "", "There's no field to protect here."),
    (shape.Splitting.at_spaces, "G{right.repeat(5)}", "Press f to turn them on."),
  )

  var program = Program(sshd_log, Rules { splitting })
  expect program.press("{keys}P").contains(reason) and not program.app.has_unsaved_rules()
}

test "Escape undoes a P that's still being replayed" {
  text = status_log.replace("user", "u".repeat(400_000))
  var program = Program(text, fields_on)
  _ = program.finish()
  screen = program.press("G{right.repeat(3)}P")
  expect screen.contains("Grouping") and screen.contains("protected: status=")
  _ = program.press("\x1b")
  expect program.finish().contains("1 template from 4 lines")
  expect not program.app.has_unsaved_rules()
}

test "the screen says which protection bars a line, also if it was carried over" {
  (rules, reason) = each(
    (Rules { protected_fields: set_of(["n", "status"]) }, "the field “status”"),
    (Rules { protected: set_of(["n=1", "status=500"]), splitting: :at_signs }, "“status=500”"),
  )

  var program = Program("job n=1 status=200\njob n=1 status=500", rules)
  expect program.press("G").contains("T1 scored 100%, but {reason} is protected.")
  expect program.press("\x7f").contains("100% barred")
}

fn header_has_fields(screen: Str) -> Bool { row_with(screen, "merge at").contains("fields") }

const user_log = "user=ann status=200\nuser=bob status=500"

test "f turns fields on and off, and says so" {
  var program = Program(charge_log)
  plain = program.press("G")
  expect listed_templates(plain) == ["T1 2× <#>"] and not header_has_fields(plain)

  on = program.press("f")
  expect header_has_fields(on) and on.contains("Replayed with fields.")
  expect on.contains("Line 2 of 2") and on.contains("Merged into T1, with a score of 83%.")
  expect listed_templates(on) == [`T1 2× {"ts":"<#>","event":"charge","result":"<*>","ms":<#>}`]

  expect program.press("f").contains("Replayed without fields.")
  expect program.press("x") == plain
}

test "after f, the choice follows the template's first line, and q asks until a second f" {
  var program = Program("user=ann ok\nhost=bob ok", Rules { threshold: 50, splitting: :at_signs })
  start = program.press("G")
  expect listed_templates(start).size == 2 and start.contains("› T2")

  off = program.press("f")
  expect listed_templates(off) == ["T1 2× <*> ok"] and off.contains("› T1")
  expect off.contains("Merged into T1, with a score of 50%.")
  expect program.press("q").contains("You've turned fields off, and haven't saved")
    and not program.session.has_quit()

  on = program.press("nf")
  expect listed_templates(on).size == 2 and on.contains("› T1")
  _ = program.press("q")
  expect program.session.has_quit()
}

test "f stays at the same step of the same line" {
  var program = Program(user_log)
  expect program.press(". ").contains("Split into 2 words.")

  on = program.press("f")
  expect on.contains("Line 2 of 2") and on.contains("Split into 4 words.")
  expect listed_templates(on) == ["T1 1× user=ann status=200"]
  expect program.press(" ").contains("T1 2/3  66%")
  expect program.press("f").contains("T1 0/1   0%") and program.app.phase is :score
}

test "f keeps the threshold and the protected words" {
  rules = Rules { threshold: 50, protected: set_of(["failed"]) }
  var program = Program("job n=1 ok\njob n=2 failed\njob n=3 ok", rules)
  expect listed_templates(program.press("G")) == ["T1 2× job <#> ok", "T2 1× job n=2 failed"]

  on = program.press("f")
  expect listed_templates(on) == ["T1 2× job n=<#> ok", "T2 1× job n=2 failed"]
  expect on.contains("merge at 50%  fields  protected: failed")
}

test "after f, the first word is chosen" {
  var program = Program("a=1,b=2 x\na=3,b=4 x", fields_on)
  expect program.press("G{right.repeat(4)}").contains("Every line here has “x”.")
  expect listed_templates(program.press("f")) == ["T1 2× <#> x"]

  list = program.press("w")
  expect list.contains("Word 1 of T1")
    and list.contains("1× a=1,b=2")
    and list.contains("1× a=3,b=4")
}

test "P names f while fields are off, and works after it" {
  var program = Program(user_log)
  expect program.press("GP").contains("Press f") and not program.app.has_unsaved_rules()
  expect listed_templates(program.press("f")) == ["T1 2× user=<*> status=<#>"]

  screen = program.press("{right.repeat(2)}P")
  expect listed_templates(screen) == ["T1 1× user=ann status=200", "T2 1× user=bob status=500"]
  expect screen.contains("protected: status=")
}

test "Escape undoes an f that's still being replayed, and the same word is chosen again" {
  var program = Program(large_log())
  _ = program.finish()
  before = program.press(each("", "n"))
  replaying = program.press("f")
  expect replaying.contains("Grouping") and header_has_fields(replaying)

  _ = program.press("\x1b")
  expect not header_has_fields(program.finish())
  expect program.press("x") == before
  _ = program.press("q")
  expect program.session.has_quit()
}

test "f does nothing while a large log is being grouped" {
  var program = Program(large_log())
  expect program.press("f").contains("Grouping")
  expect not header_has_fields(program.finish())

  // Nor does a second f undo the first.
  _ = program.press("nff")
  screen = program.finish()
  expect header_has_fields(screen) and screen.contains("Replayed with fields.")
  expect screen.contains("Line 4 of 6") and program.app.position == 0
}

test "f names each protected word that it leaves inside a longer one" {
  rules = Rules { protected: set_of(["ok", "job", "failed", "lost"]), splitting: :at_signs }

  var program = Program("job ok\njobs=1 result=ok\njob failed.", rules)
  expect program.press("f")
    .contains("Replayed without fields. Protecting “ok” or “failed” now works only between")
  expect row_with(program.press("f"), "Replayed").trim() == "Replayed with fields."

  var whole = Program("job ok", rules)
  expect row_with(whole.press("f"), "Replayed").trim() == "Replayed without fields."
}

test "after f, a field bars a line whose value differs only in signs" {
  lines = [`ledger entry amount="(12.50)" posted`, `ledger entry amount="12.50" posted`]
  rules = Rules { protected_fields: set_of(["amount"]), splitting: :at_signs }
  var program = Program(lines.join("\n"), rules)
  expect program.press("Gf").contains("T1 scored 100%, but the field “amount” is protected.")
  expect program.press("\x7f").contains("T1 3/3 100% barred")
}

test "after Escape and then + in a replay, it doesn't say that it went back" {
  var program = Program(large_log())
  _ = program.finish()
  for key in ["+", "\x1b", "+"] { expect program.press(key).contains("Grouping") }
  screen = program.finish()
  expect screen.contains("merge at 65%") and not screen.contains("Went back")
}

const warning = "No line has “faild” as a whole word."

// A session whose first grouping is under way, with a protected word that no line has. One long
// blank line uses up a slice, and is quick to draw.
fn starting_program() -> Program {
  text = "{job_log}\n{" ".repeat(1_000_000)}\ndone"
  Program(text, Rules { protected: set_of(["faild"]) })
}

test "the first step still warns of an unused protection after + and Escape" {
  var program = starting_program()
  for key in ["+", "\x1b"] { expect program.press(key).contains("Grouping") }
  screen = program.finish()
  expect screen.contains("merge at 60%") and screen.contains(warning)
}

test "so it does after the answer to a question that was asked during the grouping" {
  var program = starting_program()
  _ = program.press("+q")
  expect program.finish().contains("Quit without saving?")
  expect program.press(each("n", "\x1b")).contains(warning)
  expect not program.press("x").contains(warning)
}

// What can be pressed while a log is being grouped. `n` answers the question that `q` asks.
table Impatience | key: Str {
  raise          | "+"
  lower          | "-"
  escape         | "\x1b"
  quit           | "q"
  decline        | "n"
}

test "whatever is pressed during a grouping, the notice after it is true and complete" (seed: u64) {
  set_time_limit(120s)
  var rng = random.new(seed), program = starting_program()
  before = copy program.app.grouping.rules
  change = each("", "+", "np", "f")
  if not change.is_empty() {
    _ = program.finish()
    _ = program.press(change)
  }

  // `has_undone` says whether the last key to change the rules was Escape.
  var has_undone = false
  for _ in 0..2 + rng.below(7) {
    pressed = Impatience.all[rng.below(Impatience.all.size)]
    if pressed is :quit and not program.app.has_unsaved_rules() { continue }
    rules = copy program.app.grouping.rules
    expect program.press(pressed.key).contains("Grouping")
    if program.app.grouping.rules != rules { has_undone = pressed is :escape }
  }

  var screen = program.finish()
  if program.app.dialog is not none { screen = program.press(["n", "\x1b"][rng.below(2)]) }
  after = program.app.grouping.rules
  expect screen.contains(warning) == change.is_empty()
  expect screen.contains("Replayed with")
    == (after.protected != before.protected or after.splitting != before.splitting)
  if screen.contains("Went back") { expect after == before } else { expect not has_undone }
}

test "the reason is a carried protection, or else the leftmost, and a word before its field" {
  rules = Rules {
    protected: set_of(["failed"]),
    protected_fields: set_of(["status"]),
    splitting: :at_signs,
  }

  var program = Program("nightly job ok status=200\nnightly job failed status=500", rules)
  expect program.press("G").contains("T1 scored 75%, but “failed” is protected.")
  expect program.press("f").contains("T1 scored 66%, but the field “status” is protected.")

  (word, reason) = each(("failed", "the field “status”"), ("500", "“500”"))
  var swapped = Program("nightly job status=200 ok\nnightly job status=500 failed", Rules {
    ..rules,
    protected: set_of([word]),
  })

  expect swapped.press("G").contains("T1 scored 75%, but {reason} is protected.")
}

test "scoring chooses the word that bars a line, unless the protection was carried over" {
  text = "job by ann has ended status=200\njob by bob has ended status=500"
  var rules = Rules { protected_fields: set_of(["status"]), splitting: :at_signs }
  var on = Program(text, rules), off = Program(text, rules)
  expect on.press("G\x7f").contains("Field “status”: Every line here has “200”.")
  screen = off.press("Gf\x7f")
  expect screen.contains("T1 4/5  80% barred") and screen.contains("Every line here has “ann”.")

  // A protected word is still chosen where a carried protection is the reason that's given.
  rules.protected.add("status=500")
  var both = Program(text, rules)
  expect both.press("G").contains("T1 scored 83%, but “status=500” is protected.")
  expect both.press("\x7f").contains("Field “status”: Every line here has “200”.")
}

test "after f, a quoted value is the same as a bare one, and an empty one isn't the same as none" {
  lines = ["err=ok", `err="ok"`, `err=""`, "err=", "fine"].map(end => "job ran today {end}")
  rules = Rules { protected_fields: set_of(["err"]), splitting: :at_signs }
  var program = Program(lines.join("\n"), rules)
  expect program.press("G").contains("5 templates from 5 lines")
  expect listed_templates(program.press("f"))
    == ["T1 2× job ran today <*>", `T2 1× job ran today err=""`, "T3 2× job ran today <*>"]
  expect program.app.grouping.homes == [0, 0, 1, 2, 2]
}

test "a replay that ends with the earlier rules says that it went back, but only after Escape" {
  var program = starting_program()
  _ = program.press("+\x1b")
  expect program.finish().contains("{warning} Went back to the earlier rules.")

  for key in ["+", "\x1b", "+", "-"] { expect program.press(key).contains("Grouping") }
  screen = program.finish()
  expect screen.contains("merge at 60%")
  expect row_with(screen, "Went back").trim() == "Went back to the earlier rules."

  for key in ["+", "-"] { expect program.press(key).contains("Grouping") }
  expect program.finish().contains("merge at 60%") and program.app.notice.is_empty()
}

test "two stray quotes leave a key without a value, and protecting the word still works" {
  lines = [`5" disk status="ok" 3" bay`, `5" disk status="failed" 3" bay`]
  rules = Rules { protected_fields: set_of(["status"]), splitting: :at_signs }
  var program = Program(lines.join("\n"), rules)
  expect program.app.notice.is_empty()

  merged = program.press("n")
  expect merged.contains("Line 2 of 2") and merged.contains("Merged into T1, with a score of 75%.")
  expect listed_templates(merged) == [`T1 2× 5" disk status="<*>" 3" bay`]
  expect merged.contains("“ok” became a wildcard at line 2") and not merged.contains("Field")

  apart = program.press("p")
  expect apart.contains("Replayed with “ok” protected.") and listed_templates(apart).size == 2
  again = program.press("p")
  expect again.contains("Replayed without protecting “ok”.") and listed_templates(again).size == 1
}
