// How every part of the screen shows words that are short of room.
import random
import extra/tui
import ./app { App }
import ./grouping { Rules }
import ./helpers { billing_log, failed_class, succeeded_class }
import ./program { Program, down, fields_on, right, row_with }
import ./sentence { Sentence }

test "long words are whole where there's room for them" {
  screen = Program(billing_log(), size: (160, 24)).press("n")
  expect row_with(screen, "this line").contains(failed_class)
  expect row_with(screen, "T1 was").contains(succeeded_class)
  expect screen.contains("▲ “{succeeded_class}” was lost to “{failed_class}”.")
  expect screen.contains(
    "“{succeeded_class}” became a wildcard at line 2, which has “{failed_class}”."
  )

  scores = Program(billing_log(), size: (160, 24)).press("n\x7f")
  expect row_with(scores, "this line").contains(failed_class)
  expect row_with(scores, "best").contains(succeeded_class)
}

test "words that have no room still show where they first differ" {
  (start, end) = ("request for the page {"x".repeat(100)}", "y".repeat(100))
  screen = Program("{start}ok{end}\n{start}no{end}").press("n")
  expect row_with(screen, "this line").contains("xno")
    and row_with(screen, "T1 was").contains("xok")
  sentence = row_with(screen, each("▲", "became a wildcard"))
  expect sentence.contains("xok") and sentence.contains("xno")
}

test "squeezed words show where they differ, in a script with wide letters too" {
  start = "the job has ended {"x".repeat(34)}"
  screen = Program("{start}ok 2027/users/स्त्री/photos\n{start}no 2027/users/क्ष्मी/photos").press("n")
  expect row_with(screen, "T1 was").contains("स्त्री")
    and row_with(screen, "this line").contains("क्ष्मी")
}

test "the score table sets this line against whichever template is chosen" {
  x = "x".repeat(100)
  lines = ["a b c Q{x}ok{x}ok", "a d e Z{x}ok{x}Q", "a b c Z{x}ok{x}Z"].join("\n")
  against_first = Program(lines).press("G\x7f")
  expect row_with(against_first, "this line").contains("Zx")
  expect row_with(against_first, "best").contains("Qx")

  against_second = Program(lines).press("G\x7f{down}")
  expect row_with(against_second, "this line").contains("xZ")
  expect row_with(against_second, "low").contains("xQ")
}

test "a notice and a reason name a long word whole" {
  screen = Program(billing_log(), size: (90, 24)).press("np")
  expect screen.contains("Replayed with “{succeeded_class}” protected.")
  expect screen.contains("T1 scored 80%, but “{succeeded_class}” is protected.")
  expect Program(billing_log())
    .press(".{right.repeat(4)}")
    .contains("Every line here has “{succeeded_class}”.")
}

test "that list shows long words whole if it can, and otherwise where they differ" {
  start = "x".repeat(100)
  lines = ["{start}ok", "other", "{start}no"].map(word => "job has ended {word}").join("\n")
  wide = Program(lines, size: (160, 24)).press("nGw")
  expect wide.contains("1× {start}ok") and wide.contains("1× {start}no")

  narrow = Program(lines).press("nGw")
  expect narrow.contains("xok from line 1") and narrow.contains("xno from line 3")
}

test "the arrows reach the losses that the ▲ sentence has no room for" {
  letters = "a b c d e f g h i j k l".words().list()
  lines = ["old", "new"].map(
    age => "same ".repeat(20) + letters.map(letter => "{age}-{letter}").join(" ")
  )
  first = loss_sentence(Program(lines.join("\n")).press("n"))
  expect first.starts_with("“old-a”waslostto“new-a”,") and first.ends_with("“new-f”,and6more.")
  expect loss_sentence(Program(lines.join("\n")).press("n{right.repeat(11)}"))
    == "“old-l”waslostto“new-l”,and11more."
}

test "words that are far larger than any screen still show where they differ" {
  run = each("\x00", "x", "世", "e\u{301}").repeat(40_000)
  (start, end) = each(("", run[..]), (run[..], ""), (run[..], run[..]))
  lines = "job has ended {start}Q{end}\njob has ended {start}Z{end}"
  screen = Program(lines).press("n")
  expect row_with(screen, "this line").contains("Z") and row_with(screen, "T1 was").contains("Q")
  for sentence in [loss_sentence(screen), row_with(screen, "became a wildcard")] {
    expect sentence.contains("Q") and sentence.contains("Z")
  }

  list = Program(lines).press("nw")
  expect row_with(list, "from line 1").contains("Q") and row_with(list, "from line 2").contains("Z")
}

fn filler(edit rng: random.Rng) -> Text {
  pieces = ["x", "x", "/ab", "a.b-", "世", "e\u{301}"]
  pieces[rng.below(pieces.size)].repeat(rng.below([4, 20, 40, 150][rng.below(4)]))
}

test "a notice of up to four rows is shown whole, above the keys" (seed: u64) {
  var rng = random.new(seed), notice = Sentence("Notice"), columns = 80 + rng.below(80)
  loop {
    word = filler(edit rng) + "s"
    longer = if rng.below(2) == 0 { notice.add(" {word}") } else { notice.add(" ").quote(word) }

    // A row can lose a column to its margin, and one where a wide letter doesn't fit.
    if tui.display_width(longer.whole()) > 4 * (columns - 2) { break }
    notice = longer
  }

  var program = Program(size: (columns, 24 + rng.below(20)))
  program.app.notice = notice
  shown = program.render().text().words().list().join("")
  expect shown.contains("╯{notice.whole().replace(" ", "")}spacestep")
}

test "beside any key, the status line shows where two long values differ" (seed: u64) {
  var rng = random.new(seed)
  (key, start) = ("K{filler(edit rng)}", filler(edit rng))
  lines = ["Q", "Z"].map(letter => "job has {key}={start}{letter}{filler(edit rng)}")
  screen = Program(lines.join("\n"), fields_on, (80 + rng.below(2) * rng.below(140), 24)).press("n")
  (_, some(status)) = screen.cut_last_text("╯") else panic("the list has a border")
  expect status.contains("Field “K") and status.contains("Q") and status.contains("Z")
  expect status.count("“") == 3 and status.count("”") == 3
}

// Two lines that merge. Wherever their words differ, the first difference is Q against Z, and
// nothing else on the screen has those letters.
data LongLines { old_words: List<Text>, new_words: List<Text>, size: (Int, Int) }

fn long_lines(seed: u64) -> LongLines {
  var rng = random.new(seed), old_words = List<Text>(), new_words = List<Text>()
  count = 1 + rng.below([2, 4, 12][rng.below(3)])
  always_lost = rng.below(count)
  for position in 0..count {
    start = filler(edit rng)
    is_lost = position == always_lost or rng.below(2) == 0
    old_words.push(if is_lost { "{start}Q{filler(edit rng)}" } else { "{start}s" })
    new_words.push(if is_lost { "{start}Z{filler(edit rng)}" } else { "{start}s" })
  }

  size = if rng.below(2) == 0 { (80, 24) } else { (80 + rng.below(140), 24 + rng.below(20)) }
  LongLines { old_words, new_words, size }
}

// Returns the screen at the second line's last step, or the one before, with this position chosen.
fn LongLines.screen(self, position: Size, is_scoring: Bool = false) -> Text {
  lines = [@old_words, @new_words].map(words => words.join(" "))
  var app = App.new(lines, Rules { threshold: 0 })
  app.next_loss()
  if is_scoring { app.step_back() }
  while app.position > position { app.select_previous_word() }
  while app.position < position { app.select_next_word() }
  Program.of(app, @size).render().text()
}

fn LongLines.losses(self) -> List<(Size, Text, Text)> {
  List
    .filled_by(@old_words.size, at => (Size(at), copy @old_words[at], copy @new_words[at]))
    .filter(((_, old_word, new_word)) => old_word != new_word)
}

// The words in a row of the table, after its lead.
fn table_words(screen: Str, lead: Str) -> List<Text> {
  (_, rest) = row_with(screen, lead).cut_text(lead)
  (rest else panic("the row has its lead")).replace("│", "").words().map(word => copy word)
}

test "a table shows where its words differ, and cuts none that it has room for" (seed: u64) {
  lines = long_lines(seed)
  is_scoring = each(false, true)
  (lead, lead_columns) = if is_scoring { ("% best", 21) } else { ("T1 was", 11) }
  room = lines.size.0 - 4 - lead_columns
  widths = List.filled_by(
    lines.old_words.size,
    at => max(tui.display_width(lines.old_words[at]), tui.display_width(lines.new_words[at])),
  )

  for (position, old_word, new_word) in lines.losses() {
    screen = lines.screen(position, is_scoring)
    (above, below) = (table_words(screen, "this line"), table_words(screen, lead))
    expect above.size == below.size and above.any(word => word.contains("Z"))
    for at, word in above {
      expect word.contains("Z") == below[at].contains("Q")

      // Only the words that the lines share can look the same.
      if word == below[at] and word.size > "……".size {
        pieces = word.split_text("…")
        expect lines.old_words.any(
          own => own.ends_with("s") and pieces.all(piece => own.contains(piece))
        )
      }
    }

    if widths[position] + 4 <= room { expect above.has(new_word) and below.has(old_word) }
    if widths.sum() + widths.size - 1 <= room {
      expect above == lines.new_words and below == lines.old_words
    }
  }
}

// The ▲ sentence, with its rows joined and its spaces left out.
fn loss_sentence(screen: Str) -> Text {
  (_, rest) = screen.cut_text("▲")
  (sentence, _) = (rest else panic("no ▲ in\n{screen}")).cut_text("╰")
  sentence.replace("│", "").words().list().join("")
}

test "a sentence shows where its words differ, and cuts none that it has room for" (seed: u64) {
  lines = long_lines(seed)
  losses = lines.losses()
  for (position, old_word, new_word) in losses {
    screen = lines.screen(position)
    status = row_with(screen, "” became a wildcard at line 2, which has “")
    expect status.contains("Q") and status.contains("Z") and status.trim().ends_with("”.")
    whole = " “{old_word}” became a wildcard at line 2, which has “{new_word}”."
    if tui.display_width(whole) <= lines.size.0 { expect status.starts_with(whole) }

    // Every loss is either named legibly or counted.
    sentence = loss_sentence(screen)
    named = sentence.count("waslostto")
    expect named > 0 and sentence.count("Q") == named and sentence.count("Z") == named
    expect sentence.ends_with(if named < losses.size { "{losses.size - named}more." } else { "”." })

    // It has at least three rows, and a word that fits a row can have one to itself.
    fits_a_row = [old_word, new_word].all(word => tui.display_width(word) + 10 <= lines.size.0)
    if losses.size == 1 and fits_a_row { expect sentence == "“{old_word}”waslostto“{new_word}”." }
  }
}

test "even on a small terminal, no word is said to be lost to one that looks the same" (
  seed: u64,
  columns: u8,
  rows: u8,
) {
  lines = LongLines { ..long_lines(seed), size: (20 + columns % 60, 8 + rows % 24) }
  for (position, _, _) in lines.losses() {
    // A sentence may run off the screen, but each word that it quotes to its end has its
    // difference.
    for piece in lines.screen(position).split_text("“")[1..] {
      (quoted, rest) = piece.cut_text("”")
      if rest is not none { expect quoted.contains("Q") or quoted.contains("Z") }
    }
  }
}
