// What the keys do while a log is being grouped, and the notice that shows afterwards.
import random
import ./helpers { job_log, large_log, set_of, status_log }
import ./program { Program, fields_on, header_has_fields, right, row_with }

test "a large log shows its progress, and a replay of it comes back to the same step" {
  var program = Program(large_log())
  expect program.press("Gps").contains("4 of 6 lines, in 2 templates")
  expect program.finish().contains("Line 1 of 6")
  expect program.press("np").contains("Grouping")
  expect program.finish().contains("T1 scored 66%, but “passed” is protected.")
}

test "f does nothing while a large log is being grouped" {
  var program = Program(large_log())
  expect program.press("f").contains("Grouping")
  expect not header_has_fields(program.finish())

  // Nor does a second f undo the first.
  _ = program.press("nff")
  screen = program.finish()
  expect header_has_fields(screen) and screen.contains("Replayed with fields.")
  expect screen.contains("Line 4 of 6") and program.app.position == 0
}

test "Escape undoes every change since the grouping was last finished" {
  var program = Program(large_log())
  _ = program.finish()
  expect program.press("np++").contains("merge at 70%")
  _ = program.press("\x1b")
  expect program.finish().contains("Merged into T1")
  expect not program.app.has_unsaved_rules()
}

test "Escape undoes a P that's still being replayed" {
  text = status_log.replace("user", "u".repeat(400_000))
  var program = Program(text, fields_on)
  _ = program.finish()
  screen = program.press("G{right.repeat(3)}P")
  expect screen.contains("Grouping") and screen.contains("protected: status=")
  _ = program.press("\x1b")
  expect program.finish().contains("1 template from 4 lines")
  expect not program.app.has_unsaved_rules()
}

test "Escape undoes an f that's still being replayed, and the same word is chosen again" {
  var program = Program(large_log())
  _ = program.finish()
  before = program.press(each("", "n"))
  replaying = program.press("f")
  expect replaying.contains("Grouping") and header_has_fields(replaying)

  _ = program.press("\x1b")
  expect not header_has_fields(program.finish())
  expect program.press("x") == before
  _ = program.press("q")
  expect program.session.has_quit()
}

test "after Escape and then + in a replay, it doesn't say that it went back" {
  var program = Program(large_log())
  _ = program.finish()
  for key in ["+", "\x1b", "+"] { expect program.press(key).contains("Grouping") }
  screen = program.finish()
  expect screen.contains("merge at 65%") and not screen.contains("Went back")
}

const warning = "No line has “faild” as a whole word."

// A session whose first grouping is under way, with a protected word that no line has. One long
// blank line uses up a slice, and is quick to draw.
fn starting_program() -> Program {
  text = "{job_log}\n{" ".repeat(1_000_000)}\ndone"
  Program(text, Rules { protected: set_of(["faild"]) })
}

test "the first step still warns of an unused protection after + and Escape" {
  var program = starting_program()
  for key in ["+", "\x1b"] { expect program.press(key).contains("Grouping") }
  screen = program.finish()
  expect screen.contains("merge at 60%") and screen.contains(warning)
}

test "so it does after the answer to a question that was asked during the grouping" {
  var program = starting_program()
  _ = program.press("+q")
  expect program.finish().contains("Quit without saving?")
  expect program.press(each("n", "\x1b")).contains(warning)
  expect not program.press("x").contains(warning)
}

test "a replay that ends with the earlier rules says that it went back, but only after Escape" {
  var program = starting_program()
  _ = program.press("+\x1b")
  expect program.finish().contains("{warning} Went back to the earlier rules.")

  for key in ["+", "\x1b", "+", "-"] { expect program.press(key).contains("Grouping") }
  screen = program.finish()
  expect screen.contains("merge at 60%")
  expect row_with(screen, "Went back").trim() == "Went back to the earlier rules."

  for key in ["+", "-"] { expect program.press(key).contains("Grouping") }
  expect program.finish().contains("merge at 60%") and program.app.notice.is_empty()
}

// What can be pressed while a log is being grouped. `n` answers the question that `q` asks.
table Impatience | key: Str {
  raise          | "+"
  lower          | "-"
  escape         | "\x1b"
  quit           | "q"
  decline        | "n"
}

test "whatever is pressed during a grouping, the notice after it is true and complete" (seed: u64) {
  set_time_limit(120s)
  var rng = random.new(seed), program = starting_program()
  before = copy program.app.grouping.rules
  change = each("", "+", "np", "f")
  if not change.is_empty() {
    _ = program.finish()
    _ = program.press(change)
  }

  // `has_undone` says whether the last key to change the rules was Escape.
  var has_undone = false
  for _ in 0..2 + rng.below(7) {
    pressed = Impatience.all[rng.below(Impatience.all.size)]
    if pressed is :quit and not program.app.has_unsaved_rules() { continue }
    rules = copy program.app.grouping.rules
    expect program.press(pressed.key).contains("Grouping")
    if program.app.grouping.rules != rules { has_undone = pressed is :escape }
  }

  var screen = program.finish()
  if program.app.dialog is not none { screen = program.press(["n", "\x1b"][rng.below(2)]) }
  after = program.app.grouping.rules
  expect screen.contains(warning) == change.is_empty()
  expect screen.contains("Replayed with")
    == (after.protected != before.protected or after.splitting != before.splitting)
  if screen.contains("Went back") { expect after == before } else { expect not has_undone }
}
