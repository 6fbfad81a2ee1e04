// The keys that change the rules: p, P, f, + and -.
import ./grouping { Rules }
import ./helpers { charge_log, set_of, sshd_log, status_log }
import ./program { Program, fields_on, header_has_fields, listed_templates, right, row_with }
import ./shape

const user_log = "user=ann status=200\nuser=bob status=500"

test "+ and - change the threshold, from 0 to 100" {
  expect Program().press("G++").contains("4 templates from 6 lines")
  expect Program().press("G++--") == Program().press("G")
  expect Program().press("+".repeat(30)).contains("merge at 100%")
  expect Program().press("-".repeat(30)).contains("merge at 0%")
}

test "p protects the word that was lost, and replays the same line" {
  screen = Program().press("np")
  expect screen.contains("Line 4 of 6") and screen.contains("protected: passed")
  expect screen.contains("T1 scored 66%, but “passed” is protected.")
  expect Program().press("np\x7f").contains("T1 2/3  66% barred")

  end = Program().press("npG")
  expect end.contains("3× job <#> has passed") and end.contains("2× job <#> has <*>")
}

test "a second p takes the protection off" {
  expect Program().press("nppG") == Program().press("nG")
}

test "p needs a word" {
  expect Program().press("p").contains("no word to protect")
  expect Program("\n").press("Gp").contains("no word to protect")
}

test "two stray quotes leave a key without a value, and protecting the word still works" {
  lines = [`5" disk status="ok" 3" bay`, `5" disk status="failed" 3" bay`]
  rules = Rules { protected_fields: set_of(["status"]), splitting: :at_signs }
  var program = Program(lines.join("\n"), rules)
  expect program.app.notice.is_empty()

  merged = program.press("n")
  expect merged.contains("Line 2 of 2") and merged.contains("Merged into T1, with a score of 75%.")
  expect listed_templates(merged) == [`T1 2× 5" disk status="<*>" 3" bay`]
  expect merged.contains("“ok” became a wildcard at line 2") and not merged.contains("Field")

  apart = program.press("p")
  expect apart.contains("Replayed with “ok” protected.") and listed_templates(apart).size == 2
  again = program.press("p")
  expect again.contains("Replayed without protecting “ok”.") and listed_templates(again).size == 1
}

test "P on a key or its value protects the field, and a second P undoes that" {
  choice = "G{right.repeat(each(2, 3))}"
  screen = Program(status_log, fields_on).press("{choice}P")
  expect screen.contains("protected: status=")
    and screen.contains("Replayed with the field “status” protected.")
  expect listed_templates(screen) == [
    "T1 2× user=<*> status=200 took=<#>",
    "T2 1× user=bob status=500 took=900ms",
    "T3 1× user=cy status=503 took=7ms",
  ]

  expect Program(status_log, fields_on)
    .press("{choice}P,,")
    .contains("T1 scored 75%, but the field “status” is protected.")
  expect Program(status_log, fields_on).press("{choice}P,,\x7f").contains("T1 3/4  75% barred")
  expect Program(status_log, fields_on).press("{choice}Pq").contains("Quit without saving?")
  expect Program(status_log, fields_on)
    .press("{choice}PP")
    .contains("Replayed without protecting the field “status”.")
  expect Program(status_log, fields_on).press("{choice}PPG")
    == Program(status_log, fields_on).press("{choice}G")
}

test "P changes nothing on any other word, or with fields off, and says why" {
  (splitting, keys, reason) = each(
    (shape.Splitting.at_signs, "G{right}", "There's no field to protect here."),
    (shape.Splitting.at_signs, "G{right.repeat(8)}", "There's no field to protect here."),
    (shape.Splitting.at_signs, "", "There's no field to protect here."),
    (shape.Splitting.at_spaces, "G{right.repeat(5)}", "Press f to turn them on."),
  )

  var program = Program(sshd_log, Rules { splitting })
  expect program.press("{keys}P").contains(reason) and not program.app.has_unsaved_rules()
}

test "P names f while fields are off, and works after it" {
  var program = Program(user_log)
  expect program.press("GP").contains("Press f") and not program.app.has_unsaved_rules()
  expect listed_templates(program.press("f")) == ["T1 2× user=<*> status=<#>"]

  screen = program.press("{right.repeat(2)}P")
  expect listed_templates(screen) == ["T1 1× user=ann status=200", "T2 1× user=bob status=500"]
  expect screen.contains("protected: status=")
}

test "f turns fields on and off, and says so" {
  var program = Program(charge_log)
  plain = program.press("G")
  expect listed_templates(plain) == ["T1 2× <#>"] and not header_has_fields(plain)

  on = program.press("f")
  expect header_has_fields(on) and on.contains("Replayed with fields.")
  expect on.contains("Line 2 of 2") and on.contains("Merged into T1, with a score of 83%.")
  expect listed_templates(on) == [`T1 2× {"ts":"<#>","event":"charge","result":"<*>","ms":<#>}`]

  expect program.press("f").contains("Replayed without fields.")
  expect program.press("x") == plain
}

test "after f, the choice follows the template's first line, and q asks until a second f" {
  var program = Program("user=ann ok\nhost=bob ok", Rules { threshold: 50, splitting: :at_signs })
  start = program.press("G")
  expect listed_templates(start).size == 2 and start.contains("› T2")

  off = program.press("f")
  expect listed_templates(off) == ["T1 2× <*> ok"] and off.contains("› T1")
  expect off.contains("Merged into T1, with a score of 50%.")
  expect program.press("q").contains("You've turned fields off, and haven't saved")
    and not program.session.has_quit()

  on = program.press("nf")
  expect listed_templates(on).size == 2 and on.contains("› T1")
  _ = program.press("q")
  expect program.session.has_quit()
}

test "f stays at the same step of the same line" {
  var program = Program(user_log)
  expect program.press(". ").contains("Split into 2 words.")

  on = program.press("f")
  expect on.contains("Line 2 of 2") and on.contains("Split into 4 words.")
  expect listed_templates(on) == ["T1 1× user=ann status=200"]
  expect program.press(" ").contains("T1 2/3  66%")
  expect program.press("f").contains("T1 0/1   0%") and program.app.phase is :score
}

test "f keeps the threshold and the protected words" {
  rules = Rules { threshold: 50, protected: set_of(["failed"]) }
  var program = Program("job n=1 ok\njob n=2 failed\njob n=3 ok", rules)
  expect listed_templates(program.press("G")) == ["T1 2× job <#> ok", "T2 1× job n=2 failed"]

  on = program.press("f")
  expect listed_templates(on) == ["T1 2× job n=<#> ok", "T2 1× job n=2 failed"]
  expect on.contains("merge at 50%  fields  protected: failed")
}

test "after f, the first word is chosen" {
  var program = Program("a=1,b=2 x\na=3,b=4 x", fields_on)
  expect program.press("G{right.repeat(4)}").contains("Every line here has “x”.")
  expect listed_templates(program.press("f")) == ["T1 2× <#> x"]

  list = program.press("w")
  expect list.contains("Word 1 of T1")
    and list.contains("1× a=1,b=2")
    and list.contains("1× a=3,b=4")
}

test "f names each protected word that it leaves inside a longer one" {
  rules = Rules { protected: set_of(["ok", "job", "failed", "lost"]), splitting: :at_signs }

  var program = Program("job ok\njobs=1 result=ok\njob failed.", rules)
  expect program.press("f")
    .contains("Replayed without fields. Protecting “ok” or “failed” now works only between")
  expect row_with(program.press("f"), "Replayed").trim() == "Replayed with fields."

  var whole = Program("job ok", rules)
  expect row_with(whole.press("f"), "Replayed").trim() == "Replayed without fields."
}

test "after f, a quoted value is the same as a bare one, and an empty one isn't the same as none" {
  lines = ["err=ok", `err="ok"`, `err=""`, "err=", "fine"].map(end => "job ran today {end}")
  rules = Rules { protected_fields: set_of(["err"]), splitting: :at_signs }
  var program = Program(lines.join("\n"), rules)
  expect program.press("G").contains("5 templates from 5 lines")
  expect listed_templates(program.press("f"))
    == ["T1 2× job ran today <*>", `T2 1× job ran today err=""`, "T3 2× job ran today <*>"]
  expect program.app.grouping.homes == [0, 0, 1, 2, 2]
}
