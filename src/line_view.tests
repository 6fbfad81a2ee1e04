import ./grouping { Rules }
import ./helpers { charge_log, set_of, sshd_log }
import ./program { Program, fields_on }

test "with fields, the split step shows the words between the signs" {
  screen = Program(charge_log, fields_on).press("")
  expect screen.contains("Split into 8 words.")
    and screen.contains("[ts] [09:00:01] [event] [charge] [result] [ok] [ms] [261]")
  expect Program(sshd_log, fields_on).press("").contains("Split into 9 words.")
}

test "a line is scored word by word against the templates of its length" {
  expect Program().press(" ").contains("No template has 4 words yet.")
  screen = Program().press("n\x7f")
  expect screen.contains("Scored against 1 template of the same length.")
  expect screen.contains("this line         job 3   has failed")
  expect screen.contains("T1 2/3  66% best  job <#> has passed")
}

test "with fields, a line is scored against the templates of its shape" {
  expect Program("a=1\nb=1", fields_on).press(".  ").contains("No template has this shape yet.")
  expect Program("a=1\nb=1\na=2", fields_on)
    .press("G\x7f")
    .contains("Scored against 1 template of the same shape.")
}

test "scoring a long line scrolls to the word that's about to be lost" {
  start = "word ".repeat(30)
  screen = Program("{start}passed\ndisk full\n{start}failed").press("..  ")
  expect screen.contains("word failed") and screen.contains("Every line here has “passed”.")
}

test "the winner's score is shown below any number of barred templates" {
  words = ["a", "b", "c", "d", "e", "f", "g", "h", "i"]
  lines =
    words.map(word => "job has now ended {word}") + ["job is all done x", "job is now ended x"]
  screen = Program(lines.join("\n"), Rules { protected: set_of(words) }).press("G\x7f")
  expect screen.contains("(4 not shown)") and screen.contains("T10 3/5  60% best")
}

test "a merge shows the template before and after" {
  screen = Program().press("n")
  expect screen.contains("Merged into T1, with a score of 66%.")
  expect screen.contains("T1 was     job <#> has passed")
  expect screen.contains("T1 now     job <#> has <*>")
  expect screen.contains("“passed” was lost to “failed”.")
}

test "a line that gets its own template says why" {
  screen = Program("job has passed\njob was lost").press("G")
  expect screen.contains("Given its own template, T2.")
  expect screen.contains("T1 scored 33%, the highest, but a merge takes 60%.")
}

test "the screen says which protection bars a line, also if it was carried over" {
  (rules, reason) = each(
    (Rules { protected_fields: set_of(["n", "status"]) }, "the field “status”"),
    (Rules { protected: set_of(["n=1", "status=500"]), splitting: :at_signs }, "“status=500”"),
  )

  var program = Program("job n=1 status=200\njob n=1 status=500", rules)
  expect program.press("G").contains("T1 scored 100%, but {reason} is protected.")
  expect program.press("\x7f").contains("100% barred")
}

test "after f, a field bars a line whose value differs only in signs" {
  lines = [`ledger entry amount="(12.50)" posted`, `ledger entry amount="12.50" posted`]
  rules = Rules { protected_fields: set_of(["amount"]), splitting: :at_signs }
  var program = Program(lines.join("\n"), rules)
  expect program.press("Gf").contains("T1 scored 100%, but the field “amount” is protected.")
  expect program.press("\x7f").contains("T1 3/3 100% barred")
}

test "the reason is a carried protection, or else the leftmost, and a word before its field" {
  rules = Rules {
    protected: set_of(["failed"]),
    protected_fields: set_of(["status"]),
    splitting: :at_signs,
  }

  var program = Program("nightly job ok status=200\nnightly job failed status=500", rules)
  expect program.press("G").contains("T1 scored 75%, but “failed” is protected.")
  expect program.press("f").contains("T1 scored 66%, but the field “status” is protected.")

  (word, reason) = each(("failed", "the field “status”"), ("500", "“500”"))
  var swapped = Program("nightly job status=200 ok\nnightly job status=500 failed", Rules {
    ..rules,
    protected: set_of([word]),
  })

  expect swapped.press("G").contains("T1 scored 75%, but {reason} is protected.")
}

test "scoring chooses the word that bars a line, unless the protection was carried over" {
  text = "job by ann has ended status=200\njob by bob has ended status=500"
  var rules = Rules { protected_fields: set_of(["status"]), splitting: :at_signs }
  var on = Program(text, rules), off = Program(text, rules)
  expect on.press("G\x7f").contains("Field “status”: Every line here has “200”.")
  screen = off.press("Gf\x7f")
  expect screen.contains("T1 4/5  80% barred") and screen.contains("Every line here has “ann”.")

  // A protected word is still chosen where a carried protection is the reason that's given.
  rules.protected.add("status=500")
  var both = Program(text, rules)
  expect both.press("G").contains("T1 scored 83%, but “status=500” is protected.")
  expect both.press("\x7f").contains("Field “status”: Every line here has “200”.")
}
