import ./helpers { charge_log, sshd_log, wordless_log }
import ./program { Program, down, fields_on, left, listed_templates, right, row_with, up }

test "the arrows reach the last of more templates than the panel holds" {
  text = List.filled_by(120, size => "word ".repeat(size + 1)).join("\n")
  screen = Program(text).press("G{up}{down}")
  expect screen.contains("120 templates from 120 lines") and screen.contains("› T120   1×")
  expect Program(text).press("G{up.repeat(119)}").contains("› T1     1×")
}

test "the arrows choose a word, and stop at the template's ends" {
  (keys, word) =
    each(("G{left}{right}", "<#>"), ("G{right.repeat(9)}{down}", "full"), ("G{down}{up}", "job"))
  var program = Program()
  _ = program.press(keys)
  expect ui.highlighted_text(program.render()).ends_with(word)
}

test "n and Enter reach a lost value, and the status line names its key" {
  screen = Program(charge_log, fields_on).press(each("n", "G\r"))
  expect screen.contains("Line 2 of 2") and screen.contains("Merged into T1, with a score of 83%.")
  expect screen.contains("▲ “ok” was lost to “failed”.")
  expect screen.contains("Field “result”: “ok” became a wildcard at line 2, which has “failed”.")
  expect listed_templates(screen) == [`T1 2× {"ts":"<#>","event":"charge","result":"<*>","ms":<#>}`]
  expect Program(charge_log, fields_on)
    .press("n{left.repeat(2)}")
    .contains("Field “event”: Every line here has “charge”.")
  expect Program("a b=1\na b=2\na b=no", fields_on)
    .press("n")
    .contains("Field “b”: <#> became <*> at line 3")
}

test "the status line names no key for a word that isn't in a value" {
  expect not Program(charge_log, fields_on).press("n{left}").contains("Field")
  screen = Program(sshd_log, fields_on).press("n")
  expect screen.contains("with a score of 83%.") and not screen.contains("Field")
}

test "a line of only signs isn't shown as blank, and has no word to protect or look behind" {
  expect listed_templates(Program(wordless_log, fields_on).press("G"))
    == [`T1 2× {}`, "T2 1× (blank)", "T3 1× []"]
  screen = Program(wordless_log, fields_on).press(each("G", "G,", "G,\x7f"))
  expect screen.count("(blank)") == 1 and row_with(screen, "this line").contains("(no words)")
  expect row_with(Program(wordless_log, fields_on).press(".."), "this line").contains("(blank)")

  (key, reason) =
    each(("p", "no word to protect"), ("P", "no field to protect"), ("w", "no word to look behind"))
  refused = Program(wordless_log, fields_on).press("G{up}{up}{key}")
  expect refused.contains(reason) and not refused.contains("protected:")
}
