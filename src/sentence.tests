fn loss(lost: Str, brought: Str) -> Sentence {
  Sentence().quote(lost, brought).add(" was lost to ").quote(brought, lost).add(".")
}

const long = "events.billing.PaymentSucceeded"

test "a line cuts only its longest words, and no further than it has to" {
  expect loss(long, "events.billing.Lost").line(68) == "“{long}” was lost to “events.billing.Lost”."
  expect loss(long, "events.billing.Lost").line(60)
    == "“…lling.PaymentSucceeded” was lost to “events.billing.Lost”."
}

test "a paragraph breaks at spaces if it can, and inside a word before it cuts one" {
  expect loss(long, "/a/b/c/d/e/f").paragraph(52, 2) == ["“{long}” was lost to", "“/a/b/c/d/e/f”."]
  expect loss("a".repeat(30), "b".repeat(10)).paragraph(30, 2)
    == ["“{"a".repeat(29)}", "a” was lost to “bbbbbbbbbb”."]
  expect loss("a".repeat(20), "b".repeat(20)).paragraph(30, 2)
    == ["“{"a".repeat(20)}” was los", "t to “{"b".repeat(20)}”."]
}

test "a word that has room in a paragraph stays whole beside one that hasn't" {
  expect loss("a".repeat(50), "b".repeat(500)).paragraph(60, 2)
    == ["“{"a".repeat(50)}” was", "lost to “{"b".repeat(19)}…”."]
}

test "a sentence can't send escapes to the terminal" {
  expect Sentence("\x1b").quote("\x1b").whole() == "\u{fffd}“\u{fffd}”"
}

test "one sentence follows another after a space, unless either is empty" {
  expect Sentence("Done.").then(Sentence().quote("ok")).whole() == "Done. “ok”"
  expect Sentence("Done.").then(Sentence()).whole() == "Done."
  expect Sentence().then(Sentence("Done.")).whole() == "Done."
  expect Sentence().then(Sentence()).is_empty()
}
