fn row_text(words: Str, focus: Size, room: Int) -> Text {
  row(words.words().map(word => cell(word)), focus, room).map(run => run.text).join("")
}

test "a row scrolls only as far as its focus needs" {
  expect row_text("one two three four", 3, 40) == "one two three four"
  expect row_text("one two three four", 0, 14) == "one two three four"
  expect row_text("one two three four", 3, 14) == "… three four"
}

test "a log can't send escapes to the terminal" { expect cell("\x1b[2J").text == "\u{fffd}[2J" }
