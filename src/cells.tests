import ./shape { Splitting }

fn row_text(words: Str, focus: Size, room: Int, splitting: Splitting = :at_spaces) -> Text {
  (found, shape) = splitting.split(words)
  row(found.map(text => Word { text }), shape, focus, room).map(run => run.text).join("")
}

test "a row scrolls only as far as its focus needs" {
  expect row_text("one two three four", 3, 40) == "one two three four"
  expect row_text("one two three four", 0, 14) == "one two three four"
  expect row_text("one two three four", 3, 14) == "… three four"
}

test "a row has its signs, but they never push its focus out of view" {
  expect row_text(`{"a": [one, two]}`, 2, 19, :at_signs) == `{"a": [one, two]}`
  expect row_text(`{"a": [one, two]}`, 2, 14, :at_signs) == `… one, two]}`
  expect row_text("[[[[[[one]", 0, 11, :at_signs) == "[[[[[[one]"
  expect row_text("[[[[[[one]", 0, 10, :at_signs) == "… one]"
  expect row_text("one,,,,,,,,two", 1, 14, :at_signs) == "… two"
}

test "a log can't send escapes to the terminal" { expect cell("\x1b[2J").text == "\u{fffd}[2J" }

fn aligned_text(room: Int) -> List<Text> {
  rows = [("line", "2027-01-06T10:00 paid ok"), ("T1", "<#> refunded ok")].map(((lead, words)) => {
    TableRow { lead: cell(lead), words: words.words().map(text => Word { text }) }
  })

  aligned(rows, 1, room).map(runs => runs.map(run => run.text).join(""))
}

test "words line up, and numbers are squeezed only if there's no room" {
  expect aligned_text(80)
    == ["line  2027-01-06T10:00 paid     ok", "T1    <#>              refunded ok"]
  expect aligned_text(30) == ["line  2027-01… paid     ok", "T1    <#>      refunded ok"]
}

fn aligned_pair(above: Str, below: Str, focus: Size, room: Int) -> List<Text> {
  rows = [above, below].map(words => TableRow {
    lead: cell(">"),
    words: words.words().map(text => Word { text }),
  })

  aligned(rows, focus, room).map(runs => runs.map(run => run.text).join(""))
}

test "only as many numbers are squeezed as have to be" {
  expect aligned_pair("2027-01-06 10:00:00.123 ok", "<#> <#> no", 2, 25)[0]
    == ">  2027-01-06 10:00:0… ok"
}

test "a word at the edge is left out, and isn't shown in part" {
  expect aligned_pair("ok payment.succeeded", "no payment.failed", 0, 14) == [">  ok …", ">  no …"]
}
