fn both(a: Str, b: Str, columns: Size) -> (Text, Text) {
  (Excerpt(a, b).within(columns), Excerpt(b, a).within(columns))
}

test both {
  "succeeded", "failed", 9                    => ("succeeded", "failed")
  "succeeded", "failed", 8                    => ("succeed…", "failed")
  "events.PaymentOk", "events.PaymentNo", 10  => ("…PaymentOk", "…PaymentNo")
  "/users/ann/photos", "/users/bob/photos", 8 => ("…rs/ann…", "…rs/bob…")
  "xxxxxxxxxx", "xxxxxxxxxxx", 8              => ("…xxxxxx", "…xxxxxxx")
  "succeeded", "succeeded", 8                 => ("succeed…", "succeed…")
}

test "a difference that can't be seen doesn't hide one that can" {
  (a, b) = each(("\x01", "\x02"), ("\u{200b}", ""))
  expect both("a{a}xxxxxxxxxxok", "a{b}xxxxxxxxxxno", 8) == ("…xxxxxok", "…xxxxxno")
}

test "an accent stays with its letter" {
  expect both("eeeeeeeeee\u{301}", "eeeeeeeeeee\u{301}", 8) == ("…eeeeee\u{301}", "…eeeeeee\u{301}")
}

table Piece | text: Str {
  letter    | "x"
  run       | "xxxxxxxxx"
  wide      | "世"
  accented  | "x\u{301}"
  family    | "👨\u{200d}👩\u{200d}👧"
  heart     | "❤\u{fe0f}"
  flag      | "🇳🇴"
  cluster   | "स्त्री"
  longest   | "र्त्स्न्या"
}

test "two words that are both shortened fit, and never look the same" (
  start: List<Piece>,
  ends: (List<Piece>, List<Piece>),
  extra: u8,
) {
  [a, b] = [ends.0, ends.1].map(end => (start + end).map(piece => piece.text).join(""))
    else panic("there are two")
  columns = min_columns + extra % 20
  (short_a, short_b) = both(a, b, columns)
  expect tui.display_width(short_a) <= columns and tui.display_width(short_b) <= columns
  expect (short_a == short_b) == (a == b)
  expect (short_a == a) == (tui.display_width(a) <= columns)
}

test "the letter that differs stays in view, whatever its width" {
  (own, other, columns) = (each(Piece.all).text, each(Piece.all).text, each(min_columns..12))
  if own.starts_with("x") and other.starts_with("x") or own == other { return }

  short = Excerpt("/long/start/{own}/long/end", "/long/start/{other}/long/end").within(columns)
  expect short.contains(unicode.graphemes(own).first() else panic("a piece isn't empty"))
  expect tui.display_width(short) <= columns
}
