// These go through the whole view, since any part of it could take a key from a question.
import system { FakeDisk }
import ./app { Dialog }
import ./helpers { charge_log, large_log, status_log }
import ./program { Program, down, fields_on, right }

fn disk_with_older_save() -> FakeDisk {
  var disk = FakeDisk.new()
  disk.files["templates.json"] = copy "older".bytes
  disk
}

with Fs, Disk, FileInfo, FileControl = disk_with_older_save()

const sample_log: Str = embed "../sample.log"

test "? lists the keys" {
  expect Program().press("?").contains("raise or lower the threshold")
  expect Program().press("?").contains("protect that word's field")
  expect Program().press("?").contains("turn fields on or off")
  expect Program()
    .press("?")
    .contains("P needs fields (f). --protect-field KEY does it from the start.")
}

test "w lists the words behind a wildcard so far, with the commonest first" {
  screen = Program().press("nGw")
  expect screen.contains("3× passed") and screen.contains("1× stalled")
  expect Program().press("nw").contains("2× passed")
    and not Program().press("nw").contains("stalled")
  expect Program().press("nw\x1b") == Program().press("n")
}

test "a word in that list can be protected, or followed to its first line" {
  screen = Program().press("nGw{down}p")
  expect screen.contains("protected: failed") and screen.contains("1× job 3 has failed")
  expect Program().press("nGw{down}{down}\r").contains("Line 5 of 6")
}

test "w and p work on the words between the signs" {
  list = Program(status_log, fields_on).press("G{right}w")
  expect list.contains("Word 2 of T1") and list.contains("2× bob") and list.contains("1× cy")
  expect Program(charge_log, fields_on)
    .press("np")
    .contains("T1 scored 83%, but “ok” is protected.")
  expect Program(charge_log, fields_on).press("nw{down}p").contains("protected: failed")
}

test "Escape, q and n close the question about the file, and leave the file alone" {
  (key, stays_open) =
    each(("\x1b", false), ("q", false), ("n", false), ("\r", true), (" ", true), ("s", true))
  var program = Program(sample_log)
  _ = program.press("s{key}")
  expect program.app.dialog == if stays_open { :replace_file } else { none }
  expect Fs.files["templates.json"] == "older" and not program.session.has_quit()
}

test "Escape, q and n close the question about quitting, and leave the rules alone" {
  (key, stays_open) = each(("\x1b", false), ("q", false), ("n", false), ("\r", true), (" ", true))
  var program = Program(sample_log)
  _ = program.press("npq{key}")
  expect program.app.dialog == if stays_open { :unsaved_rules } else { none }
  expect program.app.grouping.rules.protected.size == 1 and not program.session.has_quit()
}

test "Escape from that question doesn't also undo a change that's still being grouped" {
  var program = Program(large_log())
  _ = program.finish()
  _ = program.press("npq\x1b")
  expect program.app.is_grouping() and program.app.dialog is none
  expect program.app.grouping.rules.protected.has("passed") and not program.session.has_quit()
}

// A whole keyboard, and whatever else the program is listening for.
fn Program.possible_events(self) -> List<tui.Event> {
  var keyboard: List<tui.Key> = [:enter, :tab, :backspace, :escape, :up, :down, :left, :right]
  keyboard.append([:home, :end, :page_up, :page_down, :insert, :delete])
  for number in 1..=12 { keyboard.push(:function(number)) }
  for code in 0x20..0x7f { keyboard.push(:char(Char(u8(code)))) }

  var events = @session.active_events()
  for mods in [tui.Mods.plain, :alt, :ctrl] {
    for key in keyboard { events.push(:key(key, mods)) }
  }

  events + [:paste("y")]
}

test "at a question, only y replaces the file, and only y or Ctrl-C drops the rules" {
  (opening, question) =
    each(("nps", Dialog.replace_file), ("npqs", Dialog.replace_file), ("npq", Dialog.unsaved_rules))
  var asking = Program(sample_log)
  _ = asking.press(opening)
  expect asking.app.dialog == question
  for event in asking.possible_events() {
    Fs.files["templates.json"] = copy "older".bytes
    var program = Program(sample_log)
    _ = program.press(opening)
    program.session.send_event(event)
    _ = program.render()

    is_yes = event == :key(:char('y'), :plain)
    replaces = is_yes and question is :replace_file
    expect (Fs.files["templates.json"] != "older") == replaces
    quits = (is_yes and question is :unsaved_rules) or event == :key(:char('c'), :ctrl)
    expect program.session.has_quit() == quits
    expect program.app.grouping.rules == asking.app.grouping.rules

    // Nor does a refusal count as an answer the next time.
    if not is_yes and program.app.dialog is none {
      _ = program.press("qs")
      expect program.app.dialog == :replace_file and Fs.files["templates.json"] == "older"
    }
  }
}

test "the question about quitting says what has changed since the last save" {
  (typed, change) = each(
    ("f", "turned fields on"),
    ("fsyf", "turned fields off"),
    ("+", "changed the protected words or the threshold"),
    ("GfPf", "changed the protected words, the protected fields or the threshold"),
    ("fsy+f", "turned fields off and changed the protected words or the threshold"),
  )

  var program = Program("status=200")
  _ = program.press("{typed}q")
  app = program.app
  expect app.dialog == :unsaved_rules
  expect describe_change(app.recorded_rules, app.grouping.rules) == change
}
