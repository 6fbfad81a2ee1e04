// These tests run the real main on a fake terminal. Time is simulated, so waiting takes no time.
import file_details
import json
import sockets { FakeSignals }
import system { FakeDisk, FakeEnv, FakeLog, FakeStdin, FakeStdout }
import unix { FakeTerminal }
import extra/tui
import ./helpers {
  Line, backup_log, charge_log, grouped, job_log, line_text, nightly_log, retry_log, sshd_log,
  status_log, utf16_file,
}
import ./report

const sample_log: [u8] = embed "../sample.log"

fn disk_with_log() -> FakeDisk {
  var disk = FakeDisk.new()
  disk.files["jobs.log"] = copy job_log.bytes
  disk
}

with Env = FakeEnv { vars: Map(), arguments: ["jobs.log"] },
  Fs, Disk, FileInfo, FileControl = disk_with_log(),
  Log = FakeLog.new(),
  Signals = FakeSignals.new(),
  Stdin = FakeStdin { input: [], stays_open: true },
  Stdout, Console = FakeStdout.new(),
  Terminal = FakeTerminal.new()

test "q quits, and the terminal is put back" {
  // If the q were lost, the program would rightly keep running.
  run_as_written()
  Stdin.after(1s, "G")
  Stdin.after(2s, "q")
  expect main() == 0 and Terminal.mode is :normal
  expect Stdout.out.contains("Line")
}

test "Ctrl-C isn't a success" {
  run_as_written()
  Stdin.after(1s, "\x03")
  expect main() == 130
}

test "the terminal is put back after SIGTERM" {
  run_as_written()  // If the signal were lost, the program would rightly keep running.
  Signals.after(1s, :term)
  _ = main()
  expect Terminal.mode is :normal and Signals.exit_signal == :term
}

test "it says so if there's no terminal" {
  Terminal.attached = false
  expect main() == 1 and Log.lines.any(line => line.contains("can't use the terminal"))
}

test "it says so if the log is missing" {
  Fs.files.clear()
  expect main() == 1 and Log.lines.any(line => line.contains("can't read the log"))
}

test "it says so if the log is empty" {
  Fs.files["jobs.log"] = []
  expect main() == 1 and Log.lines.any(line => line.contains("the log has no lines"))
}

test "it warns of a protected word that no line has" {
  run_as_written()
  Env.arguments = ["jobs.log", "-p", "passed", "-p", "fail"]
  Stdin.after(1s, "q")
  expect main() == 0 and Stdout.out.contains("No line has “fail” as a whole word.")
}

test "it warns of each such word, once" {
  Env.arguments = ["jobs.log", "-p", "fail", "-p", "passed", "-p", "stall", "-p", "fail"]
  expect run_with_keys("q") == 0
  expect Stdout.out.contains("No line has “fail” or “stall” as a whole word.")
}

test "it names more such words than fit a row" {
  words = ["succeeded", "timeout", "refused", "denied", "rejected", "aborted", "crashed"]
  for word in words { Env.arguments.append(["-p", "{word}"]) }
  expect run_with_keys("q") == 0
  expect words.filter(word => not Stdout.out.contains("“{word}”")).is_empty()
}

test "it says why a save failed, after a long path too" {
  Env.arguments = ["jobs.log", "--out", "{"reports/".repeat(9)}jobs.json"]
  expect run_with_keys("sq") == 0 and Stdout.out.contains("no such file or folder")
}

test "it refuses a phrase to protect, and a threshold that isn't a percentage" {
  Env.arguments = ["jobs.log", each("--protect=has failed", "--protect=", "--threshold=101")]
  expect main() == 2
}

// Runs the program, and types each key a second after the one before it.
fn run_with_keys(keys: Str) -> u8 {
  run_as_written()
  for index, key in keys.char_list() { Stdin.after(1s * (index + 1), "{key}") }
  main()
}

fn saved_templates(path: Str) -> List<Text> {
  json.decode<report.Report>(Fs.files[path]).templates
    .map(entry => "{entry.count} {entry.template}")
}

test "s saves the whole log's templates from any line, and again after a change" {
  expect run_with_keys("sq") == 0
  expect saved_templates("templates.json") == ["5 job <#> has <*>", "1 disk is full"]

  Env.arguments = ["jobs.log", "--out", "jobs.json"]
  expect run_with_keys("snpsq") == 0
  expect saved_templates("jobs.json")
    == ["3 job <#> has passed", "1 disk is full", "2 job <#> has <*>"]
}

fn saved_after(keys: Str, contents: [u8]) -> report.Report {
  Fs.files["jobs.log"] = copy contents
  expect run_with_keys("{keys}sq") == 0
  json.decode<report.Report>(Fs.files["templates.json"])
}

test "--threshold decides which lines merge" {
  (threshold, count) = each((0, 2), (66, 2), (67, 4), (100, 4))
  Env.arguments = ["jobs.log", each("-t", "--threshold"), "{threshold}"]
  saved = saved_after("", job_log)
  expect saved.threshold == threshold and saved.templates.size == count
}

test "each --protect keeps its own word apart" {
  Env.arguments = ["jobs.log", "-p", "failed", "--protect", "2", "--protect=stalled"]
  expect saved_after("", job_log).protected == ["2", "failed", "stalled"]
  expect saved_templates("templates.json") == [
    "2 job <#> has passed",
    "1 job 2 has passed",
    "1 disk is full",
    "1 job 3 has failed",
    "1 job 4 has stalled",
  ]
}

test "an option, p and the list behind a wildcard each protect a word just as it's spelled" {
  (keys, arguments) = each(("", ["-p", "Failed:"]), ("np", List<Text>()), ("nwp", List<Text>()))
  Env.arguments.append(arguments)
  saved = saved_after(keys, "job has Failed:\njob has failed:\njob has Failed\njob has a=Failed:")
  expect saved.protected == ["Failed:"]
  expect saved_templates("templates.json") == ["1 job has Failed:", "3 job has <*>"]
}

test "the keys change the rules from where the options left them" {
  Env.arguments = ["jobs.log", "-t", "50", "-p", "disk", "-p", "stalled"]
  saved = saved_after("np++-", job_log)
  expect saved.threshold == 55 and saved.protected == ["disk", "passed", "stalled"]
}

test "any log is grouped by just the options that were given" (
  first: Line,
  rest: List<Line>,
  protected: List<helpers.Word>,
  threshold: Percent,
) {
  Env.arguments = ["jobs.log", "--threshold", "{threshold}"]
  for word in protected { Env.arguments.append(["--protect", "{word.text}"]) }
  lines = ([first] + rest).map(line_text)
  words = protected.map(word => word.text)
  saved = saved_after("", lines.join("\n") + "\n")
  expect saved.threshold == threshold
    and Set.of(saved.protected.map(word => word[..])) == Set.of(words)
  expect saved == report.of(grouped(lines.map(line => line[..]), words, threshold))
}

test "the line that turned <#> into <*> is saved, also once a second p has undone the first" {
  saved = saved_after(each("", "npp"), backup_log)
  expect saved.protected.is_empty()
  expect saved_templates("templates.json") == ["4 backup of db finished with <*>"]
  expect saved.templates[0].wildcards
    == [report.Wildcard { position: 6, replaced: "0", at_line: 3 }]
  expect saved.templates[0].examples.map(example => example.line) == [1, 2, 3, 4]
}

test "p on a <*> that replaced <#> protects the word that made it" {
  saved = saved_after("np", backup_log)
  expect saved.protected == ["timeout"]
  expect saved_templates("templates.json")
    == ["3 backup of db finished with <#>", "1 backup of db finished with timeout"]
  expect saved.templates[0].wildcards
    == [report.Wildcard { position: 6, replaced: "0", at_line: 2 }]
  expect saved.templates[0].examples.map(example => example.line) == [1, 2, 4]
}

test "a word and a <#> that one line lost are both saved with that line" {
  expect saved_after("", nightly_log).templates[0].wildcards == [
    report.Wildcard { position: 7, replaced: "alpha", at_line: 3 },
    report.Wildcard { position: 9, replaced: "12s", at_line: 3 },
  ]
}

test "a file that's already there is replaced only after y" {
  Fs.files["templates.json"] = copy "older".bytes
  expect run_with_keys("snq") == 0 and Fs.files["templates.json"] == "older"
  expect run_with_keys("syq") == 0 and saved_templates("templates.json").size == 2
}

test "the log is never overwritten" {
  Env.arguments = ["jobs.log", "--out", each("jobs.log", "./jobs.log")]
  expect run_with_keys("syq") == 0 and Fs.files["jobs.log"] == job_log
  expect Stdout.out.contains("would overwrite the log")
}

test "nor is it overwritten through a link, from either side" {
  file_details.make_symlink("jobs.log", "link")
  (read, written) = each(("jobs.log", "link"), ("link", "jobs.log"))
  Env.arguments = [read, "--out", written]
  expect run_with_keys("sysyq") == 0 and Fs.files["jobs.log"] == job_log
  expect Stdout.out.contains("would overwrite the log")
}

test "a save that fails leaves the older file as it was" {
  Fs.files["templates.json"] = copy "older".bytes
  Fs.free_bytes = 0
  expect run_with_keys("syq") == 0 and Stdout.out.contains("Not saved")
  expect Fs.files["templates.json"] == "older" and Fs.files["jobs.log"] == job_log
}

test "q asks before it drops a protection, and s there saves it" {
  expect run_with_keys("npqsq") == 0 and Stdout.out.contains("Quit without saving?")
  expect saved_templates("templates.json").size == 3
}

test "s in that question still asks before it replaces a file" {
  Fs.files["templates.json"] = copy "older".bytes
  expect run_with_keys("npqsnqy") == 0 and Fs.files["templates.json"] == "older"
}

test "a save that fails says so, and doesn't count as saved" {
  Fs.free_bytes = 0
  expect run_with_keys("npsqy") == 0 and not Fs.files.has("templates.json")
  expect Stdout.out.contains("Not saved") and Stdout.out.contains("Quit without saving?")
}

// What the terminal showed just before the program put it back.
fn last_screen() -> Text {
  var screen = tui.Pane.new(80, 24, 0)
  (drawn, _) = Stdout.out.cut_last_bytes("\x1b[?1049l")
  _ = screen.push(drawn)
  screen.frame(0).text()
}

fn example_texts(entry: report.Entry) -> List<Text> {
  entry.examples.map(example => copy example.text)
}

test "n stops where a green OK is lost to a red FAILED" {
  start = "nightly backup of db"
  saved = saved_after("n", "{start} \x1b[32mOK\x1b[0m\n{start} \x1b[1;31mFAILED\x1b[0m\n")
  for text in ["Line 2 of 2", "with a score of 80%.", "“OK” was lost to “FAILED”."] {
    expect last_screen().contains(text)
  }

  expect saved_templates("templates.json") == ["2 {start} <*>"]
  expect example_texts(saved.templates[0]) == ["{start} OK", "{start} FAILED"]
}

test "--protect finds a word in any color" {
  Env.arguments = ["jobs.log", "--protect", "FAILED"]
  words = ["\x1b[38:5:2mOK\x1b(B\x1b[m", "\x1b[01;31m\x1b[KFAILED\x1b[m\x1b[K", "FAILED"]
  _ = saved_after("", words.map(word => "nightly backup of db {word}\n").join(""))
  expect not Stdout.out.contains("No line has")
  expect saved_templates("templates.json")
    == ["1 nightly backup of db OK", "2 nightly backup of db FAILED"]
}

test "a color code doesn't separate words, and a line of only codes is blank" {
  saved = saved_after("", "[\x1b[32mok\x1b[0m] done\n\x1b[0m\n[ok] done\n\x1b[0m")
  expect saved.lines_read == 4 and saved_templates("templates.json") == ["2 [ok] done", "2 "]
  expect saved.templates.map(entry => entry.examples.map(example => example.line))
    == [[1, 3], [2, 4]]
}

test "an unfinished code, a spelled-out one and any other escape all stay" {
  lines = ["job \x1b[31", `job \033[31m x`, "job \x1b[2J x y"]
  saved = saved_after("", lines.join("\n"))
  expect saved.templates.size == 3
  for index, line in lines { expect example_texts(saved.templates[index]) == [line] }
}

test "two joined logs lose no word to a byte order mark" {
  line = "INFO backup of db ok"
  saved = saved_after("n", "\u{feff}{line}\n".repeat(2))
  expect saved_templates("templates.json") == ["2 {line}"]
  expect saved.templates[0].wildcards.is_empty() and Stdout.out.contains("No later line")
  expect example_texts(saved.templates[0]) == [line, line]
}

fn utf16_log(is_big_endian: Bool) -> List<u8> {
  text = "backup 💾 café ok\r\nbackup 💾 café \x1b[31mfailed\x1b[0m\r\n"
  utf16_file(text.to_utf16(), is_big_endian)
}

test "n stops at a lost word in a UTF-16 log" {
  expect saved_after("n", utf16_log(each(false, true))).lines_read == 2
  for text in ["Line 2 of 2", "with a score of 75%.", "“ok” was lost to “failed”."] {
    expect last_screen().contains(text)
  }
}

test "a colored UTF-16 log is saved just as the plain one in UTF-8 is" {
  Env.arguments = ["jobs.log", "--protect", "failed"]
  expect saved_after("", utf16_log(each(false, true))).templates.size == 2
  from_utf16 = Fs.files.swap_remove("templates.json")
  _ = saved_after("", "backup 💾 café ok\r\nbackup 💾 café failed\r\n")
  expect Fs.files.get("templates.json") == from_utf16
}

test "it refuses UTF-16 with an odd number of bytes, or half a surrogate pair" {
  whole = utf16_log(each(false, true))
  half_pair: List<u8> = [0xff, 0xfe, 0x3d, 0xd8, 0x0a, 0x00]
  Fs.files["jobs.log"] = each(copy whole[..whole.size - 1], half_pair)
  expect run_with_keys("q") == 1 and Log.lines.any(line => line.contains("UTF-16"))
}

test "a UTF-16 log of only its mark has no lines" {
  Fs.files["jobs.log"] = utf16_file([], each(false, true))
  expect run_with_keys("q") == 1 and Log.lines.any(line => line.contains("the log has no lines"))
}

fn saved_fields(entry: report.Entry) -> List<(Int, Text?)> {
  entry.wildcards.map(wildcard => (wildcard.position, copy wildcard.field))
}

test "with fields on, a save has the signs, the key of each wildcard in a value, and whole examples" {
  Env.arguments = ["jobs.log", "--fields"]
  saved = saved_after("", charge_log)
  expect saved.fields == true
  expect saved_templates("templates.json")
    == [`2 {"ts":"<#>","event":"charge","result":"<*>","ms":<#>}`]
  expect saved_fields(saved.templates[0]) == [(2, "ts"), (6, "result"), (8, "ms")]
  expect example_texts(saved.templates[0]).join("\n") == charge_log
}

test "a wildcard that isn't in a value has no field" {
  Env.arguments = ["jobs.log", "--fields"]
  expect saved_fields(saved_after("", sshd_log).templates[0])
    == [(1, none), (3, none), (8, "code"), (9, none)]
  expect Fs.files["templates.json"].utf8_lossy().count(`"field"`) == 1
}

test "with fields off, a compact JSON line is one word, and nothing is saved of fields" {
  _ = saved_after("", charge_log)
  expect saved_templates("templates.json") == ["2 <#>"]
  expect not Fs.files["templates.json"].contains("field")
}

test "with fields on, a word between signs can be protected" {
  Env.arguments = ["jobs.log", "--fields", "--protect", "failed"]
  expect saved_after("", charge_log).templates.size == 2 and not Stdout.out.contains("No line has")
}

test "with fields on, it still warns of a protected word that's only part of one" {
  Env.arguments = ["jobs.log", "--fields", "--protect", "db.log", "--protect", "db"]
  _ = saved_after("", sshd_log)
  expect Stdout.out.contains("No line has “db” as a whole word.")
}

test "only with --fields, it refuses a --protect that has a sign" {
  word = each("status=500", "failed:", "'ok", "=", "...")
  Env.arguments = ["jobs.log", "--protect", "ok", "--protect", "{word}"]
  expect run_with_keys("q") == 0

  Env.arguments.push("--fields")
  expect main() == 2 and Log.lines.any(line => line.contains("--protect ") and line.contains(word))
}

test "--protect-field implies --fields, and keeps even two numbers apart" {
  Env.arguments = ["jobs.log", "--protect-field", "status"]
  saved = saved_after(".. \x7f\x7f", status_log)
  expect saved.fields == true
    and saved.protected_fields == ["status"]
    and saved.protected.is_empty()
  expect saved_templates("templates.json") == [
    "2 user=<*> status=200 took=<#>",
    "1 user=bob status=500 took=900ms",
    "1 user=cy status=503 took=7ms",
  ]

  expect last_screen().contains("protected: status=")
    and last_screen().contains("T1 3/4  75% barred")
  expect not Stdout.out.contains("No line has")
}

test "the protected fields are saved in order, even if there are none" {
  Env.arguments = ["jobs.log", "--fields"]
  expect saved_after("", status_log).protected_fields is some([])

  Env.arguments.append(["--protect-field", "user", "--protect-field=took", "--protect-field=user"])
  Fs.files.clear()
  expect saved_after("", status_log).protected_fields == ["took", "user"]
}

test "a protected field is all of a quoted value" {
  Env.arguments = ["jobs.log", "--protect-field", "msg"]
  saved = saved_after("", retry_log)
  expect saved.templates.map(entry => entry.examples.map(example => example.line)) == [[1, 2], [3]]
}

test "it warns of each protected field that no line has as a key" {
  Env.arguments = ["jobs.log", "-p", "lost"]
  for key in ["n", "job", "done"] { Env.arguments.append(["--protect-field", "{key}"]) }
  expect saved_after("", retry_log).templates.size == 1
  expect Stdout.out.contains(
    "No line has “lost” as a whole word. No line has “n” or “done” as a key."
  )
}

test "it refuses a --protect-field that isn't one word, and then a --protect that has a sign" {
  (option, word) = each(
    ("--protect-field", "status="),
    ("--protect-field", "a b"),
    ("--protect-field", " a"),
    ("--protect-field", ""),
    ("--protect", "failed:"),
  )

  Env.arguments = ["jobs.log", "--protect-field", "status", "{option}={word}"]
  expect main() == 2 and Log.lines.any(line => line.contains(option))
  expect Log.lines.any(line => line.contains("--protect-field")) == (option == "--protect-field")
}

test "P's field is saved, and then q doesn't ask" {
  Env.arguments = ["jobs.log", "--fields"]
  expect saved_after("nP", charge_log).protected_fields == ["result"]
  expect not Stdout.out.contains("Quit without saving?")
}

test "with fields too, a colored UTF-16 log is saved just as the plain one is" {
  Env.arguments = ["jobs.log", "--protect-field", "status"]
  colored = status_log.replace("=", "\x1b[0m\x1b[1;36m=\u{feff}").replace("\n", "\r\x1b[K\n")
  _ = saved_after("", utf16_file(colored.to_utf16(), each(false, true)))
  from_utf16 = Fs.files.swap_remove("templates.json")
  expect saved_after("", status_log).templates.size == 3
  expect Fs.files.get("templates.json") == from_utf16
}

// Returns the file that a session with these options saves after these keys.
fn saved_bytes(options: [Text], keys: Str, contents: Str) -> List<u8> {
  Env.arguments = ["jobs.log"]
  Env.arguments.extend(options)
  _ = saved_after(keys, contents)
  Fs.files.swap_remove("templates.json") else panic("it was saved")
}

test "f saves just what the other option does, and a second f what the first did" {
  (off, on) = (saved_bytes([], "", charge_log), saved_bytes(["--fields"], "", charge_log))
  expect saved_bytes([], "Gf", charge_log) == on and saved_bytes([], "Gfsf", charge_log) == off
  expect saved_bytes(["--fields"], "Gf", charge_log) == off and on != off
}

test "f merges no lines that a protected field, or a word with signs, kept apart" {
  Env.arguments = ["jobs.log", each("--protect-field=status", "--protect=status=500")]
  saved = saved_after("f", "job status=200\njob status=500\njob status=200")
  expect saved_templates("templates.json") == ["2 job status=200", "1 job status=500"]
  expect (saved.fields is none) == (saved.protected_fields == ["status"])
}

const login_log = """
  GET "/login?next=" status=200 ua="curl"
  GET "/login?next=" status=500 ua="curl"
  GET "/login?next=" status=200 ua="wget"
  """

fn example_lines(saved: report.Report) -> List<List<Int>> {
  saved.templates.map(entry => entry.examples.map(example => Int(example.line)))
}

test "a quote that closes after = hides no protected field, before or after f" {
  (keys, agent) = each(("", `ua="<*>"`), ("f", "<*>"))
  Env.arguments = ["jobs.log", "--protect-field", "status"]
  expect example_lines(saved_after(keys, login_log)) == [[1, 3], [2]]
  expect saved_templates("templates.json")
    == [`2 GET "/login?next=" status=200 ` + agent, `1 GET "/login?next=" status=500 ua="curl"`]
  expect not Stdout.out.contains("No line has")
}

test "the wildcards after such a quote are saved with their own keys" {
  Env.arguments = ["jobs.log", "--fields"]
  expect saved_fields(saved_after("", login_log).templates[0]) == [(5, "status"), (7, "ua")]
  expect saved_templates("templates.json") == [`3 GET "/login?next=" status=<#> ua="<*>"`]
}

test "in a line with an odd number of quotes, any quote after = starts a value" {
  text = [`disk 5" wide status="ok"`, `disk 5" wide status="failed"`].join("\n")
  Env.arguments = ["jobs.log", "--fields"]
  expect saved_fields(saved_after("", text).templates[0]) == [(5, "status")]
  expect saved_templates("templates.json") == [`2 disk 5" wide status="<*>"`]

  Fs.files.clear()
  Env.arguments = ["jobs.log", "--protect-field", "status"]
  expect example_lines(saved_after("", text)) == [[1], [2]]
}

test "n stops where one word with an escaped letter is lost to another, before or after f" {
  start = `{"event": "pay", "result": `
  (keys, template) = each(("n", `"<*>"}`), ("fn", "<*>"))
  Env.arguments = ["jobs.log", "--fields"]
  saved = saved_after(keys, start + `"r\u00e9ussi"}` + "\n" + start + `"\u00e9chec"}`)
  expect saved_templates("templates.json") == ["2 {start}{template}"]
  expect saved.templates[0].wildcards[0].replaced.contains(`r\u00e9ussi`)
  expect last_screen().contains("Line 2 of 2") and last_screen().contains("▲")
  if keys == "n" {
    expect last_screen().contains("Merged into T1, with a score of 75%.")
    expect last_screen().contains(`“r\u00e9ussi” was lost to “\u00e9chec”.`)
  }
}

test "a digit beside an escape, or in an unfinished one, still makes a number" {
  lines = [
    `job done \u00C9chec`,
    `job done \u00C9tat`,
    `run took \u00e91`,
    `run took \u00e92`,
    `cut at \u00e`,
    `cut at \u01e`,
  ]

  _ = saved_after("nn", lines.join("\n"))
  expect saved_templates("templates.json") == ["2 job done <*>", "2 run took <#>", "2 cut at <#>"]
  expect last_screen().contains("Line 2 of 6") and Stdout.out.contains("No later line")
}

test "a protected field's values that differ only in signs stay apart after f" {
  lines = [
    `ledger entry amount="(12.50)" posted`,
    `ledger entry amount="12.50" posted`,
    `ledger entry amount="12.50" held`,
  ]

  Env.arguments = ["jobs.log", "--protect-field", "amount"]
  _ = saved_after(each("", "f"), lines.join("\n"))
  expect saved_templates("templates.json") == ["1 {lines[0]}", `2 ledger entry amount="12.50" <*>`]
}

test "after f, a value with no word counts, and the amount of whitespace doesn't" {
  lines = [
    `job ran err="?" today ok`,
    "job ran quietly today ok",
    `job saw err="no  disk" today ok`,
    `job saw err="no disk" today late`,
  ]

  Env.arguments = ["jobs.log", "--protect-field", "err"]
  _ = saved_after("Gf", lines.join("\n"))
  expect saved_templates("templates.json")
    == ["1 {lines[0]}", "1 {lines[1]}", `2 job saw err="no disk" today <*>`]
}

test "a save to a device is refused, and the rules stay unsaved" {
  Fs.files["/dev/tty"] = []
  file_details.make_symlink("/dev/tty", "link")
  Env.arguments = ["jobs.log", "--out", each("/dev/tty", "/dev/null", "link")]
  expect run_with_keys("npsyqy") == 0 and Fs.files["/dev/tty"].is_empty()
  expect Stdout.out.contains("Not saved") and Stdout.out.contains("Quit without saving?")
}

test "a save through a link to an ordinary file counts" {
  Fs.files["older.json"] = copy "older".bytes
  file_details.make_symlink("older.json", "link")
  Env.arguments = ["jobs.log", "--out", "link"]
  expect run_with_keys("npsyq") == 0 and saved_templates("older.json").size == 3
  expect not Stdout.out.contains("Quit without saving?")
}

test "a save to a folder is refused after y, and the rules stay unsaved" {
  Fs.files["jobs.log"] = copy sample_log
  io.make_folders("reports")
  Env.arguments = ["jobs.log", "--out", "reports"]
  expect run_with_keys("npsyqy") == 0 and io.list_names("reports").is_empty()
  for text in ["Replace the file?", `Not saved: "reports": it's a folder`, "Quit without saving?"] {
    expect Stdout.out.contains(text)
  }
}
