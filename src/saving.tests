// main.tests has the saves that depend on the command line, or that fail.
import system { FakeDisk }
import ./helpers { backup_log, job_log, large_log }
import ./program { Program }

with Fs, Disk, FileInfo, FileControl = FakeDisk.new()

test "half a grouping can't be saved, even from the question that q asks" {
  var program = Program(large_log())
  expect program.press("+sqs").contains("Quit without saving?")
  expect program.app.is_grouping() and Fs.files.is_empty()
}

test "a second save asks before it replaces what another session has saved since" {
  var jobs = Program(job_log), backups = Program(backup_log)
  expect jobs.press("s").contains("Saved")
  expect backups.press("sy").contains("Saved")
  expect jobs.press("nps").contains("Replace the file?")
  expect Fs.files["templates.json"].contains("backup of db")
}

// What can happen to templates.json while two sessions are open.
type Turn = save(is_first: Bool, agrees: Bool) | edit_by_hand | cut_short | remove

test "whoever else uses the file, a save asks just when it would replace their work" (
  turns: List<Turn>,
) {
  var programs = [Program(job_log), Program(backup_log)], author: Size? = none
  for turn in turns.first_items(12) {
    before = copy Fs.files.get("templates.json")
    match turn {
      :save(is_first, agrees) => {
        who = if is_first { 0 } else { 1 }
        asks = programs[who].press("s").contains("Replace the file?")
        expect asks == (before is not none and author != who)
        if asks {
          _ = programs[who].press(if agrees { "y" } else { "n" })
        }

        if asks and not agrees {
          expect Fs.files.get("templates.json") == before
        } else {
          expect Fs.files["templates.json"].contains(programs[who].app.grouping.lines[0])
          author = who
        }
      }
      // This keeps the file's size.
      :edit_by_hand => if before is some(contents) {
        Fs.files["templates.json"] = contents.replace("<", "[")
        author = none
      }
      :cut_short => if before is some(contents) {
        Fs.files["templates.json"] = copy contents[..contents.size / 2]
        author = none
      }
      :remove => _ = Fs.files.swap_remove("templates.json")
    }
  }
}
