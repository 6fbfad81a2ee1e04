// These tests run the real main on a fake terminal. Time is simulated, so waiting takes no time.
import sockets { FakeSignals }
import system { FakeDisk, FakeEnv, FakeLog, FakeStdin, FakeStdout }
import unix { FakeTerminal }
import ./helpers { job_log }

fn disk_with_log() -> FakeDisk {
  var disk = FakeDisk.new()
  disk.files["jobs.log"] = copy job_log.bytes
  disk
}

with Env = FakeEnv { vars: Map(), arguments: ["jobs.log"] },
  Fs, Disk, FileInfo, FileControl = disk_with_log(),
  Log = FakeLog.new(),
  Signals = FakeSignals.new(),
  Stdin = FakeStdin { input: [], stays_open: true },
  Stdout, Console = FakeStdout.new(),
  Terminal = FakeTerminal.new()

test "q quits, and the terminal is put back" {
  // If the q were lost, the program would rightly keep running.
  run_as_written()
  Stdin.after(1s, "G")
  Stdin.after(2s, "q")
  expect main() == 0 and Terminal.mode is :normal
  expect Stdout.out.contains("Line")
}

test "Ctrl-C isn't a success" {
  run_as_written()
  Stdin.after(1s, "\x03")
  expect main() == 130
}

test "the terminal is put back after SIGTERM" {
  run_as_written()  // If the signal were lost, the program would rightly keep running.
  Signals.after(1s, :term)
  _ = main()
  expect Terminal.mode is :normal and Signals.exit_signal == :term
}

test "it says so if there's no terminal" {
  Terminal.attached = false
  expect main() == 1 and Log.lines.any(line => line.contains("can't use the terminal"))
}

test "it says so if the log is missing" {
  Fs.files.clear()
  expect main() == 1 and Log.lines.any(line => line.contains("can't read the log"))
}

test "it says so if the log is empty" {
  Fs.files["jobs.log"] = []
  expect main() == 1 and Log.lines.any(line => line.contains("the log has no lines"))
}

test "it warns of a protected word that no line has" {
  run_as_written()
  Env.arguments = ["jobs.log", "-p", "passed", "-p", "fail"]
  Stdin.after(1s, "q")
  expect main() == 0 and Stdout.out.contains("No line has “fail” as a whole word.")
}

test "it refuses a phrase to protect, and a threshold that isn't a percentage" {
  Env.arguments = ["jobs.log", each("--protect=has failed", "--protect=", "--threshold=101")]
  expect main() == 2
}
