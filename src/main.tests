// These tests run the real main on a fake terminal. Time is simulated, so waiting takes no time.
import sockets { FakeSignals }
import system { FakeDisk, FakeEnv, FakeLog, FakeStdin, FakeStdout }
import unix { FakeTerminal }

with Env = FakeEnv.new(),
  Fs, Disk = FakeDisk.new(),
  Log = FakeLog.new(),
  Signals = FakeSignals.new(),
  Stdin = FakeStdin { input: [], stays_open: true },
  Stdout, Console = FakeStdout.new(),
  Terminal = FakeTerminal.new()

test "q quits, and the terminal is put back" {
  // If the q were lost, the program would rightly keep running.
  run_as_written()
  Stdin.after(2s, "q")
  expect main() == 0 and Terminal.mode is :normal
  expect Stdout.out.contains("Not started")
}

test "Ctrl-C isn't a success" {
  run_as_written()
  Stdin.after(1s, "\x03")
  expect main() == 130
}

test "the terminal is put back after SIGTERM" {
  run_as_written()  // If the signal were lost, the program would rightly keep running.
  Signals.after(1s, :term)
  _ = main()
  expect Terminal.mode is :normal and Signals.exit_signal == :term
}

test "it says so if there's no terminal" {
  Terminal.attached = false
  expect main() == 1 and Log.lines.any(line => line.contains("can't use the terminal"))
}

test "--statement prints a file's statement, with no terminal" {
  Terminal.attached = false
  Env.arguments = ["voyage.json", "--statement"]
  Fs.files["voyage.json"] = Voyage.example().to_file().replace("18500.00", "37000").into_bytes()
  expect main() == 0 and Stdout.out.contains("USD 66,677.09")
}

test "--statement says why a file has none" {
  (contents, reason) = each(("\{}", "The log needs a time"), ("a list", "doesn't hold a voyage"))
  Env.arguments = ["voyage.json", "--statement"]
  Fs.files["voyage.json"] = copy contents.bytes
  expect main() == 1 and Log.lines.any(line => line.contains(reason))
}
