// These tests run the real main on a fake terminal. Time is simulated, so waiting takes no time.
import sockets { FakeSignals }
import system { FakeDisk, FakeEnv, FakeLog, FakeStdin, FakeStdout }
import unix { FakeTerminal }
import ./driver { clear, down, printed, rename_to_tern, right }
import ./helpers { shifting_and_survey }
import ./random_voyages { random_voyage }

with Env = FakeEnv.new(),
  Fs, Disk = FakeDisk.new(),
  Log = FakeLog.new(),
  Signals = FakeSignals.new(),
  Stdin = FakeStdin { input: [], stays_open: true },
  Stdout, Console = FakeStdout.new(),
  Terminal = FakeTerminal.new()

test "q quits, and the terminal is put back" {
  // If the q were lost, the program would rightly keep running.
  run_as_written()
  Stdin.after(2s, "q")
  expect main() == 0 and Terminal.mode is :normal
  expect Stdout.out.contains("Not started")
}

test "Ctrl-C isn't a success" {
  run_as_written()
  Stdin.after(1s, "\x03")
  expect main() == 130
}

test "the terminal is put back after SIGTERM" {
  run_as_written()  // If the signal were lost, the program would rightly keep running.
  Signals.after(1s, :term)
  _ = main()
  expect Terminal.mode is :normal and Signals.exit_signal == :term
}

test "it says so if there's no terminal" {
  Terminal.attached = false
  expect main() == 1 and Log.lines.any(line => line.contains("can't use the terminal"))
}

test "--statement prints a file's statement, with no terminal" {
  Terminal.attached = false
  Env.arguments = ["voyage.json", "--statement"]
  Fs.files["voyage.json"] = Voyage.example().to_file().replace("18500.00", "37000").into_bytes()
  expect main() == 0 and Stdout.out.contains("USD 66,677.09")
}

test "--statement prints all of the file's statement, or else the example's" (seed: u32) {
  var voyage = Voyage.example()
  Env.arguments = ["--statement"]
  if each(true, false) {
    voyage = random_voyage(seed)
    Env.arguments.push("voyage.json")
    Fs.files["voyage.json"] = voyage.to_file().into_bytes()
  }

  run_as_written()
  expect main() == 0 and Stdout.out == printed(voyage)
}

test "--statement says why a file has none" {
  (contents, reason) = each(("\{}", "The log needs a time"), ("a list", "can't read the voyage"))
  Env.arguments = ["voyage.json", "--statement"]
  Fs.files["voyage.json"] = copy contents.bytes
  expect main() == 1 and Log.lines.any(line => line.contains(reason))
}

test "--statement for a file that isn't there prints nothing, and creates none" {
  run_as_written()
  Env.arguments = ["none.json", "--statement"]
  expect main() == 1 and Stdout.out.is_empty() and Fs.files.is_empty()
  expect Log.lines.any(
    line => line.contains("can't read the voyage") and line.contains("no such file or folder")
  )
}

test "--short shortens the price, and leaves the other sections whole" {
  run_as_written()
  Fs.files["voyage.json"] = shifting_and_survey().to_file().into_bytes()
  Env.arguments = ["voyage.json", "--statement"]
  expect main() == 0
  whole = replace(edit Stdout.out, []).utf8_lossy()
  Env.arguments.push("--short")
  expect main() == 0 and Fs.files["voyage.json"] == shifting_and_survey().to_file()

  var sections: List<Text> = whole.split_text("\n\n").map(section => Text(section))
  sections[2] = """
    THE PRICE OF THE DISAGREEMENT
    If the owner concedes            This alone  Each in turn
    Shifting, Mon 01 Mar 10:00     USD 2,000.00  USD 2,000.00
    Owner's bill less charterer's                USD 2,000.00
    5 rows hidden
    """
  expect Stdout.out == sections.join("\n\n")
  expect sections[4].starts_with("STOPPAGES") and sections[4].contains(each("Shifting", "Survey"))
}

test "--short without --statement is refused, and opens nothing" {
  Fs.files["voyage.json"] = shifting_and_survey().to_file().into_bytes()
  Env.arguments = each(["--short"], ["voyage.json", "--short"], ["--short", "new.json"])
  expect main() == 2 and Log.lines.any(line => line.contains("--short needs --statement"))
  expect Stdout.out.is_empty() and Terminal.mode is :normal
  expect Fs.files.size == 1 and Fs.files["voyage.json"] == shifting_and_survey().to_file()
}

fn start_with_example_file() {
  run_as_written()
  Env.arguments = ["voyage.json"]
  Fs.files["voyage.json"] = Voyage.example().to_file().into_bytes()
}

fn saved_ship() -> Text { Voyage.from_file(Fs.files["voyage.json"]).terms.ship }

test "a new file is created at the first change, and not before" {
  run_as_written()
  Env.arguments = ["voyage.json"]
  Stdin.after(1s, "q")
  expect main() == 0 and not Fs.files.has("voyage.json")
  Stdin.after(1s, rename_to_tern + "q")
  expect main() == 0 and saved_ship() == "Tern"
}

test "README.md's voyage goes from a new file to two different bills" {
  run_as_written()
  Env.arguments = ["voyage.json"]
  steps: List<Text> = [
    "\r2027-03-01 08:00\r",
    "\r1200\r\r1400\r\r6 08:00\r",
    "r5 09:00\r1500\r\r",
    "2{down.repeat(6)}\r{clear}24000\r",
    "{down.repeat(16)}{right}\r",
    "3n4q",
  ]
  Stdin.after(1s, steps.join(""))
  expect main() == 0

  Stdout.out.clear()
  Env.arguments.push("--statement")
  expect main() == 0
  expect Stdout.out.utf8_lossy().split_text("\n\n")[1..3].join("\n\n") == """
    THE TWO BILLS
                                         Owner              Charterer
    Notice takes effect  Mon 01 Mar 2027 08:00  Mon 01 Mar 2027 08:00
    Clock starts         Mon 01 Mar 2027 08:00  Mon 01 Mar 2027 08:00
    Allowance runs out   Thu 04 Mar 2027 08:00  Thu 04 Mar 2027 08:00
    Time counted                            5d                 4d 18h
    Time allowed                            3d                     3d
    Time over                               2d                 1d 18h
    Daily rate                   USD 24,000.00          USD 24,000.00
    Demurrage                    USD 48,000.00          USD 42,000.00

    THE PRICE OF THE DISAGREEMENT
    If the owner concedes            This alone  Each in turn
    Notice                             USD 0.00      USD 0.00
    Holidays                           USD 0.00      USD 0.00
    Rain                           USD 6,000.00  USD 6,000.00
    Cranes                             USD 0.00      USD 0.00
    Owner's bill less charterer's                USD 6,000.00
    """
}

test "a stoppage is saved, and is priced when the file is opened again" {
  start_with_example_file()
  Stdin.after(1s, "1sStrike\r30 00:00\r16:00\rcl. 14\r\r\x1550\r\r\x1550\r\x15yes\rq")
  expect main() == 0 and not Stdout.out.contains("Strike cl. 14, Tue 30 Mar 00:00")
  Stdin.after(1s, "4")
  Stdin.after(2s, "q")
  expect main() == 0 and Stdout.out.contains("Strike cl. 14, Tue 30 Mar 00:00")
  expect Stdout.out.contains("USD 385.42")
}

test "z creates no file and changes none, and every row is back when it's opened again" {
  run_as_written()
  Env.arguments = ["voyage.json"]
  Stdin.after(1s, "4z")
  Stdin.after(2s, "q")
  expect main() == 0 and Fs.files.is_empty()

  // A save would drop the blank line.
  contents = "\n" + shifting_and_survey().to_file()
  Fs.files["voyage.json"] = copy contents.bytes
  Stdin.after(1s, "4z")
  Stdin.after(2s, "q")
  expect main() == 0 and Stdout.out.contains("5 rows hidden")
  expect Fs.files.size == 1 and Fs.files["voyage.json"] == contents

  Stdout.out.clear()
  Stdin.after(1s, "4")
  Stdin.after(2s, "q")
  expect main() == 0 and Stdout.out.contains("Survey, Fri 05") and not Stdout.out.contains("hidden")
}

test "a change is saved when a signal comes at once" {
  start_with_example_file()
  Stdin.after(1s, rename_to_tern)
  Signals.after(1001ms, :term)
  _ = main()
  expect saved_ship() == "Tern"
}

test "a voyage that can't be saved is printed at the end" {
  start_with_example_file()
  Fs.free_bytes = 0
  Stdin.after(1s, rename_to_tern)
  Stdin.after(2s, "q")
  expect main() == 1 and saved_ship() == "MV Alder Bay"
  expect Stdout.out.contains("Not saved") and Stdout.out.contains(`"ship": "Tern"`)
}

test "a file that isn't a voyage is left alone" {
  start_with_example_file()
  Fs.files["voyage.json"] = copy "shopping list".bytes
  Stdin.after(1s, rename_to_tern + "q")
  expect main() == 1 and Fs.files["voyage.json"] == "shopping list"
}

test "a change to the example is said not to be saved" {
  run_as_written()
  Stdin.after(1s, rename_to_tern)
  Stdin.after(2s, "q")
  expect main() == 0 and Stdout.out.contains("aren't saved") and Fs.files.is_empty()
}

test "a file that may not be read is refused, and not taken for a new voyage" {
  start_with_example_file()
  Fs.denied = ["voyage.json"]
  Stdin.after(1s, rename_to_tern + "q")
  expect main() == 1 and Log.lines.any(line => line.contains("can't read the voyage"))
  expect not Stdout.out.contains("Tern") and saved_ship() == "MV Alder Bay"
}

test "a change is printed if the disk is full when the terminal hangs up" {
  start_with_example_file()
  Fs.free_bytes = 0
  Stdin.after(1s, rename_to_tern)
  Signals.after(2s, :hup)
  expect main() == 1 and Stdout.out.contains(`"ship": "Tern"`)
}
