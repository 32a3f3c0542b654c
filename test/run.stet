// Types into the built program, PROGRAM, on a terminal of its own, and checks what it draws.
import exec
import io
import net
import settings
import tasks
import extra/tui

const down = "\x1b[B"
const right = "\x1b[C"

// Plays the program's output on `screen`, which is a terminal emulator, until that shows `text`.
fn wait_for(terminal: net.Conn, edit screen: tui.Pane, text: Str) {
  while not screen.frame(0).text().contains(text) {
    output = tasks.limit_waits(10s, () => terminal.next()) catch _ { none }
    _ = screen.push(output else panic("it didn't show {text}, but {screen.frame(0).text()}"))
  }
}

fn main() {
  program = settings.program("PROGRAM") else panic("PROGRAM isn't set")
  options = exec.Start {
    input: :terminal,
    output: :terminal,
    rows: 24,
    columns: 80,
    input_permit: exec.any_input(),
  }

  :started(child) = exec.start("{program} voyage.json", options) else panic("it didn't start")
  terminal = Exec.stream(child, :input) else panic("it has no terminal")
  var screen = tui.Pane.new(80, 24, 0)
  wait_for(terminal, edit screen, "not entered yet")

  // Four days in port, with three allowed, at 24,000 a day. The rain comes on demurrage.
  terminal.add("\r2027-03-01 08:00\r\r08:00\r\r08:00\r\r5 08:00\r".bytes)
  terminal.add("r01:00\r04:00\r\r".bytes)
  terminal.add("2{down.repeat(6)}\r\x1524000\r".bytes)
  wait_for(terminal, edit screen, "[24,000.00]")

  // The charterer says that rain still applies.
  terminal.add("{down.repeat(16)}{right}\r3n".bytes)
  wait_for(terminal, edit screen, "Rain: still applies on demurrage")
  wait_for(terminal, edit screen, "Gap USD 3,000.00")
  terminal.add("q".bytes)

  // Read to the end, since it can't end while the terminal's buffer is full.
  while tasks.limit_waits(10s, () => terminal.next()) is not none {}
  if not exec.wait_for_end(child) is :exited(0) { panic("it didn't end cleanly") }
  if not io.read_text("voyage.json").contains(`"still_applies": true`) { panic("it didn't save") }
}
