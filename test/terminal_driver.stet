// Runs the built program, PROGRAM, on a terminal of its own, for the scripts beside this file.
import exec
import settings
import tasks
import extra/tui

// `screen` is a terminal emulator, on which the program's output is played.
pub type Driver { child: exec.Child, screen: tui.Pane }

// Starts the program on the folder help/.
pub fn Driver.start() -> Driver {
  program = settings.program("PROGRAM") else panic("PROGRAM isn't set")
  options = exec.Start {
    input: :terminal,
    output: :terminal,
    rows: 24,
    columns: 80,
    input_permit: exec.any_input(),
  }

  :started(child) = exec.start("{program} help", options) else panic("it didn't start")
  Driver { child, screen: tui.Pane.new(80, 24, 0) }
}

// Types `keys`, and waits until the screen shows `text`.
pub fn Driver.check(edit self, keys: Str, text: Str) {
  start = Clock.monotonic()
  terminal = Exec.stream(@child, :input) else panic("it has no terminal")
  terminal.add(keys.bytes)
  while not @screen.frame(0).text().contains(text) {
    output = tasks.limit_waits(30s, () => terminal.next()) catch _ { none }
    _ = @screen.push(output else panic("it didn't show {text}, but {@screen.frame(0).text()}"))
  }

  Console.print("{(Clock.monotonic() - start).ms()} ms to show {text}")
}

// Types `keys`, which have to end the program with code 0.
pub fn Driver.finish(take self, keys: Str) {
  terminal = Exec.stream(@child, :input) else panic("it has no terminal")
  terminal.add(keys.bytes)

  // Read to the end, since it can't end while the terminal's buffer is full.
  while tasks.limit_waits(30s, () => terminal.next()) is not none {}
  if not exec.wait_for_end(@child) is :exited(0) { panic("it didn't end cleanly") }
}
