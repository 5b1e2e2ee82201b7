// These tests run the real main on a fake terminal. Time is simulated, so waiting takes no time.
import sockets { FakeSignals }
import system { FakeDisk, FakeEnv, FakeLog, FakeStdin, FakeStdout }
import unix { FakeTerminal }

fn disk_with_manual() -> FakeDisk {
  var disk = FakeDisk.new()
  disk.write_file("help/pump.md", "# Pump\nPrime it first.")
  disk
}

with Env = FakeEnv { arguments: ["help"], trusts_arguments: true },
  Fs, Disk, FileInfo, FileControl = disk_with_manual(),
  Log = FakeLog.new(),
  Signals = FakeSignals.new(),
  Stdin = FakeStdin { input: [], stays_open: true },
  Stdout, Console = FakeStdout.new(),
  Terminal = FakeTerminal.new()

test "it searches the folder, Esc quits, and the terminal is put back" {
  // If the Esc were lost, the program would rightly keep running.
  run_as_written()
  Stdin.after(1s, "pri")
  Stdin.after(2s, "\x1b")
  Stdin.after(3s, "\x1b")
  expect main() == 0 and Terminal.mode is :normal
  expect Stdout.out.contains("it first.")
}

test "Ctrl-C isn't a success" {
  run_as_written()
  Stdin.after(1s, "\x03")
  expect main() == 130
}

test "the terminal is put back after SIGTERM" {
  run_as_written()  // If the signal were lost, the program would rightly keep running.
  Signals.after(1s, :term)
  _ = main()
  expect Terminal.mode is :normal and Signals.exit_signal == :term
}

test "it says so if the folder is missing or has no manuals" {
  run_as_written()
  io.remove("help/pump.md")
  expect main() == 1 and Log.lines[0].contains("no .md, .markdown or .txt files")
  io.remove("help")
  expect main() == 1 and Log.lines[1].contains("no such file or folder")
}

test "a file that's skipped is counted on the screen and named in the log" {
  run_as_written()
  Fs.write_file("help/wide.txt", "P\x00")
  Stdin.after(1s, "\x1b")
  expect main() == 0 and Stdout.out.contains("1 file that couldn't be fully read")
  expect Log.lines == [`helpsearch: skipped "help/wide.txt": it isn't UTF-8 text`]
}

test "it says so if there's no terminal" {
  Terminal.attached = false
  expect main() == 1 and Log.lines.any(line => line.contains("can't use the terminal"))
}
