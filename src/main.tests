// These tests run the real main on a fake terminal. Time is simulated, so waiting takes no time.
import sockets { FakeSignals }
import system { FakeDisk, FakeEnv, FakeLog, FakeStdin, FakeStdout }
import unix { FakeTerminal }

fn disk_with_snapshot() -> FakeDisk {
  var disk = FakeDisk.new()
  disk.files["heap.txt"] = copy "object tab 64 BrowserTab\nroot tab\n".bytes
  disk
}

with Env = FakeEnv { vars: Map(), arguments: ["heap.txt"] },
  Fs, Disk = disk_with_snapshot(),
  Log = FakeLog.new(),
  Signals = FakeSignals.new(),
  Stdin = FakeStdin { input: [], stays_open: true },
  Stdout, Console = FakeStdout.new(),
  Terminal = FakeTerminal.new()

test "the snapshot is shown, q quits, and the terminal is put back" {
  // If the q were lost, the program would rightly keep running.
  run_as_written()
  Stdin.after(2s, "q")
  expect main() == 0 and Terminal.mode is :normal
  expect Stdout.out.contains("BrowserTab")
}

test "Ctrl-C isn't a success" {
  run_as_written()
  Stdin.after(1s, "\x03")
  expect main() == 130
}

test "the terminal is put back after SIGTERM" {
  run_as_written()  // If the signal were lost, the program would rightly keep running.
  Signals.after(1s, :term)
  _ = main()
  expect Terminal.mode is :normal and Signals.exit_signal == :term
}

test "it says so if there's no terminal" {
  Terminal.attached = false
  expect main() == 1 and Log.lines.any(line => line.contains("can't use the terminal"))
}

test "a snapshot with a mistake is refused before anything is drawn" {
  run_as_written()
  Fs.files["heap.txt"] = copy "object tab 64 Tab\nref tab page\n".bytes
  expect main() == 1 and Stdout.out.is_empty()
  expect Log.lines == ["whatholds: line 2: no line declares the object page"]
}

test "it says so if the file is missing" {
  run_as_written()
  Fs.files.clear()
  expect main() == 1 and Log.lines == [`whatholds: "heap.txt": no such file or folder`]
}
