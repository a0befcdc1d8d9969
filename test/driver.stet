// Runs the built program, PROGRAM, on a terminal of its own, for the scripts in this folder.
import exec
import io
import settings
import tasks
import extra/tui

const patience = 60s

// `screen` is a terminal emulator, which plays the program's output.
pub type Driver { child: exec.Child, screen: tui.Pane }

pub fn Driver.start(snapshot: Str) -> Driver {
  program = settings.program("PROGRAM") else panic("PROGRAM isn't set")
  options = exec.Start {
    input: :terminal,
    output: :terminal,
    rows: 24,
    columns: 80,
    input_permit: exec.any_input(),
  }

  io.save("heap.txt", snapshot, durable: false)
  :started(child) = exec.start("{program} heap.txt", options) else panic("it didn't start")
  Driver { child, screen: tui.Pane.new(80, 24, 0) }
}

// Types the keys, and waits until the screen shows `text`.
pub fn Driver.press(edit self, keys: Str, text: Str) {
  terminal = Exec.stream(@child, :input) else panic("it has no terminal")
  terminal.add(keys.bytes)
  while not @screen.frame(0).text().contains(text) {
    output = tasks.limit_waits(patience, () => terminal.next()) catch _ { none }
    _ = @screen.push(output else panic("it didn't show {text}, but {@screen.frame(0).text()}"))
  }
}

// Returns its peak memory in bytes, which is known only if it's more than the script's own.
pub fn Driver.quit(take self) -> Int? {
  terminal = Exec.stream(@child, :input) else panic("it has no terminal")
  terminal.add("q".bytes)

  // Read to the end, since it can't end while the terminal's buffer is full.
  while tasks.limit_waits(patience, () => terminal.next()) is not none {}
  _ = Exec.wait_without_reaping(@child)
  usage = Exec.resource_usage(@child)
  if not exec.wait_for_end(@child) is :exited(0) { panic("it didn't end cleanly") }
  if usage is :ok(_, _, peak) { peak } else { none }
}
