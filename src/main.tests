// These tests run the real main on a fake terminal. Time is simulated, so waiting takes no time.
import random
import sockets { FakeSignals }
import system { FakeDisk, FakeEnv, FakeLog, FakeStdin, FakeStdout }
import tasks
import unix { FakeTerminal }
import extra/tui { Event, Frame, MouseEvent }
import /test/keys {
  backspace, ctrl_c, down, end, enter, escape, home, left, page_down, page_up, right, tab, up,
}
import ./explorer { Explorer }
import ./frames { page_lines, screen_lines, selected_row }
import ./samples { closed_tab }

fn disk_with_snapshot() -> FakeDisk {
  var disk = FakeDisk.new()
  disk.files["heap.txt"] = copy "object tab 64 BrowserTab\nroot tab\n".bytes
  disk
}

with Env = FakeEnv { vars: Map(), arguments: ["heap.txt"] },
  Fs, Disk = disk_with_snapshot(),
  Log = FakeLog.new(),
  Signals = FakeSignals.new(),
  Stdin = FakeStdin { input: [], stays_open: true },
  Stdout, Console = FakeStdout.new(),
  Terminal = FakeTerminal.new()

test "the snapshot is shown, q quits, and the terminal is put back" {
  // If the q were lost, the program would rightly keep running.
  run_as_written()
  Stdin.after(2s, "q")
  expect main() == 0 and Terminal.mode is :normal
  expect Stdout.out.contains("BrowserTab")
}

test "Ctrl-C isn't a success" {
  run_as_written()
  Stdin.after(1s, ctrl_c)
  expect main() == 130
}

test "the terminal is put back after SIGTERM" {
  run_as_written()  // If the signal were lost, the program would rightly keep running.
  Signals.after(1s, :term)
  _ = main()
  expect Terminal.mode is :normal and Signals.exit_signal == :term
}

test "it says so if there's no terminal" {
  Terminal.attached = false
  expect main() == 1 and Log.lines.any(line => line.contains("can't use the terminal"))
}

test "a snapshot with a mistake is refused before anything is drawn" {
  run_as_written()
  Fs.files["heap.txt"] = copy "object tab 64 Tab\nref tab page\n".bytes
  expect main() == 1 and Stdout.out.is_empty()
  expect Log.lines == ["whatholds: line 2: no line declares the object page"]
}

test "it says so if the file is missing" {
  run_as_written()
  Fs.files.clear()
  expect main() == 1 and Log.lines == [`whatholds: "heap.txt": no such file or folder`]
}

test "a refusal repeats only the start of a long word" {
  run_as_written()
  Fs.files["heap.txt"] = copy "k".repeat(100).bytes
  expect main() == 1
  expect Log.lines
    == ["whatholds: line 1: expected object, root, ref or weak, but found {"k".repeat(40)}"]
}

test "it takes exactly one snapshot" {
  run_as_written()
  (count, mistake) = each((0, "too few"), (2, "too many"))
  Env.arguments = List.filled(count, "heap.txt")
  expect main() == 2
  expect Log.lines == ["whatholds: {mistake} arguments for SNAPSHOT: expected 1 (see --help)"]
}

test "--help prints the usage" {
  run_as_written()
  Env.arguments = ["--help"]

  // It quits without returning from main, so it needs a task of its own.
  tasks.each_index(1, _ => { _ = main() })
  expect tasks.Exit.quit.calls.map(call => call.args.code) == [0]
  expect Stdout.out.starts_with("usage: whatholds SNAPSHOT\n")
}

// Runs main on the closed tab, and returns its last screen. The keys of a burst arrive together,
// and the bursts are seconds apart.
fn last_frame_of_main(bursts: [Text]) -> Frame {
  run_as_written()
  Fs.files["heap.txt"] = copy closed_tab
  Stdout.out.clear()
  for at, keys in bursts { Stdin.after(2s * (at + 1), keys) }
  Stdin.after(2s * (bursts.size + 1), ctrl_c)
  expect main() == 130

  (drawn, _) = Stdout.out.cut_bytes(leave_full_screen)
  var pane = tui.Pane.new(80, 24, 0)
  _ = pane.push(drawn)
  pane.frame(0)
}

const leave_full_screen = "\x1b[?1049l"

fn pasted(text: Str) -> Text { "\x1b[200~{text}\x1b[201~" }

test "a paste is no command, but may be an ID" {
  expect last_frame_of_main([pasted("tq")]).runs() == last_frame_of_main([]).runs()
  opened = last_frame_of_main([pasted("tq"), "g", pasted(" news-doc "), enter])
  expect page_lines(opened)[1] == "Document news-doc"
}

// A terminal counts columns and rows from 1, and a frame from 0.
fn mouse_at(button: Int, column: Int, row: Int) -> Text { "\x1b[<{button};{column + 1};{row + 1}M" }

test "a click selects a row, and opens nothing" {
  row = screen_lines(last_frame_of_main([])).find_where(line => line.ends_with("Font font"))
    else panic("the font is at the top of the tree")
  frame = last_frame_of_main([mouse_at(0, 9, row)])
  expect selected_row(frame).ends_with("Font font") and page_lines(frame)[1] == "Held by the roots"
}

test "the keys that come with Esc act on the page that it goes back to" {
  lines = page_lines(last_frame_of_main(["gnews-doc{enter}", "gmail-doc{enter}", "{escape}{up}xc"]))
  expect lines[1] == "1 cut frees 13,666,192 bytes in 11 objects"
  expect lines.last() == "callback on-resize relayout 13,666,192"
}

test "Esc closes a box or a search, and the letter that comes with it is a command" {
  frame = last_frame_of_main([each("i", "?", "gne", "/text"), "{escape}u"])
  expect selected_row(frame).contains("old-logo")
  expect frame.text() == last_frame_of_main(["u"]).text()
}

test "Esc goes back to a search, and the letter that comes with it is typed there" {
  lines = page_lines(last_frame_of_main(["/text{enter}", "{escape}u"]))
  expect lines.has("Search: textu")
  expect lines.has("Total: 1,024 bytes retained by 1 object of 1 type")
}

test "Esc and q together leave a search and quit" {
  run_as_written()
  Fs.files["heap.txt"] = copy closed_tab
  Stdin.after(1s, "/text{enter}")
  Stdin.after(2s, "{escape}u")
  Stdin.after(3s, "{escape}q")
  Stdin.after(4s, ctrl_c)
  expect main() == 0
}

test "each Esc of several goes back a page" {
  frame = last_frame_of_main(["t", "u", "{escape}{escape}{down}{enter}"])
  expect page_lines(frame)[1] == "Compositor gpu"
}

// What the terminal sends, and what the user meant by it.
data Input { bytes: Text, event: Event }

fn key(bytes: Str, meaning: tui.Key) -> Input { Input { bytes, event: :key(meaning, :plain) } }

fn letters(text: Str) -> List<Input> { text.char_list().map(c => key("{c}", :char(c))) }

fn paste(text: Str) -> Input { Input { bytes: pasted(text), event: :paste(text) } }

fn mouse(button: Int, act: tui.MouseAction) -> Input {
  event = MouseEvent { act, column: 9, row: 7, mods: :plain }
  Input { bytes: mouse_at(button, event.column, event.row), event: :mouse(event) }
}

// Each of these begins with the byte that Esc sends.
const sequences: List<Input> = [
  key(up, :up),
  key(down, :down),
  key(left, :left),
  key(right, :right),
  key("\x1bOB", :down),
  key(home, :home),
  key(end, :end),
  key("\x1b[1~", :home),
  key("\x1bOF", :end),
  key(page_up, :page_up),
  key(page_down, :page_down),
  paste("t"),
  paste("\x1bu\x1b]1"),
  mouse(0, :press(:left)),
  mouse(65, :scroll_down),
]

// The view that main is compared with gets one event at a time, and never sees their bytes.
fn expect_each_to_act(bursts: [List<Input>]) {
  var explorer = Explorer.new(closed_tab)
  for input in bursts.join([]) {
    explorer.session.send_event(input.event)
    _ = explorer.frame()
  }

  typed = bursts.map(burst => burst.map(input => input.bytes).join(""))
  shown = last_frame_of_main(typed)
  expected = explorer.frame()
  expect shown.text() == expected.text()
  expect ui.highlighted_text(shown) == ui.highlighted_text(expected)
}

// These keys leave a search, which Esc goes back to.
const past_a_search: List<Input> = letters("/e") + [key(enter, :enter)]

test "no other key, paste or click counts as Esc, or takes the Esc before it" {
  escapes = List.filled(each(0..=1), key(escape, :escape))
  expect_each_to_act([past_a_search, escapes + [sequences[each(0..sequences.size)]]])
}

test "any character but [ and O can come with Esc" {
  printable = List.filled_by(95, at => Char(u8(32 + at))) + ['é', '型']
  characters = printable.filter(c => c is not '[' | 'O')
  text = "{characters[each(0..characters.size)]}"
  expect_each_to_act([past_a_search, [key(escape, :escape)] + letters(text)])
}

// After Esc, these look like the start of a terminal's reply to a question.
const reply_starts = ["P2P", "P>", "]1", "_G"]

test "text that comes with Esc isn't taken for a terminal's reply" {
  text = reply_starts[each(0..reply_starts.size)]
  expect_each_to_act([past_a_search, [key(escape, :escape)] + letters(text)])
}

test "any keys do the same, however many of them are typed ahead" (seed: u64) {
  singles = sequences
    + letters("itfsuxxzc/g?")
    + [key(enter, :enter), key(tab, :tab), key(backspace, :backspace)]
  var rng = random.new(seed), bursts = List<List<Input>>()
  for _ in 0..4 {
    var burst = List<Input>()
    for _ in 0..=rng.below(15) {
      burst.append(match rng.below(10) {
        0 | 1 => [key(escape, :escape)]
        2 => letters(reply_starts[rng.below(reply_starts.size)])
        3 => letters(["gnews-doc", "gmail-doc", "/text"][rng.below(3)]) + [key(enter, :enter)]
        else => [singles[rng.below(singles.size)]]
      })
    }

    bursts.push(burst)
  }

  expect_each_to_act(bursts)
}
