// Makes each key that's typed ahead act in its turn.
//
// Keys that are typed while the program is busy arrive together, and term_ui would then misread Esc
// and what follows it in two ways:
// - Esc and a letter is how a terminal sends Alt and that letter. So Alt is turned off.
// - Esc and P, ] or _ is how a terminal begins its reply to a question, and term_ui drops all that
//   looks like one. This program asks nothing, so those bytes are always keys. No option says that,
//   so a separator is put after the Esc before term_ui reads it.
import screen_io { ScreenIo }
import extra/term_ui as ui

const escape = "\x1b"
const paste_start = "\x1b[200~"
const paste_end = "\x1b[201~"

// This is Ctrl-Space, which does nothing on any page or in any box.
const separator: u8 = 0

// Runs the view as ui.run does, but with both of those changes.
pub fn run<S: Copy + Owned>(
  edit state: S,
  view: concurrent fn(edit S, edit ui.ViewProvider),
) -> ui.Ending {
  with Separators = SeparatorState {}, ScreenIo = SeparatedScreen {} {
    ui.run(edit state, ui.Options { uses_alt: false }, view)
  }
}

// The real screen, with separators in what's read from it.
data SeparatedScreen {}

SeparatedScreen is ScreenIo {
  forward size, palette, is_full_screen, hold, release, draw, write, wait_for_resize, suspend

  // It reads half of what it may return, to leave room for the separators.
  fn read(self, max_bytes: Size) -> ScreenIo.read {
    input = ScreenIo.read(max_bytes.ceil_div(2))
    if input is :bytes(typed) { :bytes(Separators.insert(typed)) } else { input }
  }
}

// SeparatedScreen can't keep this state itself. term_ui calls it from several tasks, and a value
// that tasks share may either change or wait, but not both. It has to wait for keys, so what
// changes is behind this port, whose calls never wait.
shared port Separators = SeparatorState { insert }

// It remembers the last few bytes, since a read may end anywhere.
type SeparatorState { recent: List<u8> = [], is_in_paste: Bool = false }

fn SeparatorState.insert(edit self, typed: [u8]) -> List<u8> {
  var separated = List<u8>()
  for byte in typed {
    if byte is 'P' | ']' | '_' and @recent.ends_with(escape) and not @is_in_paste {
      separated.push(separator)
    }

    separated.push(byte)
    @remember(byte)
  }

  separated
}

fn SeparatorState.remember(edit self, byte: u8) {
  if @recent.size == paste_start.size { @recent.remove(0) }
  @recent.push(byte)
  if @recent.ends_with(paste_start) { @is_in_paste = true }
  if @recent.ends_with(paste_end) { @is_in_paste = false }
}
