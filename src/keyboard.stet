// Keeps Esc and the text that's typed behind it from being read as a terminal's reply.
//
// A reply begins with Esc and P, ] or _, and term_ui drops all that looks like one. This program
// asks the terminal nothing, so those bytes are always keys.
import screen_io { ScreenIo }

const escape = "\x1b"
const paste_start = "\x1b[200~"
const paste_end = "\x1b[201~"

// This is Ctrl-Space, which does nothing on any page or in any box.
const separator: u8 = 0

// This wraps the real screen. It waits, so it has to keep its state behind another port.
pub data Keyboard {}

pub Keyboard is ScreenIo {
  forward size, palette, is_full_screen, hold, release, draw, write, wait_for_resize, suspend

  // It reads half of what it may return, to leave room for the separators.
  fn read(self, max_bytes: Size) -> ScreenIo.read {
    input = ScreenIo.read(max_bytes.ceil_div(2))
    if input is :bytes(typed) { :bytes(Typing.separate(typed)) } else { input }
  }
}

pub shared port Typing = Stream { separate }

// It remembers the last few bytes, since a read may end anywhere.
pub type Stream { recent: List<u8> = [], is_in_paste: Bool = false }

pub fn Stream.new() -> Stream { Stream {} }

fn Stream.separate(edit self, typed: [u8]) -> List<u8> {
  var separated = List<u8>()
  for byte in typed {
    if byte is 'P' | ']' | '_' and @recent.ends_with(escape) and not @is_in_paste {
      separated.push(separator)
    }

    separated.push(byte)
    @remember(byte)
  }

  separated
}

fn Stream.remember(edit self, byte: u8) {
  if @recent.size == paste_start.size { @recent.remove(0) }
  @recent.push(byte)
  if @recent.ends_with(paste_start) { @is_in_paste = true }
  if @recent.ends_with(paste_end) { @is_in_paste = false }
}
