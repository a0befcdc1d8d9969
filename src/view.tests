// What holds on every page, whichever keys led there.
import random
import /test/keys { backspace, ctrl_h, enter, right, tab }
import ./explorer { Explorer, frame_after, screen_after }
import ./frames { selected_row }
import ./model { Model }
import ./model_keys { Key }
import ./samples { closed_tab }

test "a name can't send a control character to the terminal" {
  text = "object a\x1b[2J 1 A\x1b[2J\nobject b 1 B\nroot a\x1b[2J\nref a\x1b[2J b"
  expect not frame_after([each("", right)], text).text().contains("\x1b")
}

test "no keys or clicks move the selection off the list" (seed: u64, choices: List<u8>) {
  var explorer = Explorer.new(Model.random(seed).text(), (80, 16))
  _ = explorer.frame()
  for choice in choices {
    events = explorer.session.active_events()
    explorer.session.send_event(events[choice % events.size])
    _ = explorer.frame()
    expect explorer.state.page.selected < max(explorer.state.page.listing.row_count(), 1)
  }
}

test "each page can be drawn at any size" (columns: u8, rows: u8, page: u8) {
  keys = [
    "",
    right,
    enter,
    "{enter}{tab}",
    "t",
    "/e",
    "f",
    "u",
    "g",
    "?",
    "i",
    "c",
    "{enter}x",
    "{enter}xc",
    "{enter}xci",
  ]
  _ = frame_after([keys[page % keys.size]], size: (Int(columns), Int(rows)))
}

test "Ctrl-H does what Backspace does, on any page, in a search and in each box" (seed: u64) {
  var rng = random.new(seed), usual = Explorer.new(closed_tab), other = Explorer.new(closed_tab)
  keys = Key.all.map(key => key.bytes) + ["/text", "gne", "gnews-doc{enter}", "i", "?"]
  for _ in 0..20 {
    typed = List.filled_by(rng.below(4), _ => keys[rng.below(keys.size)]).join("")
    expect other.press(typed + ctrl_h).runs() == usual.press(typed + backspace).runs()
  }
}

test "Ctrl-H goes back or up a level, and in a search it deletes a letter" {
  keys = ["gnews-doc", enter, ctrl_h, right, ctrl_h, "/textq", ctrl_h]
  expect screen_after(keys[..3]) == screen_after([])
  expect screen_after(keys[..5]) == screen_after([])
  expect selected_row(frame_after(keys[..5])).ends_with("EventBus events")
  expect screen_after(keys).contains("\nSearch: text\n")
}
