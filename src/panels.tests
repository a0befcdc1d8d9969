// What a page keeps, and what it leaves out, on a short screen.
import random
import extra/tui { Frame }
import /test/keys { enter, escape, home, right, tab }
import ./explorer { Explorer }
import ./frames { selected_row }
import ./model { Model }
import ./model_keys { Key }
import ./samples { closed_tab, cut_both_leaks, cut_the_leak, two_leaks }

test "a terminal of ten rows shows the selected row of a chain" {
  var explorer = Explorer.new(closed_tab, (each(80, 40), 10))
  expect selected_row(explorer.press("gnews-doc{enter}")).contains("→ captured docu")
  expect selected_row(explorer.press(home)).contains("root g_event_bus")
}

// The lines that have something in them, without any scroll bar.
fn filled_lines(frame: Frame) -> List<Text> {
  lines = frame.text().lines().map(line => line.replace("┃", " "))
  lines.filter(line => not line.replace("│", "").is_blank())
}

test "a page is whole if it has room, and otherwise keeps its row and what names it" (seed: u64) {
  var rng = random.new(seed)

  // Each list has one row or two, and a large size makes the sentences long.
  size = Int(10).pow(rng.below(19))
  text = "object a {size} T\nobject b {size} T\nobject c {size} U\nroot a\nref a b"
  keys = ["", right, "t", "/t", "u", "{right}{enter}", "{enter}{tab}", "{enter}{tab}{tab}"]
  width = 40 + rng.below(60)
  var explorer = Explorer.new(text, (width, 24))
  tall = explorer.press(keys[rng.below(keys.size)])
  whole = filled_lines(tall)
  needed = whole.filter(
    line => ["╭", "Search:", "Total:", "Shortest", " Type ", "holder is"].any(
      word => line.contains(word)
    )
  )
  for height in 10..=16 {
    frame = explorer.resize((width, height))
    lines = filled_lines(frame)
    expect ui.highlighted_text(frame) == ui.highlighted_text(tall)
    expect lines.all(line => whole.has(line)) and needed.all(line => lines.has(line))
    if height >= whole.size { expect lines == whole }
  }
}

test "the smallest screen has both the line of cuts and the selected row" {
  var explorer = Explorer.new(two_leaks, (40, 10))
  frame = explorer.press("gdoc{enter}x")
  expect frame.text().lines()[1] == " 1 cut frees 0 bytes in 0 objects"
  expect selected_row(frame).contains("→ target")
}

test "the line of cuts is shortened at its end" {
  var explorer = Explorer.new(closed_tab, (40, 10))
  expect explorer.press(cut_the_leak).text().lines()[1]
    == " 1 cut frees 13,666,096 bytes in 10 obj…"
}

test "a page that the cuts have emptied says so, however short the screen" {
  (keys, words) = each(
    (cut_both_leaks, "The cuts free it."),
    (cut_both_leaks, "No chain of strong references"),
    ("{right}{cut_both_leaks}{escape}", "It holds nothing."),
    ("/bitmap{enter}{cut_both_leaks}{escape}", "No object of this type is reachable."),
    ("gbus{enter}xgtimers{enter}xt", "There's no such type"),
  )
  var explorer = Explorer.new(two_leaks, (each(40, 80), each(10..=12)))
  expect explorer.press(keys).text().contains(words)
}

test "from 40 by 10 up, the selected row is shown after any keys and resizes" (seed: u64) {
  // The tall screen has room for every row.
  tall_height = 36
  var rng = random.new(~seed)
  text = Model.random(seed, max_things: 12, size_limit: Int(10).pow(rng.below(18))).text()
  var short = Explorer.new(text, (40, 10)), tall = Explorer.new(text, (40, tall_height))
  keys = Key.all.map(key => key.bytes) + ["/", "{enter}x"]
  for _ in 0..40 {
    if rng.below(8) == 0 {
      width = 40 + rng.below(50)
      short.session.resize((width, 10 + rng.below(5)))
      tall.session.resize((width, tall_height))
    } else {
      key = keys[rng.below(keys.size)]
      short.session.send_keys(key)
      tall.session.send_keys(key)
    }

    expect selected_row(short.frame()) == selected_row(tall.frame())
  }
}
