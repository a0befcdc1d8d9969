import random
import extra/tui
import /test/keys { backspace, ctrl_h, down, enter, escape, home, left, right, tab }
import ./explorer { Explorer, frame_after, screen_after }
import ./frames { page_lines, selected_row }
import ./model { Model }
import ./samples { closed_tab, long_names, random_name, to_document }

test "a row's bar is as long as its share" {
  screen = frame_after([]).text()
  expect ["████▊   80%", "▋       12%", "▏        2%"].all(share => screen.contains(" {share} "))
}

test "a name can't send a control character to the terminal" {
  text = "object a\x1b[2J 1 A\x1b[2J\nobject b 1 B\nroot a\x1b[2J\nref a\x1b[2J b"
  expect not frame_after([each("", right)], text).text().contains("\x1b")
}

test "Ctrl-H goes back or up a level, and in a search it deletes a letter" {
  keys = ["gnews-doc", enter, ctrl_h, right, ctrl_h, "/textq", ctrl_h]
  expect screen_after(keys[..3]) == screen_after([])
  expect screen_after(keys[..5]) == screen_after([])
  expect selected_row(frame_after(keys[..5])).ends_with("EventBus events")
  expect screen_after(keys).contains("\nSearch: text\n")
}

test "types are listed by their totals, which count nested objects once" {
  expect screen_after(["t"])
    .contains("14,094,848 83% 43,008 2 Document\n14,054,400 83% 14,054,400 3 Bitmap")
  expect screen_after(["t"]).contains("12,478,336 73% 1,536 5 Element")
  expect not screen_after(["t"]).contains("(roots)")
}

test "types with the same total are in the order that they first appear" {
  text = "object b 1 B\nobject c 1 C\nobject a 1 A\nobject d 2 D\nroot a\nroot b\nroot c\nroot d"
  expect screen_after(["t"], text).contains("1 D\n1 20% 1 1 B\n1 20% 1 1 C\n1 20% 1 1 A\n")
}

test "a search ignores case, and takes the letters that are otherwise commands" {
  expect selected_row(frame_after(["/", "TEXT", down])).ends_with("Text")
  expect screen_after(["/", "TEXT", down, enter]).contains("Type Text\n")
  expect screen_after(["/qft", enter]).contains("There's no such type")
  expect screen_after(["/fonx{backspace}t", enter]).contains("Type Font")
  expect screen_after([each("", "t"), "/qft", escape]) == screen_after([])
}

test "a search is still there after a look at one of its types" {
  expect screen_after(["/TEXT", down, enter, left]) == screen_after(["/TEXT", down])
}

test "? lists the keys, until it's closed" {
  expect screen_after(["?"]).contains("Go to an object by its ID")
  expect screen_after(["?"]).contains("i Show the selected row's names in full")
  expect screen_after(["?", each(escape, "?", "q")]) == screen_after([])
}

test "no keys or clicks move the selection off the list" (seed: u64, choices: List<u8>) {
  var explorer = Explorer.new(Model.random(seed).text(), (80, 16))
  _ = explorer.frame()
  for choice in choices {
    events = explorer.session.active_events()
    explorer.session.send_event(events[choice % events.size])
    _ = explorer.frame()
    expect explorer.state.page.selected < max(explorer.state.page.listing.row_count(), 1)
  }
}

test "each page can be drawn at any size" (columns: u8, rows: u8, page: u8) {
  keys = [
    "",
    right,
    enter,
    "{enter}{tab}",
    "t",
    "/e",
    "f",
    "u",
    "g",
    "?",
    "i",
    "c",
    "{enter}x",
    "{enter}xc",
    "{enter}xci",
  ]
  _ = frame_after([keys[page % keys.size]], size: (Int(columns), Int(rows)))
}

test "a narrow screen keeps the type, and cuts no size short" {
  frame = frame_after([right], size: (50, 24))
  expect page_lines(frame).has("13,666,576 13 ▸ Vector<Listener> listeners")
  expect frame.text().contains("its own size is 512.")
}

test "a gigabyte and a long ID leave room for the type, and aren't cut short" {
  text = """
    object 0x00007f3a5c001000 1200000000 blink::Document
    object 3f2504e0-4f89-11d3-9a0c-0305e82c3301 1 Blob
    root 0x00007f3a5c001000 g_frame
    """
  row = selected_row(frame_after([each("", "t", enter)], text, (each(80, 50, 40), 24)))
  expect row.contains("blink::Document") and not row.contains("…")
  expect frame_after(["u"], text, (160, 24)).text().contains("0305e82c3301")
}

test "a long type is shortened, and leaves the ID in a title and in the holder's line" {
  lines = frame_after(["g0x7f3a00003000", enter], long_names).text().lines()
  expect lines[1].starts_with("╭ blink::") and lines[1].ends_with("… 0x7f3a00003000 ╮")
  expect lines[3].contains("holder is blink::") and lines[3].ends_with("… 0x7f3a00002000. │")
  title = frame_after([right], long_names).text().lines()[1]
  expect title.starts_with("╭ Held by blink::") and title.ends_with("… 0x7f3a00001000 ╮")
}

test "wherever an object is named, it has its ID and as much of its type as fits" (seed: u64) {
  var rng = random.new(seed)
  type_name = random_name(edit rng, 60, has_spaces: true)
  id = tui.truncate(random_name(edit rng, 20), 18)
  text = "object {id} 1 {type_name}\nobject leaf 1 Leaf\nroot {id}\nref {id} leaf"
  size = (60 + rng.below(40), 10 + rng.below(15))
  for (keys, before, after) in [
    ("{enter}", "", " {id} "),
    ("{right}", "Held by ", " {id} "),
    ("{right}{enter}", "Its nearest holder is ", " {id}. "),
  ] {
    room = size.0 - tui.display_width("│ {before}{after}│")
    expected = before + tui.truncate(type_name.replace("\t", " "), room) + after
    expect frame_after([keys], text, size).text().contains(expected)
  }
}

test "a tab in a type doesn't push the ID out of a title" {
  text = "object last 1 Pointer\t{"T".repeat(100)}\nroot last"
  expect frame_after([enter], text).text().contains("T… last ╮")
}

test "an ID that can't be whole shares the room with the type" {
  id = "7".repeat(100)
  (type_name, shown) = each(("Node", "Node"), ("T".repeat(100), "T".repeat(37) + "…"))
  screen = frame_after([enter], "object {id} 1 {type_name}\nroot {id}").text()
  expect screen.contains("╭ {shown} {id[..36]}")
}

// Returns the selected row after the keys, and then a change in the screen's width.
fn row_after_resize(keys: Str, text: Str, from: Int, to: Int) -> Text {
  var explorer = Explorer.new(text, (from, 24))
  _ = explorer.press(keys)
  selected_row(explorer.resize((to, 24)))
}

test "every table shows whole sizes and names, or leaves a column out" (seed: u64) {
  var rng = random.new(seed)
  size = Int(10).pow(rng.below(19))
  id = "x".repeat(1 + rng.below(40))
  type_name = "T".repeat(1 + rng.below(16))
  keys = ["", "f", "t", "/", "u", enter][rng.below(6)]
  var text = "object {id} {size} {type_name}\n"
  if keys != "u" { text.add("root {id} g_the_frame\n") }
  for at in 0..[0, 10, 1000][rng.below(3)] { text.add("object {at} 0 Part\nref {id} {at}\n") }

  // The narrowest has just the room for the border, a size and a type.
  narrowest = max(40, size.with_commas().size + 22)
  row = row_after_resize(keys, text, 40 + rng.below(80), narrowest + rng.below(60))
  expect row.contains(type_name)
  expect row.contains(if keys == enter { "root g_the_frame" } else { size.with_commas() })
  for word in row.words().filter(word => word.contains("…")) {
    expect id.size > 18 and word.starts_with(id[..17])
  }

  wide = row_after_resize(keys, text, narrowest, 200)
  expect not wide.contains("…") and wide.contains(size.with_commas())
  expect wide.contains(id) == (keys is not "t" | "/")
}

test "no column is added before there's room for it, at any width" {
  var text = "object listeners 1000000 Vector<Listener>\nroot listeners g_the_frame\n"
  for at in 0..1000 { text.add("object {at} 0 Part\nref listeners {at}\n") }
  row = selected_row(frame_after([each("", "t", enter)], text, (each(40..=80), 24)))
  expect row.contains("Vector<Listener>") and not row.contains("…")
}

test "the keys still move the selection after a resize changes the columns" {
  keys = each("", "t", "/", "{to_document}{enter}{home}")
  var explorer = Explorer.new(closed_tab)
  _ = explorer.press(keys + down)
  explorer.session.resize((40, 24))
  _ = explorer.press(down)
  expect explorer.state.page.selected == 2
}

test "the largest sizes are shown exactly" {
  text = "object a 9223372036854775806 A\nobject b 1 B\nroot a\nref a b"
  expect screen_after([each("", right, enter, "t", "f")], text)
    .contains("9,223,372,036,854,775,807")
}
