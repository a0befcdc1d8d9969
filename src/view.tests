import random
import extra/tui
import /test/keys { backspace, ctrl_h, down, enter, escape, home, left, right, tab }
import ./explorer { Explorer, frame_after, screen_after }
import ./frames { highlighted_tabs, page_lines, selected_row }
import ./model { Model }
import ./samples { closed_tab, long_names, random_name, to_document }

test "it starts at the top of the tree, with the largest first" {
  expect screen_after([]).contains("27 objects · 16.1 MiB reachable · 64.0 KiB unreachable")
  expect screen_after([]).contains("""
    Retained Share Own Holds Type ID
    13,667,088 80% 512 14 ▸ EventBus events
    2,078,720 12% 4,096 2 ▸ Compositor gpu
    720,896 4% 720,896 Font font
    431,664 2% 2,048 6 ▸ Browser browser

    """)
}

test "a row's bar is as long as its share" {
  screen = frame_after([]).text()
  expect ["████▊   80%", "▋       12%", "▏        2%"].all(share => screen.contains(" {share} "))
}

test "descending by the largest leads to the closed tab's document" {
  keys = [right, right, right, right, right]
  expect frame_after(keys).text().contains("(roots) › EventBus › Vector<Listener> › Listener ›")
  expect screen_after(keys).contains("It retains 13,666,096 bytes in 10 objects")
  expect selected_row(frame_after(keys)) == "12,068,016 88% 320 6 ▸ Element news-body"
}

test "a trail that's too long keeps its end" {
  screen = frame_after([right, right, right, right, right], size: (40, 24)).text()
  expect screen.contains("│ … › Listener › Closure › Document")
}

test "a trail keeps its end when its characters are wide, and is whole when it fits" {
  text =
    "object a 1 文書要素の一覧の型\nobject b 1 文書要素の型\nobject c 1 C\nroot a\nref a b\nref b c"
  expect frame_after([right, right], text, (40, 24)).text().contains("│ … › 文書要素の型 ")
  expect frame_after([right, right, right], size: (54, 24)).text().contains("│ (roots) › EventBus")
}

test "a trail is as much of its end as fits" (seed: u64) {
  var rng = random.new(seed), names: List<Text> = ["(roots)"], text = "root 0\n"
  depth = 1 + rng.below(8)
  for at in 0..depth {
    name = ["T", "é", "型", "e\u{301}"][rng.below(4)].repeat(1 + rng.below(8))
    text.add("object {at} 1 {name}\nref {at} {at + 1}\n")
    names.push(name)
  }

  text.add("object {depth} 1 Leaf")
  room = 24 + rng.below(40)
  endings = List.filled_by(depth, at => "… › " + names[at + 1..].join(" › "))
  trails = [names.join(" › ")] + endings
  shown = frame_after([right.repeat(depth)], text, (room + 4, 24)).text().lines()[2]
  expect trails.first_where(trail => tui.display_width(trail) <= room)
    == shown.replace("│", "").trim()
}

test "going up selects the object that was left, and stops at the top" {
  expect selected_row(frame_after([down, right, down, left])).ends_with("Compositor gpu")
  expect selected_row(frame_after([down, left, left])).ends_with("Compositor gpu")
}

test "there's no descending into an object that holds nothing" {
  expect selected_row(frame_after([down, down, right])).ends_with("Font font")
}

test "objects that retain the same go by own size, and then by their order in the file" {
  text = """
    object a 1 A
    object b 2 A
    object c 2 A
    object d 1 A
    root c
    root a
    root b
    ref a d
    """
  expect screen_after([], text).contains("2 33% 2 A b\n2 33% 2 A c\n2 33% 1 1 ▸ A a")
}

test "a snapshot may have no roots, or no objects" {
  expect screen_after([right, left], each("", "object a 1 A")).contains("Nothing is reachable.")
}

test "a name can't send a control character to the terminal" {
  text = "object a\x1b[2J 1 A\x1b[2J\nobject b 1 B\nroot a\x1b[2J\nref a\x1b[2J b"
  expect not frame_after([each("", right)], text).text().contains("\x1b")
}

test "opening an object shows its chain from a root, and which objects on it hold it" {
  expect screen_after([to_document, enter]).contains("Its nearest holder is Closure relayout.")
  expect screen_after([to_document, enter]).contains("""
    ◆ root g_event_bus EventBus events 13,667,088
    ◆ → listeners Vector<Listener> listeners 13,666,576
    ◆ → [0] Listener on-resize 13,666,256
    ◆ → callback Closure relayout 13,666,192
    → captured document Document news-doc 13,666,096

    """)
}

test "the chain to a shared object marks nothing as its holder" {
  screen = screen_after([down, down, enter])
  expect screen.contains("Several roots keep it alive") and screen.count("◆") == 1
  expect screen.contains("\nroot g_browser Browser") and screen.contains("\n→ font Font font")
}

test "one side of a diamond isn't marked, however much it retains" {
  text = """
    object top 1 A
    object left 1000 A
    object right 100 A
    object bottom 10 A
    root top
    ref top left l
    ref top right r
    ref left bottom via-left
    ref right bottom via-right
    """
  expect screen_after(["gbottom", enter], text)
    .contains("\n◆ root A top 1,111\n→ l A left 1,000\n→ via-left A bottom 10\n")
  expect screen_after(["gbottom", enter, tab], text)
    .contains("\n→ via-left A left 1,000\n→ via-right A right 100\n")
}

test "the highlighted tab is the one whose rows are shown" {
  keys = ["gnews-doc", enter, tab, tab]
  expect highlighted_tabs(frame_after(keys[..2])) == ["Shortest chain"]
  expect highlighted_tabs(frame_after(keys[..3])) == ["Referenced by"]
  expect screen_after(keys[..3]).contains("""
    Retained
    → document Tab news-tab 640
    → owner Element news-body 12,068,016
    ◆ → captured document Closure relayout 13,666,192

    """)
  expect highlighted_tabs(frame_after(keys)) == ["Refers to"]
  expect screen_after(keys).contains("""
    Retained
    → tab Tab news-tab 640
    → body Element news-body 12,068,016
    → context ScriptContext scripts 1,572,864
    → font Font font 720,896

    """)
}

test "a root says so" { expect screen_after([enter]).contains("It's a root.") }

test "a weak reference isn't in the chain, and is marked among the referrers" {
  to_tab = "{to_document}{right}{down}{down}"
  expect selected_row(frame_after([to_tab])).ends_with("Tab news-tab")
  expect not screen_after([to_tab, enter]).contains("RecentlyClosed")
  expect screen_after([to_tab, enter, tab]).contains("""
    ◆ → tab Document news-doc 13,666,096
    weak [0] RecentlyClosed recent 96
    """)
}

test "an unreachable object has no chain, and its references are marked as dead" {
  text = "object a 1 A\nobject b 20 B\nroot a\nweak a b cached\nref b a owner"
  expect screen_after([enter, tab], text).contains("root (roots)\ndead owner B b 0")
  screen = screen_after([enter, tab, tab, enter], text)
  expect screen.contains("It retains 0 bytes in 0 objects, and its own size is 20.")
  expect screen.contains("It's unreachable") and screen.contains("No chain of strong references")
}

test "a referrer that keeps the object alive comes before a dead or a weak one" {
  text = """
    object garbage 1 A
    object cache 2 A
    object owner 4 A
    object it 8 A
    root cache
    root owner
    ref garbage it x
    weak cache it y
    ref owner it z
    """
  expect screen_after(["git", enter, tab], text)
    .contains("\n◆ → z A owner 12\ndead x A garbage 0\nweak y A cache 2\n")
}

test "an object that nothing refers to says so" {
  expect screen_after(["u", enter, tab], "object a 1 A").contains("Nothing refers to it.")
}

test "the row for the roots can't be opened" {
  expect screen_after([enter, tab, enter, right]) == screen_after([enter, tab])
}

test "going back undoes each step, and returns to the row that was selected" {
  start = [to_document, enter, home]
  expect screen_after(start + [enter]).contains("It's a root.")
  expect selected_row(frame_after(start + [enter, left])) == selected_row(frame_after(start))
  expect selected_row(frame_after(start + [right, right, left, left]))
    == selected_row(frame_after(start))
  expect selected_row(frame_after(start + [right, right, escape]))
    == selected_row(frame_after(start))
  expect screen_after([to_document, enter, enter, tab, left]) == screen_after([to_document])
}

test "Ctrl-H goes back or up a level, and in a search it deletes a letter" {
  keys = ["gnews-doc", enter, ctrl_h, right, ctrl_h, "/textq", ctrl_h]
  expect screen_after(keys[..3]) == screen_after([])
  expect screen_after(keys[..5]) == screen_after([])
  expect selected_row(frame_after(keys[..5])).ends_with("EventBus events")
  expect screen_after(keys).contains("\nSearch: text\n")
}

test "types are listed by their totals, which count nested objects once" {
  expect screen_after(["t"])
    .contains("14,094,848 83% 43,008 2 Document\n14,054,400 83% 14,054,400 3 Bitmap")
  expect screen_after(["t"]).contains("12,478,336 73% 1,536 5 Element")
  expect not screen_after(["t"]).contains("(roots)")
}

test "types with the same total are in the order that they first appear" {
  text = "object b 1 B\nobject c 1 C\nobject a 1 A\nobject d 2 D\nroot a\nroot b\nroot c\nroot d"
  expect screen_after(["t"], text).contains("1 D\n1 20% 1 1 B\n1 20% 1 1 C\n1 20% 1 1 A\n")
}

test "on a type's page, each share is of that type's total" {
  text = "object a 30 A\nobject b 10 A\nobject c 960 C\nroot a\nroot b\nroot c"
  expect screen_after(["/a", enter], text).contains("\n30 75% 30 A a\n10 25% 10 A b\n")
}

test "filtering by a type lists its objects, and marks those that are counted already" {
  expect screen_after(["/elem", enter])
    .contains("It has 5 objects, and a total of 12,478,336 bytes")
  rows = frame_after(["/elem", enter]).text().lines().filter(line => line.contains("% "))
  expect rows.map(row => row.contains("↳")) == [false, true, true, true, false]
}

test "from a type, the user descends into an object and comes back" {
  expect screen_after(["t", enter, right]).contains("Held by Document news-doc")
  expect screen_after(["t", right, right, right, left, left]) == screen_after(["t", enter])
  expect screen_after(["t", "t", enter, left, left]) == screen_after([])
}

test "a search ignores case, and takes the letters that are otherwise commands" {
  expect selected_row(frame_after(["/", "TEXT", down])).ends_with("Text")
  expect screen_after(["/", "TEXT", down, enter]).contains("Type Text\n")
  expect screen_after(["/qft", enter]).contains("There's no such type")
  expect screen_after(["/fonx{backspace}t", enter]).contains("Type Font")
  expect screen_after([each("", "t"), "/qft", escape]) == screen_after([])
}

test "a search is still there after a look at one of its types" {
  expect screen_after(["/TEXT", down, enter, left]) == screen_after(["/TEXT", down])
}

test "f filters by the selected object's type, and keeps it selected" {
  expect screen_after([down, right, "f"]).contains("It has 3 objects")
  expect selected_row(frame_after([down, right, "f"])).ends_with("Bitmap screen")
}

test "one Esc goes back, however often f or s was pressed" {
  expect screen_after(["f", "f", "f", escape]) == screen_after([])
  expect screen_after([enter, "s", "s", "s", escape]) == screen_after([enter])
}

test "u lists what's unreachable, which can be opened but isn't in the tree" {
  expect selected_row(frame_after(["u"])) == "65,536 100% Bitmap old-logo"
  expect screen_after(["u", enter, tab]).contains("weak [logo.png] TextureCache textures")
  expect screen_after(["u", "u", "s", "f", right]) == screen_after(["u"])
  expect screen_after(["u", "u", left]) == screen_after([])
}

test "g opens any object by its ID" {
  expect screen_after(["g", " news-doc", enter]) == screen_after([to_document, enter])
  expect screen_after(["g", "news", enter]).contains("No object has that ID.")
  expect not screen_after(["g", "news", enter, "-"]).contains("No object has that ID.")
  expect screen_after(["g", "news", enter, "-tab", enter]).contains("Tab news-tab")
  expect screen_after(["g", "quit", escape]) == screen_after([])
}

test "s shows an object in the tree, from where the way back is through its holders" {
  expect screen_after(["gnews-doc", enter, "s"]) == screen_after([to_document])
  expect screen_after(["gnews-doc", enter, "s", left.repeat(4)]) == screen_after([])
  expect screen_after(["gnews-doc", enter, "s", left.repeat(5)]).contains("Shortest chain")
}

test "? lists the keys, until it's closed" {
  expect screen_after(["?"]).contains("Go to an object by its ID")
  expect screen_after(["?"]).contains("i Show the selected row's names in full")
  expect screen_after(["?", each(escape, "?", "q")]) == screen_after([])
}

test "no keys or clicks move the selection off the list" (seed: u64, choices: List<u8>) {
  var explorer = Explorer.new(Model.random(seed).text(), (80, 16))
  _ = explorer.frame()
  for choice in choices {
    events = explorer.session.active_events()
    explorer.session.send_event(events[choice % events.size])
    _ = explorer.frame()
    expect explorer.state.page.selected < max(explorer.state.page.listing.row_count(), 1)
  }
}

test "each page can be drawn at any size" (columns: u8, rows: u8, page: u8) {
  keys = [
    "",
    right,
    enter,
    "{enter}{tab}",
    "t",
    "/e",
    "f",
    "u",
    "g",
    "?",
    "i",
    "c",
    "{enter}x",
    "{enter}xc",
    "{enter}xci",
  ]
  _ = frame_after([keys[page % keys.size]], size: (Int(columns), Int(rows)))
}

test "a narrow screen keeps the type, and cuts no size short" {
  frame = frame_after([right], size: (50, 24))
  expect page_lines(frame).has("13,666,576 13 ▸ Vector<Listener> listeners")
  expect frame.text().contains("its own size is 512.")
}

test "a gigabyte and a long ID leave room for the type, and aren't cut short" {
  text = """
    object 0x00007f3a5c001000 1200000000 blink::Document
    object 3f2504e0-4f89-11d3-9a0c-0305e82c3301 1 Blob
    root 0x00007f3a5c001000 g_frame
    """
  row = selected_row(frame_after([each("", "t", enter)], text, (each(80, 50, 40), 24)))
  expect row.contains("blink::Document") and not row.contains("…")
  expect frame_after(["u"], text, (160, 24)).text().contains("0305e82c3301")
}

test "a long type is shortened, and leaves the ID in a title and in the holder's line" {
  lines = frame_after(["g0x7f3a00003000", enter], long_names).text().lines()
  expect lines[1].starts_with("╭ blink::") and lines[1].ends_with("… 0x7f3a00003000 ╮")
  expect lines[3].contains("holder is blink::") and lines[3].ends_with("… 0x7f3a00002000. │")
  title = frame_after([right], long_names).text().lines()[1]
  expect title.starts_with("╭ Held by blink::") and title.ends_with("… 0x7f3a00001000 ╮")
}

test "wherever an object is named, it has its ID and as much of its type as fits" (seed: u64) {
  var rng = random.new(seed)
  type_name = random_name(edit rng, 60, has_spaces: true)
  id = tui.truncate(random_name(edit rng, 20), 18)
  text = "object {id} 1 {type_name}\nobject leaf 1 Leaf\nroot {id}\nref {id} leaf"
  size = (60 + rng.below(40), 10 + rng.below(15))
  for (keys, before, after) in [
    ("{enter}", "", " {id} "),
    ("{right}", "Held by ", " {id} "),
    ("{right}{enter}", "Its nearest holder is ", " {id}. "),
  ] {
    room = size.0 - tui.display_width("│ {before}{after}│")
    expected = before + tui.truncate(type_name.replace("\t", " "), room) + after
    expect frame_after([keys], text, size).text().contains(expected)
  }
}

test "a tab in a type doesn't push the ID out of a title" {
  text = "object last 1 Pointer\t{"T".repeat(100)}\nroot last"
  expect frame_after([enter], text).text().contains("T… last ╮")
}

test "an ID that can't be whole shares the room with the type" {
  id = "7".repeat(100)
  (type_name, shown) = each(("Node", "Node"), ("T".repeat(100), "T".repeat(37) + "…"))
  screen = frame_after([enter], "object {id} 1 {type_name}\nroot {id}").text()
  expect screen.contains("╭ {shown} {id[..36]}")
}

// Returns the selected row after the keys, and then a change in the screen's width.
fn row_after_resize(keys: Str, text: Str, from: Int, to: Int) -> Text {
  var explorer = Explorer.new(text, (from, 24))
  _ = explorer.press(keys)
  selected_row(explorer.resize((to, 24)))
}

test "every table shows whole sizes and names, or leaves a column out" (seed: u64) {
  var rng = random.new(seed)
  size = Int(10).pow(rng.below(19))
  id = "x".repeat(1 + rng.below(40))
  type_name = "T".repeat(1 + rng.below(16))
  keys = ["", "f", "t", "/", "u", enter][rng.below(6)]
  var text = "object {id} {size} {type_name}\n"
  if keys != "u" { text.add("root {id} g_the_frame\n") }
  for at in 0..[0, 10, 1000][rng.below(3)] { text.add("object {at} 0 Part\nref {id} {at}\n") }

  // The narrowest has just the room for the border, a size and a type.
  narrowest = max(40, size.with_commas().size + 22)
  row = row_after_resize(keys, text, 40 + rng.below(80), narrowest + rng.below(60))
  expect row.contains(type_name)
  expect row.contains(if keys == enter { "root g_the_frame" } else { size.with_commas() })
  for word in row.words().filter(word => word.contains("…")) {
    expect id.size > 18 and word.starts_with(id[..17])
  }

  wide = row_after_resize(keys, text, narrowest, 200)
  expect not wide.contains("…") and wide.contains(size.with_commas())
  expect wide.contains(id) == (keys is not "t" | "/")
}

test "no column is added before there's room for it, at any width" {
  var text = "object listeners 1000000 Vector<Listener>\nroot listeners g_the_frame\n"
  for at in 0..1000 { text.add("object {at} 0 Part\nref listeners {at}\n") }
  row = selected_row(frame_after([each("", "t", enter)], text, (each(40..=80), 24)))
  expect row.contains("Vector<Listener>") and not row.contains("…")
}

test "the keys still move the selection after a resize changes the columns" {
  keys = each("", "t", "/", "{to_document}{enter}{home}")
  var explorer = Explorer.new(closed_tab)
  _ = explorer.press(keys + down)
  explorer.session.resize((40, 24))
  _ = explorer.press(down)
  expect explorer.state.page.selected == 2
}

test "the largest sizes are shown exactly" {
  text = "object a 9223372036854775806 A\nobject b 1 B\nroot a\nref a b"
  expect screen_after([each("", right, enter, "t", "f")], text)
    .contains("9,223,372,036,854,775,807")
}
