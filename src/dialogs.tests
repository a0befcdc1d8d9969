// The box of full names, and the list of keys.
import random
import extra/tui { Frame }
import /test/keys { down, end, enter, escape, page_down, page_up, tab, up }
import ./explorer { Explorer, frame_after }
import ./frames { box_lines, tidy }
import ./samples { closed_tab, long_names, random_name }

const backing = "blink::HeapHashTableBacking<WTF::HashTable<blink::"

fn name_lines(frame: Frame) -> List<Text>? { box_lines(frame, "Full names") }

fn name_text(frame: Frame) -> Text? { name_lines(frame)?.join("") }

// Opens the box, and reads it by pressing ↓ until its last line has this ending.
fn Explorer.read_box(edit self, ending: Str) -> Text {
  var text = name_text(@press("i")) else panic("no box is open")
  for _ in 0..200 {
    if text.ends_with(ending) { break }
    text.add(name_lines(@press(down))?.last() else panic("the box has closed"))
  }

  text
}

test "i shows a row of a chain whole, and Esc leaves everything as it was" {
  var explorer = Explorer.new(long_names)
  top = explorer.frame().runs()
  chain = explorer.press("g0x7f3a00003000{enter}{up}").runs()
  expect name_lines(explorer.press("i")) == [
    "Type",
    "{backing}Member<blink::Element>>>",
    "ID",
    "0x7f3a00002000",
    "Reference",
    "backing_store_for_event_listeners",
  ]
  expect explorer.frame().text().contains("\n╭ Full names ")
  expect explorer.press(escape).runs() == chain and explorer.state.page.selected == 1
  expect explorer.press(escape).runs() == top
}

test "i shows a type whole and closes again, but is a letter in a search or an ID" {
  var explorer = Explorer.new(long_names)
  expect name_text(explorer.press("t{end}i")) == "Type{backing}WeakMember<blink::Document>>>"
  expect name_text(explorer.press("i/i")) is none and explorer.state.page.search() == "i"
  _ = explorer.press(escape)
  expect name_text(explorer.press("gi")) is none and explorer.state.dialog == :go_to("i", false)
}

test "a name that's taller than the screen scrolls, down to its last character" {
  name = "A".repeat(3000) + "漢".repeat(100) + "Z"
  var explorer = Explorer.new("object only 1 {name}\nroot only")
  first = name_lines(explorer.press("i"))
  expect name_text(explorer.press(page_down.repeat(2)))?.ends_with("漢ZIDonly") == true
  expect name_text(explorer.press(up))?.ends_with("漢ZID") == true
  expect name_lines(explorer.press(page_up.repeat(2))) == first

  // It opens at its top again, wherever it was closed.
  _ = explorer.press("{page_down}i")
  expect explorer.read_box("only") == "Type{name}IDonly"
}

test "on an empty tab i shows the open object, and on another empty list nothing" {
  var explorer = Explorer.new(closed_tab)
  expect name_lines(explorer.press("u{enter}i")) == ["Type", "Bitmap", "ID", "old-logo"]
  explorer = Explorer.new(long_names)
  expect explorer.press("u").runs() == explorer.press("i").runs()
  explorer = Explorer.new("object a 1 A")
  expect explorer.press(each("", "t")).runs() == explorer.press("i").runs()
}

test "the row for the roots has only its reference's name, if it has one" {
  var explorer = Explorer.new("object a 1 A\nroot a g_first\nroot a")
  expect name_lines(explorer.press("{enter}{tab}i")) == ["Reference", "g_first"]
  expect explorer.press("i{down}").runs() == explorer.press("i").runs()
}

test "any name in any list can be read whole, at any size" (seed: u64) {
  var rng = random.new(seed)
  type_name = random_name(edit rng, 200, has_spaces: true) + "1"
  id = random_name(edit rng, 200) + "2"
  reference = random_name(edit rng, 200, has_spaces: true) + "3"
  keys = ["", "f", "u", "t", enter, "{enter}{tab}{down}", "{enter}{tab}{tab}"][rng.below(7)]
  var text = "object {id} 1 {type_name}\nref {id} {id} {reference}\n"
  if keys != "u" { text.add("root {id} {reference}") }

  var expected = "Type{type_name}"
  if keys != "t" { expected.add("ID{id}") }
  if keys.starts_with(enter) { expected.add("Reference{reference}") }

  var explorer = Explorer.new(text, (40 + rng.below(60), 10 + rng.below(15)))
  page = explorer.press(keys).runs()

  // A space at the end of a line can't be told from the padding.
  shown = explorer.read_box(expected.last_bytes(1))
  expect shown.words().list().join("") == expected.words().list().join("")
  expect explorer.press(["i", escape][rng.below(2)]).runs() == page
}

test "a list that was scrolled is as it was after the box, whatever was pressed in it" {
  var explorer = Explorer.new(closed_tab, (each(40, 80), 14))
  page = explorer.press("t{end}" + up.repeat(each(0, 2, 8))).runs()
  _ = explorer.press("i{up}{page_up}{tab}{enter}{up}u/g?q")
  expect explorer.press(escape).runs() == page and not explorer.session.has_quit()
}

test "an open box wraps again when the screen is resized" {
  (from, to) = each(((80, 24), (40, 10)), ((40, 10), (80, 24)))
  var resized = Explorer.new(long_names, from), fresh = Explorer.new(long_names, to)
  _ = resized.press("{enter}i")
  expect name_lines(resized.resize(to)) == name_lines(fresh.press("{enter}i"))
  expect resized.press(escape).runs() == fresh.press(escape).runs()
}

const every_key = """
  ↑ ↓    Select a row (also PgUp, PgDn, Home and End)
  →      Descend into what the selected object holds
  ←      Go up a level, or back
  Esc    Go back to the page before
  Enter  Open the selected object, and see its chain
  Tab    On an open object, see its other references
  i      Show the selected row's names in full
  t      List the types
  /      Search the types
  f      Filter by the selected object's type
  s      Show the selected object in the tree
  g      Go to an object by its ID
  u      List the unreachable objects
  x      Cut the selected reference, or restore it
  z      Restore the latest cut
  c      List the cuts, and what each one saves
  q      Quit
  """

fn key_lines(frame: Frame) -> List<Text> {
  box_lines(frame, "Keys") else panic("no list of keys is open")
}

// Opens the list of keys, and reads it by pressing ↓ until it stops moving.
fn Explorer.read_keys(edit self) -> Text {
  var shown = key_lines(@press("?")), lines = copy shown
  loop {
    next = key_lines(@press(down))
    if next == shown { return lines.join("\n") }
    lines.extend(next.last_items(1))
    shown = next
  }
}

test "at 80 by 24, the list of keys has a line for each and nothing to scroll" {
  var explorer = Explorer.new(closed_tab)
  frame = explorer.press("?")
  expect key_lines(frame).join("\n") == every_key and not frame.text().contains("┃")
  expect frame.text().lines()[2].starts_with("│ The roots╭ Keys {"─".repeat(50)}╮")
  expect explorer.press("{down}{page_down}").runs() == frame.runs()
}

test "closing the list of keys leaves the screen as it was" {
  expect frame_after(["?", each(escape, enter, "?", "q")]).runs() == frame_after([]).runs()
}

test "on a small screen, ↓ shows every word of the list of keys, and ↑ leads back" {
  var explorer = Explorer.new(closed_tab, each((40, 10), (50, 24), (80, 12)))
  top = explorer.frame().runs()
  expect tidy(explorer.read_keys()) == tidy(every_key)
  expect key_lines(explorer.press(up.repeat(30)))[0].starts_with("↑ ↓    Select a row")
  expect explorer.press(escape).runs() == top and explorer.state.page.selected == 0
}

test "from 40 by 10 up, the list of keys can be read whole over any page" (seed: u64) {
  var rng = random.new(seed)
  var explorer = Explorer.new(closed_tab, (40 + rng.below(25), 10 + rng.below(25)))
  keys = ["", "t", "f", "u", "gnews-doc{enter}{up}{up}", "{enter}xc"][rng.below(6)]
  selected = ui.highlighted_text(explorer.press(keys + down))
  text = explorer.read_keys()
  expect tidy(text) == tidy(every_key)

  lines = text.lines().map(line => Text(line))
  top = key_lines(explorer.press([up, page_up][rng.below(2)].repeat(lines.size)))
  expect top == lines.first_items(explorer.frame().rows - 2)
  expect key_lines(explorer.press(page_down.repeat(5))) == lines.last_items(top.size)

  closed = explorer.press([escape, enter, "?", "q"][rng.below(4)])
  expect explorer.state.dialog is none and not explorer.session.has_quit()
  expect ui.highlighted_text(closed) == selected
  expect key_lines(explorer.press("?")) == top
}

test "an open list of keys wraps again at each width" {
  var explorer = Explorer.new(closed_tab)
  _ = explorer.press("?")
  for width in 40..=60 {
    expect tidy(key_lines(explorer.resize((width, 40))).join("\n")) == tidy(every_key)
  }
}
