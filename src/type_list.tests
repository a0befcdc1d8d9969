// The list of types, its search and the search's total, from the keys to the screen.
import extra/tui { Frame }
import /test/keys { backspace, down, enter, escape, left, page_down }
import ./explorer { Explorer, frame_after, screen_after }
import ./frames { page_lines, screen_lines, selected_row, table_rows }
import ./samples { closed_tab, cut_the_leak }

const text_total = "Total: 2,069,888 bytes retained by 4 objects of 3 types"
const text_total_after_cut = "Total: 411,024 bytes retained by 2 objects of 2 types"

fn line_under_search(frame: Frame) -> Text? {
  lines = screen_lines(frame)
  lines[(try lines.find_where(line => line.contains("Search:"))) + 1]
}

fn has_total(frame: Frame) -> Bool { frame.text().contains("Total:") }

fn total_for(search: Str, text: [u8] = closed_tab) -> Text? {
  var explorer = Explorer.new(text)
  line_under_search(explorer.press("/{search}"))
}

test "types are listed by their totals, which count nested objects once" {
  expect screen_after(["t"])
    .contains("14,094,848 83% 43,008 2 Document\n14,054,400 83% 14,054,400 3 Bitmap")
  expect screen_after(["t"]).contains("12,478,336 73% 1,536 5 Element")
  expect not screen_after(["t"]).contains("(roots)")
}

test "types with the same total are in the order that they first appear" {
  text = "object b 1 B\nobject c 1 C\nobject a 1 A\nobject d 2 D\nroot a\nroot b\nroot c\nroot d"
  expect screen_after(["t"], text).contains("1 D\n1 20% 1 1 B\n1 20% 1 1 C\n1 20% 1 1 A\n")
}

test "a search ignores case, and takes the letters that are otherwise commands" {
  expect selected_row(frame_after(["/", "TEXT", down])).ends_with("Text")
  expect screen_after(["/", "TEXT", down, enter]).contains("Type Text\n")
  expect screen_after(["/qft", enter]).contains("There's no such type")
  expect screen_after(["/fonx{backspace}t", enter]).contains("Type Font")
  expect screen_after([each("", "t"), "/qft", escape]) == screen_after([])
}

test "a search ignores case in any alphabet, but not accents" {
  text = "object a 10 Документ\nobject b 200 Élément\nobject c 3000 Element\nroot a\nroot b\nroot c"
  (search, found, bytes) =
    each(("ДОК", "Документ", "10"), ("ÉLÉ", "Élément", "200"), ("ele", "Element", "3,000"))
  frame = frame_after(["/{search}"], text)
  expect table_rows(frame).size == 1 and selected_row(frame).ends_with(" {found}")
  expect line_under_search(frame) == "Total: {bytes} bytes retained by 1 object of 1 type"
}

test "in a search, ← moves through the text" {
  frame = frame_after(["/tet", left, "x"])
  expect page_lines(frame).has("Search: text") and line_under_search(frame) == text_total
}

test "a search is still there after a look at one of its types" {
  expect screen_after(["/TEXT", down, enter, left]) == screen_after(["/TEXT", down])
}

test "a search has a total once it has some text" {
  var explorer = Explorer.new(closed_tab)
  expect not has_total(explorer.press("t"))
  expect not has_total(explorer.press("/"))
  frame = explorer.press("text")
  expect line_under_search(frame) == text_total and selected_row(frame) == table_rows(frame)[0]
  expect page_lines(frame).last_items(4) == [
    "Retained Share Own Objects Type",
    "1,572,864 9% 1,572,864 1 ScriptContext",
    "496,000 2% 496,000 2 Text",
    "1,024 <1% 1,024 1 TextureCache",
  ]
}

test "the total follows each letter that's typed or deleted" {
  var explorer = Explorer.new(closed_tab)
  _ = explorer.press("t/text")
  expect line_under_search(explorer.press("u"))
    == "Total: 1,024 bytes retained by 1 object of 1 type"
  nothing = explorer.press("q")
  expect not has_total(nothing) and nothing.text().contains("There's no such type")
  expect line_under_search(explorer.press(backspace.repeat(2))) == text_total
  expect not has_total(explorer.press(backspace.repeat(4)))
}

test "the total leaves out what's unreachable, and what the types only share" {
  expect total_for("BITMAP") == "Total: 14,054,400 bytes retained by 3 objects of 1 type"
  expect total_for("vector") == "Total: 14,096,096 bytes retained by 2 objects of 2 types"
}

test "the note says what a total leaves out, with a search or without" {
  note = "A total leaves out what its objects only share. Two totals may overlap."
  var explorer = Explorer.new("""
    object a 8 DivElement
    object b 8 SpanElement
    object s 1000000 Style
    root a
    root b
    ref a s
    ref b s
    """)
  expect page_lines(explorer.press("t"))[2] == note
  frame = explorer.press("/element")
  expect page_lines(frame)[2] == note
  expect line_under_search(frame) == "Total: 16 bytes retained by 2 objects of 2 types"
}

test "the total counts once what one listed type holds of another" {
  expect total_for("listener") == "Total: 13,666,576 bytes retained by 3 objects of 2 types"
  largest = "object a 1 Ta\nobject b 9223372036854775806 Tb\nroot a\nref a b"
  expect total_for("t", largest)
    == "Total: 9,223,372,036,854,775,807 bytes retained by 2 objects of 2 types"
}

test "a total may be of one byte, or none" {
  text = "object a 1 Atom\nobject b 0 Blank\nroot a\nroot b"
  expect total_for("a", text) == "Total: 1 byte retained by 2 objects of 2 types"
  expect total_for("b", text) == "Total: 0 bytes retained by 1 object of 1 type"
}

test "a space is text, and the roots aren't a type that a search finds" {
  text = "object a 1 GC root\nobject b 10 Other\nroot a\nroot b"
  expect total_for(each(" ", "root"), text) == "Total: 1 byte retained by 1 object of 1 type"
}

test "the total covers the rows that are out of sight" {
  var text = ""
  for at in 0..1000 { text.add("object {at} 8 Node{at}\nroot {at}\n") }
  var explorer = Explorer.new(text)
  for keys in ["/node", page_down, page_down] {
    expect line_under_search(explorer.press(keys))
      == "Total: 8,000 bytes retained by 1,000 objects of 1,000 types"
  }
}

test "the total is under the present cuts when the user comes back to the search" {
  var explorer = Explorer.new(closed_tab)
  expect line_under_search(explorer.press("{cut_the_leak}/text")) == text_total_after_cut
  expect page_lines(explorer.press(enter)).has("Type Text")
  frame = explorer.press("z{each(escape, left)}")
  expect line_under_search(frame) == text_total and selected_row(frame).ends_with(" Text")
}

test "the smallest screen has the line of cuts, the search, its total and the selected row" {
  var explorer = Explorer.new(closed_tab, (40, 10))
  frame = explorer.press("{cut_the_leak}/text{down}")
  expect selected_row(frame) == "1,024 1 TextureCache"
  expect page_lines(frame)[1..] == [
    "1 cut frees 13,666,096 bytes in 10 obj…",
    "Types",
    "A total leaves out what its objects…",
    "Search: text",
    "Total: 411,024 bytes retained by 2 …",
    "Retained Objects Type",
    "1,024 1 TextureCache",
  ]
}

test "from 40 by 10 up, the total and the selected row are both shown" {
  (keys, total, second_type) =
    each(("", text_total, "Text"), (cut_the_leak, text_total_after_cut, "TextureCache"))
  var explorer = Explorer.new(closed_tab)
  expect selected_row(explorer.press("{keys}/text{down}")).ends_with(" {second_type}")
  for width in 40..=60 {
    for height in 10..=13 {
      frame = explorer.resize((width, height))
      expect line_under_search(frame) == tui.truncate(total, width - 4)
      expect selected_row(frame).ends_with(" {second_type}")
    }
  }
}

test "a search that's wider than the screen leaves room for the total and the row" {
  name = "T".repeat(100)
  var explorer = Explorer.new("object a 1 {name}\nroot a\nroot a", (40, 10))
  frame = explorer.press("{enter}x/{name}")
  expect line_under_search(frame) == "Total: 1 byte retained by 1 object …"
  expect selected_row(frame).contains("TTT")
}
