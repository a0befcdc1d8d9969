// Which columns a table has room for, and that what they show is whole.
import random
import /test/keys { down, enter, home, right }
import ./explorer { Explorer, frame_after, screen_after }
import ./frames { page_lines, selected_row }
import ./samples { closed_tab, to_document }

test "a narrow screen keeps the type, and cuts no size short" {
  frame = frame_after([right], size: (50, 24))
  expect page_lines(frame).has("13,666,576 13 ▸ Vector<Listener> listeners")
  expect frame.text().contains("its own size is 512.")
}

test "a gigabyte and a long ID leave room for the type, and aren't cut short" {
  text = """
    object 0x00007f3a5c001000 1200000000 blink::Document
    object 3f2504e0-4f89-11d3-9a0c-0305e82c3301 1 Blob
    root 0x00007f3a5c001000 g_frame
    """
  row = selected_row(frame_after([each("", "t", enter)], text, (each(80, 50, 40), 24)))
  expect row.contains("blink::Document") and not row.contains("…")
  expect frame_after(["u"], text, (160, 24)).text().contains("0305e82c3301")
}

// Returns the selected row after the keys, and then a change in the screen's width.
fn row_after_resize(keys: Str, text: Str, from: Int, to: Int) -> Text {
  var explorer = Explorer.new(text, (from, 24))
  _ = explorer.press(keys)
  selected_row(explorer.resize((to, 24)))
}

test "every table shows whole sizes and names, or leaves a column out" (seed: u64) {
  var rng = random.new(seed)
  size = Int(10).pow(rng.below(19))
  id = "x".repeat(1 + rng.below(40))
  type_name = "T".repeat(1 + rng.below(16))
  keys = ["", "f", "t", "/", "u", enter][rng.below(6)]
  var text = "object {id} {size} {type_name}\n"
  if keys != "u" { text.add("root {id} g_the_frame\n") }
  for at in 0..[0, 10, 1000][rng.below(3)] { text.add("object {at} 0 Part\nref {id} {at}\n") }

  // The narrowest has just the room for the border, a size and a type.
  narrowest = max(40, size.with_commas().size + 22)
  row = row_after_resize(keys, text, 40 + rng.below(80), narrowest + rng.below(60))
  expect row.contains(type_name)
  expect row.contains(if keys == enter { "root g_the_frame" } else { size.with_commas() })
  for word in row.words().filter(word => word.contains("…")) {
    expect id.size > 18 and word.starts_with(id[..17])
  }

  wide = row_after_resize(keys, text, narrowest, 200)
  expect not wide.contains("…") and wide.contains(size.with_commas())
  expect wide.contains(id) == (keys is not "t" | "/")
}

test "no column is added before there's room for it, at any width" {
  var text = "object listeners 1000000 Vector<Listener>\nroot listeners g_the_frame\n"
  for at in 0..1000 { text.add("object {at} 0 Part\nref listeners {at}\n") }
  row = selected_row(frame_after([each("", "t", enter)], text, (each(40..=80), 24)))
  expect row.contains("Vector<Listener>") and not row.contains("…")
}

test "the keys still move the selection after a resize changes the columns" {
  keys = each("", "t", "/", "{to_document}{enter}{home}")
  var explorer = Explorer.new(closed_tab)
  _ = explorer.press(keys + down)
  explorer.session.resize((40, 24))
  _ = explorer.press(down)
  expect explorer.state.page.selected == 2
}

test "the largest sizes are shown exactly" {
  text = "object a 9223372036854775806 A\nobject b 1 B\nroot a\nref a b"
  expect screen_after([each("", right, enter, "t", "f")], text)
    .contains("9,223,372,036,854,775,807")
}

test "a narrow list of cuts loses the first ID, and then the second" {
  (from, to) = ("0x00007f3a5c001000", "0x00007f3a5c002000")
  text = "object {from} 1 A\nobject {to} 1000000 B\nroot {from}\nref {from} {to} sixteen_letters_"
  width = each(40..=80)
  var explorer = Explorer.new(text, (width, 10))
  ids = if width >= 69 { "{from} {to} " } else if width >= 50 { "{to} " } else { "" }
  expect selected_row(explorer.press("g{to}{enter}xc")) == "sixteen_letters_ {ids}1,000,000"
}
