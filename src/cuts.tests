// Cutting and restoring, from the keys to the screen.
import extra/tui { Frame }
import /test/keys { down, enter, escape, home, left, right, tab }
import ./explorer { Explorer }
import ./frames { box_lines, page_lines, selected_row, table_rows }
import ./samples { closed_tab, cut_both_leaks, cut_the_leak, two_leaks }

fn second_line(frame: Frame) -> Text { page_lines(frame)[1] }

test "cutting one leak shows the other, and cutting both frees the document" {
  var explorer = Explorer.new(two_leaks)
  expect table_rows(explorer.press("gdoc{enter}")) == [
    "root g_bus EventBus bus 110",
    "→ resize Closure listener 10",
    "→ captured Document doc 1,000",
  ]

  var frame = explorer.press("x")
  expect second_line(frame) == "1 cut frees 0 bytes in 0 objects"
  expect table_rows(frame) == [
    "◆ root g_timers TimerHeap timers 51,520",
    "◆ → [0] Closure timer 51,320",
    "◆ → target Element body 51,300",
    "→ owner Document doc 1,000",
  ]
  expect page_lines(frame).has("Its nearest holder is Element body.")
  expect selected_row(frame) == table_rows(frame)[2]

  frame = explorer.press("x")
  expect second_line(frame) == "2 cuts free 51,300 bytes in 3 objects"
  expect table_rows(frame).is_empty() and page_lines(frame).has("The cuts free it.")
}

test "a cut stays among the referrers, where x restores it and does nothing to a weak one" {
  var explorer = Explorer.new(two_leaks)
  var frame = explorer.press(cut_both_leaks + tab)
  expect table_rows(frame) == [
    "weak last TimerHeap timers 220",
    "cut captured Closure listener 10",
    "dead owner Element body 0",
    "dead stale Text junk 0",
  ]
  expect explorer.press("x").runs() == frame.runs()

  frame = explorer.press("{down}x")
  expect second_line(frame) == "1 cut frees 0 bytes in 0 objects"
  expect table_rows(frame) == [
    "◆ → captured Closure listener 51,310",
    "→ owner Element body 50,300",
    "weak last TimerHeap timers 220",
    "dead stale Text junk 0",
  ]
  expect selected_row(frame) == table_rows(frame)[0]
  expect frame.text().contains("It retains 51,300 bytes in 3 objects")
}

test "a dead reference can be cut, and keeps its place among its object's references" {
  var explorer = Explorer.new(two_leaks)
  frame = explorer.press("{cut_both_leaks}gbody{enter}{tab}{tab}x")
  expect second_line(frame) == "3 cuts free 51,300 bytes in 3 objects"
  expect table_rows(frame) == ["cut owner Document doc 0", "dead image Bitmap image 0"]
}

test "every list follows a cut, until z restores it" {
  var explorer = Explorer.new(closed_tab)
  top = explorer.frame().runs()
  expect second_line(explorer.press(cut_the_leak)) == "1 cut frees 13,666,096 bytes in 10 objects"

  frame = explorer.press(escape)
  expect table_rows(frame) == [
    "2,078,720 64% 4,096 2 ▸ Compositor gpu",
    "1,152,560 35% 2,048 7 ▸ Browser browser",
    "992 <1% 512 4 ▸ EventBus events",
  ]
  expect selected_row(frame) == table_rows(frame)[2]
  expect page_lines(explorer.press("gfont{enter}")).has("Its nearest holder is Document mail-doc.")
  expect table_rows(explorer.press("t")).has("2,073,600 64% 2,073,600 1 Bitmap")
  expect table_rows(explorer.press("u")).size == 11
  expect page_lines(explorer.press("gold-logo{enter}")).has("It's unreachable, so it can be freed.")

  for _ in 0..4 { _ = explorer.press(escape) }
  expect explorer.press("z").runs() == top
}

test "x does nothing in a list of objects or types, or on an empty tab" {
  var explorer = Explorer.new(two_leaks)
  expect explorer.press(each("", "f", "t", "u", "u{enter}")).runs() == explorer.press("x").runs()
}

test "a level whose object is freed says that it's empty, and ← leads to the top" {
  var explorer = Explorer.new(closed_tab)
  var frame = explorer.press("{right.repeat(5)}{enter}{home}x")
  expect second_line(frame) == "1 cut frees 13,667,088 bytes in 15 objects"
  frame = explorer.press(escape)
  expect page_lines(frame)[2] == "Held by Document news-doc"
  expect table_rows(frame).is_empty() and page_lines(frame).has("It holds nothing.")
  expect table_rows(explorer.press(left))
    == ["2,078,720 64% 4,096 2 ▸ Compositor gpu", "1,152,560 35% 2,048 7 ▸ Browser browser"]
}

test "a type's list that has lost its rows says so" {
  var explorer = Explorer.new(two_leaks)
  before = explorer.press("/bitmap{enter}").runs()
  frame = explorer.press(cut_both_leaks + escape)
  expect table_rows(frame).is_empty()
    and page_lines(frame).has("No object of this type is reachable.")
  expect explorer.press("zz").runs() == before
}

test "← follows the new holders, when they pass by the object that led into the tree" {
  var explorer = Explorer.new(two_leaks)
  frame = explorer.press("gdoc{enter}x{home}{right.repeat(3)}z")
  expect second_line(frame) == "Held by Element body"
  expect selected_row(explorer.press(left)).ends_with("Element body")
  expect second_line(explorer.press("{down}{down}{right}")) == "Held by TimerHeap timers"
  expect second_line(explorer.press(left)) == "Held by the roots"
  expect second_line(explorer.press(left)) == "Document doc"
}

test "the list of cuts says what each saves, and x and z restore them there" {
  var explorer = Explorer.new(two_leaks)
  expect table_rows(explorer.press("{cut_both_leaks}c"))
    == ["captured listener doc 51,300", "target timer body 51,300"]
  expect second_line(explorer.press("glistener{enter}x")) == "3 cuts free 51,310 bytes in 4 objects"
  expect table_rows(explorer.press(escape))
    == ["captured listener doc 0", "target timer body 51,300", "resize bus listener 10"]

  var frame = explorer.press("{down}x")
  expect second_line(frame) == "2 cuts free 10 bytes in 1 object"
  expect selected_row(frame) == "resize bus listener 10"
  expect table_rows(explorer.press("z")) == ["captured listener doc 0"]
  frame = explorer.press("z")
  expect page_lines(frame)[1..] == ["Cuts", "There are no cuts."]
  expect explorer.press(each("z", "x", "i", "c")).runs() == frame.runs()
  expect second_line(explorer.press(escape)) == "Document doc"
}

test "in the list of cuts, the other keys act on the object that a cut leads to" {
  var explorer = Explorer.new(two_leaks)
  cuts = explorer.press("gdoc{enter}xc").runs()
  var frame = explorer.press(enter)
  expect page_lines(frame)[2] == "Document doc"
  expect page_lines(frame).has("Its nearest holder is Element body.")

  frame = explorer.press("{escape}s")
  expect page_lines(frame)[2] == "Held by Element body"
  expect table_rows(frame) == ["50,000 97% 50,000 Bitmap image", "1,000 1% 1,000 Document doc"]
  expect selected_row(frame) == table_rows(frame)[1]
  expect page_lines(explorer.press("{escape}f"))[2] == "Type Document"

  // The document holds nothing.
  expect explorer.press(escape + right).runs() == cuts
}

test "a cut that's restored and made again is the latest" {
  var explorer = Explorer.new(two_leaks)
  expect table_rows(explorer.press("{cut_both_leaks}{tab}{down}xxc"))
    == ["target timer body 51,300", "captured listener doc 51,300"]
  frame = explorer.press("z")
  expect table_rows(frame) == ["target timer body 0"]
  expect second_line(frame) == "1 cut frees 0 bytes in 0 objects"
}

test "a cut is of one line, so a repeat of it still holds" {
  var explorer = Explorer.new("object a 1 A\nobject b 2 B\nroot a\nroot a\nref a b f\nref a b f")
  expect second_line(explorer.press("gb{enter}x")) == "1 cut frees 0 bytes in 0 objects"
  expect second_line(explorer.press("x")) == "2 cuts free 2 bytes in 1 object"
  expect second_line(explorer.press("ga{enter}xx")) == "4 cuts free 3 bytes in 2 objects"
  expect table_rows(explorer.press(tab)) == ["cut (roots)", "cut (roots)"]
  top = explorer.press(left + left)
  expect table_rows(top).is_empty() and page_lines(top).has("Nothing is reachable.")
  expect table_rows(explorer.press("t")).is_empty()
  expect table_rows(explorer.press("c")) == ["f a b 0", "f a b 0", "root a 1", "root a 1"]
}

test "i shows a cut's name and both of its ends" {
  var explorer = Explorer.new(two_leaks)
  expect box_lines(explorer.press("gdoc{enter}x{home}xci"), "Full names")?.join("|")
    == "Reference|captured|From: Type|Closure|From: ID|listener|To: Type|Document|To: ID|doc"
  expect box_lines(explorer.press("i{down}i"), "Full names")?.join("|")
    == "Reference|g_timers|From|root|To: Type|TimerHeap|To: ID|timers"
}

test "x, z and c are letters in a search or an ID" {
  var explorer = Explorer.new(two_leaks, (40, 10))
  frame = explorer.press("gdoc{enter}x/xzc")
  expect page_lines(frame).has("Search: xzc")
  expect second_line(frame) == "1 cut frees 0 bytes in 0 objects"
  page = explorer.press(escape).runs()
  _ = explorer.press("gxxzc")
  expect explorer.state.dialog == :go_to("xxzc", false) and explorer.press(escape).runs() == page
}
