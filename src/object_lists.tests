// The levels of the tree and their trails, the objects of a type, and the unreachable ones.
import random
import extra/tui
import /test/keys { enter, left, right, tab }
import ./explorer { frame_after, screen_after }
import ./frames { selected_row }

test "it starts at the top of the tree, with the largest first" {
  expect screen_after([]).contains("27 objects · 16.1 MiB reachable · 64.0 KiB unreachable")
  expect screen_after([]).contains("""
    Retained Share Own Holds Type ID
    13,667,088 80% 512 14 ▸ EventBus events
    2,078,720 12% 4,096 2 ▸ Compositor gpu
    720,896 4% 720,896 Font font
    431,664 2% 2,048 6 ▸ Browser browser

    """)
}

test "descending by the largest leads to the closed tab's document" {
  keys = [right, right, right, right, right]
  expect frame_after(keys).text().contains("(roots) › EventBus › Vector<Listener> › Listener ›")
  expect screen_after(keys).contains("It retains 13,666,096 bytes in 10 objects")
  expect selected_row(frame_after(keys)) == "12,068,016 88% 320 6 ▸ Element news-body"
}

test "objects that retain the same go by own size, and then by their order in the file" {
  text = """
    object a 1 A
    object b 2 A
    object c 2 A
    object d 1 A
    root c
    root a
    root b
    ref a d
    """
  expect screen_after([], text).contains("2 33% 2 A b\n2 33% 2 A c\n2 33% 1 1 ▸ A a")
}

test "a snapshot may have no roots, or no objects" {
  expect screen_after([right, left], each("", "object a 1 A")).contains("Nothing is reachable.")
}

test "a trail that's too long keeps its end" {
  screen = frame_after([right, right, right, right, right], size: (40, 24)).text()
  expect screen.contains("│ … › Listener › Closure › Document")
}

test "a trail keeps its end when its characters are wide, and is whole when it fits" {
  text =
    "object a 1 文書要素の一覧の型\nobject b 1 文書要素の型\nobject c 1 C\nroot a\nref a b\nref b c"
  expect frame_after([right, right], text, (40, 24)).text().contains("│ … › 文書要素の型 ")
  expect frame_after([right, right, right], size: (54, 24)).text().contains("│ (roots) › EventBus")
}

test "a trail is as much of its end as fits" (seed: u64) {
  var rng = random.new(seed), names: List<Text> = ["(roots)"], text = "root 0\n"
  depth = 1 + rng.below(8)
  for at in 0..depth {
    name = ["T", "é", "型", "e\u{301}"][rng.below(4)].repeat(1 + rng.below(8))
    text.add("object {at} 1 {name}\nref {at} {at + 1}\n")
    names.push(name)
  }

  text.add("object {depth} 1 Leaf")
  room = 24 + rng.below(40)
  endings = List.filled_by(depth, at => "… › " + names[at + 1..].join(" › "))
  trails = [names.join(" › ")] + endings
  shown = frame_after([right.repeat(depth)], text, (room + 4, 24)).text().lines()[2]
  expect trails.first_where(trail => tui.display_width(trail) <= room)
    == shown.replace("│", "").trim()
}

test "on a type's page, each share is of that type's total" {
  text = "object a 30 A\nobject b 10 A\nobject c 960 C\nroot a\nroot b\nroot c"
  expect screen_after(["/a", enter], text).contains("\n30 75% 30 A a\n10 25% 10 A b\n")
}

test "filtering by a type lists its objects, and marks those that are counted already" {
  expect screen_after(["/elem", enter])
    .contains("It has 5 objects, and a total of 12,478,336 bytes")
  rows = frame_after(["/elem", enter]).text().lines().filter(line => line.contains("% "))
  expect rows.map(row => row.contains("↳")) == [false, true, true, true, false]
}

test "u lists what's unreachable, which can be opened but isn't in the tree" {
  expect selected_row(frame_after(["u"])) == "65,536 100% Bitmap old-logo"
  expect screen_after(["u", enter, tab]).contains("weak [logo.png] TextureCache textures")
  expect screen_after(["u", "u", "s", "f", right]) == screen_after(["u"])
  expect screen_after(["u", "u", left]) == screen_after([])
}
