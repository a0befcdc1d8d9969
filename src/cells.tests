// A share's bar, and how an object is named in a title or a sentence.
import random
import extra/tui
import /test/keys { enter, right }
import ./explorer { frame_after }
import ./samples { long_names, random_name }

test "a row's bar is as long as its share" {
  screen = frame_after([]).text()
  expect ["████▊   80%", "▋       12%", "▏        2%"].all(share => screen.contains(" {share} "))
}

test "a long type is shortened, and leaves the ID in a title and in the holder's line" {
  lines = frame_after(["g0x7f3a00003000", enter], long_names).text().lines()
  expect lines[1].starts_with("╭ blink::") and lines[1].ends_with("… 0x7f3a00003000 ╮")
  expect lines[3].contains("holder is blink::") and lines[3].ends_with("… 0x7f3a00002000. │")
  title = frame_after([right], long_names).text().lines()[1]
  expect title.starts_with("╭ Held by blink::") and title.ends_with("… 0x7f3a00001000 ╮")
}

test "wherever an object is named, it has its ID and as much of its type as fits" (seed: u64) {
  var rng = random.new(seed)
  type_name = random_name(edit rng, 60, has_spaces: true)
  id = tui.truncate(random_name(edit rng, 20), 18)
  text = "object {id} 1 {type_name}\nobject leaf 1 Leaf\nroot {id}\nref {id} leaf"
  size = (60 + rng.below(40), 10 + rng.below(15))
  for (keys, before, after) in [
    ("{enter}", "", " {id} "),
    ("{right}", "Held by ", " {id} "),
    ("{right}{enter}", "Its nearest holder is ", " {id}. "),
  ] {
    room = size.0 - tui.display_width("│ {before}{after}│")
    expected = before + tui.truncate(type_name.replace("\t", " "), room) + after
    expect frame_after([keys], text, size).text().contains(expected)
  }
}

test "a tab in a type doesn't push the ID out of a title" {
  text = "object last 1 Pointer\t{"T".repeat(100)}\nroot last"
  expect frame_after([enter], text).text().contains("T… last ╮")
}

test "an ID that can't be whole shares the room with the type" {
  id = "7".repeat(100)
  (type_name, shown) = each(("Node", "Node"), ("T".repeat(100), "T".repeat(37) + "…"))
  screen = frame_after([enter], "object {id} 1 {type_name}\nroot {id}").text()
  expect screen.contains("╭ {shown} {id[..36]}")
}
