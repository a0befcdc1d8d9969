// main.tests types ahead into the whole program.

test "a separator goes only where a reply would begin, wherever a read ends" {
  paste = "\x1b[200~\x1bP\x1b]\x1b[201~"
  typed = "P\x1bP1\x1bOP\x1bu{paste}\x1b]1\x1b\x1b_G"
  end = each(0..=typed.size)
  var state = SeparatorState {}
  first = state.insert(typed[..end])
  expect (first + state.insert(typed[end..])).utf8()
    == "P\x1b\x00P1\x1bOP\x1bu{paste}\x1b\x00]1\x1b\x1b\x00_G"
}
