import ./explorer { Explorer, closed_tab, enter, home }

test "a terminal of ten rows shows the selected row of a chain" {
  var explorer = Explorer.new(closed_tab, (each(80, 40), 10))
  expect ui.highlighted_text(explorer.press("gnews-doc{enter}")).contains("→ captured docu")
  expect ui.highlighted_text(explorer.press(home)).contains("root g_event_bus")
}
