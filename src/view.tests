// A Session runs the view with no terminal.
import ./format

test "the objects are listed" {
  heap = format.parse("object tab 1200 Tab")
  var state = App {}, session = ui.Session.new((40, 10))
  frame = session.render((edit provider) => with ui.View = edit provider { show(edit state, heap) })
  expect ui.highlighted_text(frame).words().list() == ["1,200", "Tab", "tab"]
}
