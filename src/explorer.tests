// Runs the view with no terminal, for tests that look at the screen between keys.
import extra/term_ui as ui
import extra/tui { Frame }
import ./app { App }
import ./format
import ./frames { screen_lines }
import ./samples { closed_tab }
import ./tables { Widths }
import ./trial { Trial }
import ./view

pub data Explorer { widths: Widths, state: App, session: ui.Session }

pub fn Explorer.new(text: [u8], size: (Int, Int) = (80, 24)) -> Explorer {
  trial = Trial.of(format.parse(text))
  Explorer {
    widths: Widths.of(trial.analysis),
    state: App.new(trial),
    session: ui.Session.new(size),
  }
}

pub fn Explorer.frame(edit self) -> Frame {
  @session.render((edit provider) => with ui.View = edit provider {
    view.show(edit @state, @widths)
  })
}

pub fn Explorer.press(edit self, keys: Str) -> Frame {
  @session.send_keys(keys, uses_alt: false)  // as in type_ahead.run
  @frame()
}

pub fn Explorer.resize(edit self, size: (Int, Int)) -> Frame {
  @session.resize(size)
  @frame()
}

pub fn frame_after(keys: [Str], text: [u8] = closed_tab, size: (Int, Int) = (80, 24)) -> Frame {
  var explorer = Explorer.new(text, size)
  for key in keys { _ = explorer.press(key) }
  explorer.frame()
}

pub fn screen_after(keys: [Str], text: [u8] = closed_tab) -> Text {
  screen_lines(frame_after(keys, text)).join("\n")
}
