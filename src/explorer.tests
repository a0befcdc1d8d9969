// Runs the view with no terminal, for tests that look at the screen between keys.
import random
import extra/term_ui as ui
import extra/tui { Frame }
import ./app { App }
import ./format
import ./tables { Widths }
import ./trial { Trial }
import ./view

pub const closed_tab: [u8] = embed "../examples/closed-tab.txt"
pub const long_names: [u8] = embed "../examples/long-names.txt"
pub const two_leaks: [u8] = embed "../examples/two-leaks.txt"

pub data Explorer { widths: Widths, state: App, session: ui.Session }

pub fn Explorer.new(text: [u8], size: (Int, Int) = (80, 24)) -> Explorer {
  trial = Trial.of(format.parse(text))
  Explorer {
    widths: Widths.of(trial.analysis),
    state: App.new(trial),
    session: ui.Session.new(size),
  }
}

pub fn Explorer.frame(edit self) -> Frame {
  @session.render((edit provider) => with ui.View = edit provider {
    view.show(edit @state, @widths)
  })
}

pub fn Explorer.press(edit self, keys: Str) -> Frame {
  @session.send_keys(keys, uses_alt: false)
  @frame()
}

pub fn Explorer.resize(edit self, size: (Int, Int)) -> Frame {
  @session.resize(size)
  @frame()
}

// Drops the padding, and the words that are borders or bars.
pub fn tidy(line: Str) -> Text {
  line.words().filter(word => not word.char_list().all(c => c is '─'..='▟')).join(" ")
}

// The lines above the help.
pub fn page_lines(frame: Frame) -> List<Text> {
  lines = frame.text().lines().map(line => tidy(line))
  lines[..lines.size - 1].filter(line => not line.is_empty())
}

// The titles that stand out from the others, in an open object's row of tabs.
pub fn highlighted_tabs(frame: Frame) -> List<Text> {
  rows = frame.runs()
  titles = rows.first_where(runs => runs.any(run => run.text.contains("Shortest"))) else return []
  titles.filter(run => run.style.bold and run.style.underline).map(run => run.text)
}

// The lines that are in view in the box of names, or none if it isn't open.
pub fn box_lines(frame: Frame) -> List<Text>? {
  lines = frame.text().lines()
  below_title = lines[(try lines.find_where(line => line.starts_with("╭ Full names"))) + 1..]
  inside = below_title[..try below_title.find_where(line => line.starts_with("╰"))]
  inside.map(line => Text(line.replace("│", "").replace("┃", "").trim()))
}

// Makes up a name from pieces that are narrow, wide, accented or joined.
pub fn random_name(edit rng: random.Rng, piece_limit: Int, has_spaces: Bool = false) -> Text {
  var pieces: List<Text> = ["T", "::", "<", "é", "e\u{301}", "型", "👩\u{200d}🔬"], name = "n"
  if has_spaces { pieces.append([", x", "\tx"]) }
  for _ in 0..rng.below(piece_limit) { name.add(pieces[rng.below(pieces.size)]) }
  name
}
