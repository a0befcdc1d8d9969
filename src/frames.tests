// Reads the parts of a screen back as text, for the other tests.
import extra/term_ui as ui
import extra/tui { Frame }

// Drops the padding, and the words that are borders or bars.
pub fn tidy(line: Str) -> Text {
  line.words().filter(word => not word.char_list().all(c => c is '─'..='▟')).join(" ")
}

// Every line of the screen, even the help and those that are empty.
pub fn screen_lines(frame: Frame) -> List<Text> { frame.text().lines().map(line => tidy(line)) }

// The lines above the help that have something in them.
pub fn page_lines(frame: Frame) -> List<Text> {
  lines = screen_lines(frame)
  lines[..lines.size - 1].filter(line => not line.is_empty())
}

// The lines below the table's headings, without any legend.
pub fn table_rows(frame: Frame) -> List<Text> {
  lines = page_lines(frame).filter(line => not line.starts_with("◆ Every path"))
  is_heading =
    lines.map(line => ["Reference ", "Retained ", "Own "].any(word => line.starts_with(word)))
  headings = is_heading.find(true) else return []
  lines[headings + 1..]
}

pub fn selected_row(frame: Frame) -> Text { tidy(ui.highlighted_text(frame)) }

// The titles that stand out from the others, in an open object's row of tabs.
pub fn highlighted_tabs(frame: Frame) -> List<Text> {
  rows = frame.runs()
  titles = rows.first_where(runs => runs.any(run => run.text.contains("Shortest"))) else return []
  titles.filter(run => run.style.bold and run.style.underline).map(run => run.text)
}

// The lines that are in view in the box with this title, or none if it isn't open.
pub fn box_lines(frame: Frame, title: Str) -> List<Text>? {
  lines = frame.text().lines()
  top = try lines.find_where(line => line.contains("╭ {title} "))
  margin = lines[top].cut_text("╭ {title} ").0.char_count()
  rows = lines[top + 1..].map(line => line.char_list()[margin..].map(c => "{c}").join(""))
  bottom = rows.find_where(row => row.starts_with("╰")) else panic("the box has no bottom")

  // A line ends at the scroll bar, or else at the right border.
  rows[..bottom].map(row => Text(row.trim_prefix("│ ").cut_text("┃").0.cut_text("│").0.trim_end()))
}
