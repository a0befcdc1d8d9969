// The small pieces that the tables and headings are made of.
import extra/term_ui as ui
import extra/tui { Run, Style }
import ./analysis { Analysis }
import ./snapshot { ObjectId, Snapshot }

pub const muted = Style { dim: true }
pub const id_style = Style { color: :cyan }

// This follows the number of objects that a row holds.
pub const holds_mark = " ▸"

const bar_cells = 6
const partial_cells = ["", "▏", "▎", "▍", "▌", "▋", "▊", "▉"]

// The bar, a space and "100%".
pub const share_width = bar_cells + 5

pub fn bytes_text(count: Int) -> Text { count.with_noun("byte", "bytes") }

pub fn objects_text(count: Int) -> Text { count.with_noun("object", "objects") }

// A tab's width depends on where it's drawn, so a name that's measured gets a space instead.
pub fn without_tabs(name: Str) -> Text { name.replace("\t", " ") }

// Names an object by its type and ID, between `before` and `after`, for a line of this width. The
// type is shortened to keep the ID whole, or to half of the room if the ID can't be.
pub fn object_text(
  heap: Snapshot,
  id: ObjectId,
  width: Size,
  before: Str = "",
  after: Str = "",
) -> Text {
  ending = " {heap.objects[id].name}{after}"
  type_start = tui.display_width(before)
  id_start = width - tui.display_width(ending)
  type_end = if id_start > type_start { id_start } else { (type_start + width) / 2 }
  tui.truncate(before + without_tabs(heap.type_name_of(id)), type_end) + ending
}

pub fn retained_text(analysis: Analysis, id: ObjectId) -> Text {
  "{bytes_text(analysis.retained(id))} in {objects_text(analysis.retained_count(id))}"
}

pub fn sizes_text(analysis: Analysis, id: ObjectId) -> Text {
  own = analysis.heap.objects[id].size
  "It retains {retained_text(analysis, id)}, and its own size is {own.with_commas()}."
}

pub fn number(value: Int, style: Style = Style {}) {
  ui.label(value.with_commas(), style: style, align: :right)
}

// Shows how much of `whole` this part is, as a bar and a percentage.
pub fn share(part: Int, whole: Int) {
  bar = Run { text: bar_text(part, whole), style: Style { color: :yellow } }
  ui.styled_text([bar, Run { text: percent_text(part, whole).pad_start(5) }], wraps: false)
}

// Rounds down, so only the whole gets a full scale.
fn scaled(part: Int, whole: Int, scale: u8) -> Int {
  require 0 <= part <= whole
  claim if whole == 0 { result == 0 } else { result * whole <= part * scale < (result + 1) * whole }

  if whole == 0 { 0 } else { Int(i128(part) * i128(scale) / i128(whole)) }
}

fn bar_text(part: Int, whole: Int) -> Text {
  eighths = scaled(part, whole, bar_cells * 8)
  ("█".repeat(eighths / 8) + partial_cells[eighths % 8]).pad_end(bar_cells)
}

fn percent_text(part: Int, whole: Int) -> Text {
  percent = scaled(part, whole, 100)
  if percent == 0 and part > 0 { "<1%" } else { "{percent}%" }
}

expect bar_text(1, 4) == "█▌    " and bar_text(Int.max_value(), Int.max_value()) == "██████"
expect percent_text(999, 1000) == "99%" and percent_text(1, 1000) == "<1%"
expect percent_text(0, 0) == "0%"
