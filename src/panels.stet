// The room inside the panel that each page is drawn in.
import extra/term_ui as ui

// The panel's title has the same width as its lines.
pub data Room { width: Size }

// Gives the rest of the screen to a panel, which has a border and a cell of padding at each side.
pub fn with_room(page: fn(Room)) {
  ui.with_size((columns, _) => page(Room { width: max(columns - 4, 0) }))
}
