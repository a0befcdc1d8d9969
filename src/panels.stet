// The room inside the panel that each page is drawn in, and what a short one leaves out.
import extra/term_ui as ui
import extra/tui { Run }

// The panel's title has the same width as its lines.
pub data Room { width: Size, height: Size, has_cuts: Bool }

// Gives the rest of the screen to a panel, which has a border and a cell of padding at each side.
pub fn with_room(has_cuts: Bool, page: fn(Room)) {
  ui.with_size((columns, rows) => page(Room {
    width: max(columns - 4, 0),
    height: max(rows - 2, 0),
    has_cuts,
  }))
}

// What a page may have besides its table. The totals are a sentence that wraps, and each of the
// others takes one line.
pub type Part = legend | separator | note | totals | holder | tabs | search | search_total

// These are left out in this order, until the table has a row.
const optional: List<Part> = [:legend, :separator, :note, :totals]

// The headings and the selected row, or the words that say that there's none.
const least_table_height = 2

// Returns the parts to show. They all stay if the table has no row to make room for, unless the
// line of cuts has taken some of the screen.
pub fn Room.fitting(self, take parts: List<Part>, row_count: Size, totals: Str = "") -> List<Part> {
  if row_count == 0 and not @has_cuts { return parts }
  totals_height = tui.wrap([Run { text: totals }], @width).size
  for next in optional {
    needed = least_table_height + parts.sum(part => if part is :totals { totals_height } else { 1 })
    if needed > @height { parts.retain(part => part != next) }
  }

  parts
}
