// Draws a table, with as many of its columns as there's room to read.
import extra/term_ui as ui
import extra/tui
import ./analysis { Analysis }
import ./cells
import ./snapshot { program }

pub table Column | title: Str  | align: ui.Align {
  mark           | ""          | :left
  reference      | "Reference" | :left
  type_name      | "Type"      | :left
  id             | "ID"        | :left
  source         | "From"      | :left
  target         | "To"        | :left
  saves          | "Saves"     | :right
  retained       | "Retained"  | :right
  share          | "Share"     | :right
  own            | "Own"       | :right
  own_total      | "Own"       | :right
  holds          | "Holds"     | :right
  objects        | "Objects"   | :right
}

// The `optional` columns are left out in their order, until the rest fit.
pub data Layout { columns: List<Column>, optional: List<Column> }

// The most cells that each kind of value can take. They're for the whole snapshot, so that columns
// don't come and go as the user scrolls, descends or cuts.
pub type Widths { total: Int, own: Int, count: Int, id: Int }

pub fn Widths.of(analysis: Analysis) -> Widths {
  var largest = 0, id = 0
  for object in analysis.heap.objects {
    largest = max(largest, object.size)
    id = max(id, tui.display_width(object.name))
  }

  Widths {
    total: analysis.retained(program).with_commas().size,
    own: largest.with_commas().size,
    count: analysis.retained_count(program).with_commas().size,
    id,
  }
}

// A type or a reference gets at least this many cells, and an ID enough for a 64-bit address.
const least_name_width = 16
const least_id_width = 18

fn Widths.needed_by(self, column: Column) -> Int {
  max(column.title.size, match column {
    :mark => 1
    :reference | :type_name => least_name_width
    :id | :source | :target => min(@id, least_id_width)
    :retained | :own_total | :saves => @total
    :share => cells.share_width
    :own => @own
    :holds => @count + tui.display_width(cells.holds_mark)
    :objects => @count
  })
}

// Each column is followed by a gap, or the last by the scroll bar.
fn Widths.needed_by_all(self, columns: [Column]) -> Int {
  columns.sum(column => @needed_by(column) + 1)
}

fn fitting(layout: Layout, widths: Widths, room: Int) -> List<Column> {
  var columns = copy layout.columns
  for next in layout.optional {
    if widths.needed_by_all(columns) > room { columns.retain(column => column != next) }
  }

  columns
}

// The names share the room that's spare, but an ID takes no more of it than it uses.
fn headings(columns: [Column], widths: Widths, room: Int) -> List<ui.TableColumn> {
  spare = max(room - widths.needed_by_all(columns), 0)
  names = columns.count(column => column is :reference | :type_name | :id | :source | :target)
  columns.map(column => {
    width: ui.Length = match column {
      :reference | :type_name => :fill
      :id | :source | :target => :at_most(widths.needed_by(column) + spare / names)
      :mark | :share => :fixed(widths.needed_by(column))
      :retained | :own | :own_total | :holds | :objects | :saves => :fit
    }

    ui.TableColumn { title: column.title, width, align: column.align }
  })
}

// Returns the row that's selected now.
pub fn show(
  name: Str,
  layout: Layout,
  widths: Widths,
  count: Size,
  selected: Size,
  takes_focus: Bool = true,
  cell: fn(Size, Column),
) -> Size {
  var chosen = selected
  ui.with_size((room, _) => {
    columns = fitting(layout, widths, room)

    // A table remembers its columns' widths by position, so other columns need another name.
    chosen = ui.table_list(
      "{name} in {columns.size} columns",
      headings(columns, widths, room),
      count,
      selected,
      takes_focus: takes_focus,
      (row, at) => cell(row, columns[at]),
    )
  })

  chosen
}
