// Draws a table, with as many of its columns as there's room to read.
import extra/term_ui as ui
import extra/tui
import ./analysis { Analysis }
import ./cells
import ./snapshot { program }

// What a column holds, which decides how wide it is.
pub table Content | align: ui.Align {
  mark            | :left
  name            | :left
  id              | :left
  total           | :right
  share           | :right
  own             | :right
  holds           | :right
  count           | :right
}

// C is a table's own type of column, so that the match that draws its cells can name them all.
pub data Heading<C> { column: C, title: Text, content: Content }

pub fn Heading.new(take column: C, title: Str, content: Content) -> Heading<C> {
  Heading { column, title, content }
}

// The `optional` columns are left out in their order, until the rest fit.
pub data Layout<C> { headings: List<Heading<C>>, optional: List<C> }

// The most cells that each kind of value can take. They're for the whole snapshot, so that columns
// don't come and go as the user scrolls, descends or cuts.
pub type Widths { total: Int, own: Int, count: Int, id: Int }

pub fn Widths.of(analysis: Analysis) -> Widths {
  var largest = 0, id = 0
  for object in analysis.heap.objects {
    largest = max(largest, object.size)
    id = max(id, tui.display_width(object.name))
  }

  Widths {
    total: analysis.retained(program).with_commas().size,
    own: largest.with_commas().size,
    count: analysis.retained_count(program).with_commas().size,
    id,
  }
}

// A type or a reference gets at least this many cells, and an ID enough for a 64-bit address.
const least_name_width = 16
const least_id_width = 18

fn Widths.needed_by<C>(self, heading: Heading<C>) -> Int {
  max(heading.title.size, match heading.content {
    :mark => 1
    :name => least_name_width
    :id => min(@id, least_id_width)
    :total => @total
    :share => cells.share_width
    :own => @own
    :holds => @count + tui.display_width(cells.holds_mark)
    :count => @count
  })
}

// Each column is followed by a gap, or the last by the scroll bar.
fn Widths.needed_by_all<C>(self, headings: [Heading<C>]) -> Int {
  headings.sum(heading => @needed_by(heading) + 1)
}

fn fitting<C: Equal + Copy>(layout: Layout<C>, widths: Widths, room: Int) -> List<Heading<C>> {
  var headings = copy layout.headings
  for next in layout.optional {
    if widths.needed_by_all(headings) > room { headings.retain(heading => heading.column != next) }
  }

  headings
}

// The names share the room that's spare, but an ID takes no more of it than it uses.
fn sized<C>(headings: [Heading<C>], widths: Widths, room: Int) -> List<ui.TableColumn> {
  spare = max(room - widths.needed_by_all(headings), 0)
  names = headings.count(heading => heading.content is :name | :id)
  headings.map(heading => {
    width: ui.Length = match heading.content {
      :name => :fill
      :id => :at_most(widths.needed_by(heading) + spare / names)
      :mark | :share => :fixed(widths.needed_by(heading))
      :total | :own | :holds | :count => :fit
    }

    ui.TableColumn { title: heading.title, width, align: heading.content.align }
  })
}

// Returns the row that's selected now.
pub fn show<C: Equal + Copy>(
  name: Str,
  layout: Layout<C>,
  widths: Widths,
  count: Size,
  selected: Size,
  takes_focus: Bool,
  cell: fn(Size, C),
) -> Size {
  var chosen = selected
  ui.with_size((room, _) => {
    headings = fitting(layout, widths, room)

    // A table remembers its columns' widths by position, so other columns need another name.
    chosen = ui.table_list(
      "{name} in {headings.size} columns",
      sized(headings, widths, room),
      count,
      selected,
      takes_focus: takes_focus,
      (row, at) => cell(row, headings[at].column),
    )
  })

  chosen
}
