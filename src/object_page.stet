// The page for one object: its shortest chain from a root, and the references to and from it.
import extra/term_ui as ui
import extra/tui { Run, Style }
import ./analysis { Analysis }
import ./app { App }
import ./cells { id_style, muted }
import ./listing { Tab }
import ./marks
import ./panels { Room }
import ./snapshot { Link, ObjectId, program }
import ./tables { Heading, Layout, Widths }
import ./trial { Trial }

type Column = mark | reference | type_name | id | retained

const layout = Layout<Column> {
  headings: [
    Heading(:mark, "", :mark),
    Heading(:reference, "Reference", :name),
    Heading(:type_name, "Type", :name),
    Heading(:id, "ID", :id),
    Heading(:retained, "Retained", :total),
  ],
  optional: [:retained, :id],
}

const holder_mark = "◆"
const holder_style = Style { color: :red }

pub fn show(
  edit state: App,
  analysis: Analysis,
  widths: Widths,
  room: Room,
  id: ObjectId,
  tab: Tab,
  rows: [Link],
) {
  totals = cells.sizes_text(analysis, id)
  parts = room.fitting([:totals, :holder, :separator, :tabs, :legend], rows.size, totals)
  ui.panel(cells.object_text(analysis.heap, id, room.width), height: :fill, padding: (1, 0), () => {
    if parts.has(:totals) { ui.text(totals) }
    ui.label(holder_text(state.trial, id, room.width))
    if parts.has(:separator) { ui.separator() }
    tab_titles(tab)
    if rows.is_empty() { return ui.text(empty_text(tab)) }
    state.select(link_table(analysis, widths, id, tab, rows, state.page.selected))
    if parts.has(:legend) { legend() }
  })
}

fn legend() {
  meaning = Run { text: " Every path to this object crosses that one.", style: muted }
  ui.styled_text([Run { text: holder_mark, style: holder_style }, meaning], wraps: false)
}

fn holder_text(trial: Trial, id: ObjectId, width: Size) -> Text {
  if trial.frees(id) { return "The cuts free it." }
  analysis = trial.analysis
  holder = analysis.holder(id) else return "It's unreachable, so it can be freed."
  if holder != program {
    return cells.object_text(analysis.heap, holder, width, "Its nearest holder is ", ".")
  }

  if analysis.is_root(id) {
    "It's a root."
  } else {
    "Several roots keep it alive, so no single object holds it."
  }
}

table empty_text(tab: Tab) -> Str {
  :chain    => "No chain of strong references leads here from a root."
  :incoming => "Nothing refers to it."
  :outgoing => "It refers to nothing."
}

fn tab_titles(current: Tab) {
  ui.row(
    gap: 3,
    () => for tab in Tab.all {
      ui.label(
        tab.title,
        style: if tab == current { Style { bold: true, underline: true } } else { muted },
      )
    },
  )
}

fn link_table(
  analysis: Analysis,
  widths: Widths,
  id: ObjectId,
  tab: Tab,
  rows: [Link],
  selected: Size,
) -> Size {
  heap = analysis.heap
  tables.show("{tab} of {id}", layout, widths, rows.size, selected, (row, column) => {
    link = rows[row]
    other = tab.end_of(link)
    is_holder = marks.is_marked(analysis, id, other)
    match column {
      :mark => ui.label(if is_holder { holder_mark } else { "" }, style: holder_style)
      :reference => reference_cell(analysis, link)
      :type_name => ui.label(heap.type_name_of(other))
      :id => ui.label(heap.objects[other].name, style: id_style)
      :retained => if other != program { cells.number(analysis.retained(other)) }
    }
  })
}

// Shows a reference's name, after a word for one that's a root or keeps nothing alive.
fn reference_cell(analysis: Analysis, link: Link) {
  reference = analysis.heap.reference(link)
  kind = "{marks.strength_of(analysis, link).sign} "
  ui.styled_text(
    [Run { text: kind, style: Style { color: :magenta } }, Run { text: reference.name }],
    wraps: false,
  )
}
