// The page that lists the cuts, and what each one saves.
import extra/term_ui as ui
import ./app { App }
import ./cells { id_style, muted }
import ./listing { CutRow }
import ./panels { Room }
import ./snapshot { Snapshot, program }
import ./tables { Heading, Layout, Widths }

type Column = reference | source | target | saves

const layout = Layout<Column> {
  headings: [
    Heading(:reference, "Reference", :name),
    Heading(:source, "From", :id),
    Heading(:target, "To", :id),
    Heading(:saves, "Saves", :total),
  ],
  optional: [:source, :target],
}

pub fn show(edit state: App, heap: Snapshot, widths: Widths, room: Room, rows: [CutRow]) {
  note = "A cut saves the bytes that would come back if it alone were restored."
  parts = room.fitting([:note, :separator], rows.size)
  ui.panel("Cuts", height: :fill, padding: (1, 0), () => {
    if rows.is_empty() { return ui.text("There are no cuts.") }
    if parts.has(:note) { ui.label(note, style: muted) }
    if parts.has(:separator) { ui.separator() }
    selected = state.page.selected
    state.select(tables.show("cuts", layout, widths, rows.size, selected, (row, column) => {
      cut_cell(heap, rows[row], column)
    }))
  })
}

fn cut_cell(heap: Snapshot, row: CutRow, column: Column) {
  link = row.link
  match column {
    :reference => ui.label(heap.reference(link).name)
    :source if link.source == program => ui.label("root")
    :source => ui.label(heap.objects[link.source].name, style: id_style)
    :target => ui.label(heap.objects[link.target].name, style: id_style)
    :saves => cells.number(row.saves)
  }
}
