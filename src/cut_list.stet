// The page that lists the cuts, and what each one saves.
import extra/term_ui as ui
import ./cells { id_style }
import ./listing { CutRow }
import ./panels { Controls, Panel, Part }
import ./snapshot { Snapshot, program }
import ./tables { Heading, Layout }

type Column = reference | source | target | saves

const layout = Layout<Column> {
  headings: [
    Heading(:reference, "Reference", :name),
    Heading(:source, "From", :id),
    Heading(:target, "To", :id),
    Heading(:saves, "Saves", :total),
  ],
  optional: [:source, :target],
}

pub fn show(panel: Panel, rows: [CutRow]) -> Controls {
  note = "A cut saves the bytes that would come back if it alone were restored."
  parts: List<Part> = if rows.is_empty() {
    [:instead_of_table("There are no cuts.")]
  } else {
    [:note(note), :separator, :table("cuts")]
  }

  heap = panel.trial.analysis.heap
  panel.show("Cuts", parts, layout, (row, column) => cut_cell(heap, rows[row], column))
}

fn cut_cell(heap: Snapshot, row: CutRow, column: Column) {
  link = row.link
  match column {
    :reference => ui.label(heap.reference(link).name)
    :source if link.source == program => ui.label("root")
    :source => ui.label(heap.objects[link.source].name, style: id_style)
    :target => ui.label(heap.objects[link.target].name, style: id_style)
    :saves => cells.number(row.saves)
  }
}
