// The page that lists the types by their totals, or those that a search finds.
import extra/term_ui as ui
import ./analysis { Analysis }
import ./cells { bytes_text, muted, objects_text }
import ./listing { FamilyTotal, TypeRow }
import ./panels { Controls, Panel, Part }
import ./snapshot { program }
import ./tables { Heading, Layout }

type Column = retained | share | own | objects | type_name

const layout = Layout<Column> {
  headings: [
    Heading(:retained, "Retained", :total),
    Heading(:share, "Share", :share),
    Heading(:own, "Own", :total),
    Heading(:objects, "Objects", :count),
    Heading(:type_name, "Type", :name),
  ],
  optional: [:own, :share, :objects],
}

pub fn show(panel: Panel, search: Text?, rows: [TypeRow], total: FamilyTotal?) -> Controls {
  var parts: List<Part> = [
    :note("A total leaves out what its objects only share. Two totals may overlap."),
  ]
  if search is some(text) { parts.push(:search(text)) }
  if total is some(family) { parts.push(:line(total_text(family, rows.size))) }
  parts.append([
    :separator,
    :if_empty("There's no such type among the reachable objects."),
    :table("types"),
  ])

  analysis = panel.trial.analysis
  panel.show("Types", parts, layout, (row, column) => type_cell(analysis, rows[row], column))
}

fn total_text(total: FamilyTotal, type_count: Size) -> Text {
  types = type_count.with_noun("type", "types")
  "Total: {bytes_text(total.retained)} retained by {objects_text(total.count)} of {types}"
}

fn type_cell(analysis: Analysis, row: TypeRow, column: Column) {
  total = analysis.retained_by_type(row.type_id)
  match column {
    :retained => cells.number(total)
    :share => cells.share(total, analysis.retained(program))
    :own => cells.number(row.own_size, muted)
    :objects => cells.number(row.count)
    :type_name => ui.label(analysis.heap.type_names[row.type_id])
  }
}
