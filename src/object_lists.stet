// The pages that list objects, with the largest first.
import extra/term_ui as ui
import extra/tui
import ./analysis { Analysis }
import ./cells { bytes_text, id_style, muted, objects_text }
import ./panels { Controls, Panel, Part }
import ./snapshot { ObjectId, Snapshot, TypeId, program }
import ./tables { Heading, Layout }

type ReachableColumn = retained | share | own | holds | type_name | id

const reachable_layout = Layout<ReachableColumn> {
  headings: [
    Heading(:retained, "Retained", :total),
    Heading(:share, "Share", :share),
    Heading(:own, "Own", :own),
    Heading(:holds, "Holds", :holds),
    Heading(:type_name, "Type", :name),
    Heading(:id, "ID", :id),
  ],
  optional: [:own, :share, :holds, :id],
}

type UnreachableColumn = own | share | type_name | id

const unreachable_layout = Layout<UnreachableColumn> {
  headings: [
    Heading(:own, "Own", :own),
    Heading(:share, "Share", :share),
    Heading(:type_name, "Type", :name),
    Heading(:id, "ID", :id),
  ],
  optional: [:share, :id],
}

pub fn holdings(panel: Panel, holder: ObjectId, rows: [ObjectId]) -> Controls {
  if holder == program { return top_of_tree(panel, rows) }
  analysis = panel.trial.analysis
  parts: List<Part> = [
    :note(trail(analysis, holder, panel.width)),
    :sizes(cells.sizes_text(analysis, holder)),
    :separator,
    :if_empty("It holds nothing."),
    :table("held by {holder}"),
  ]
  title = cells.object_text(analysis.heap, holder, panel.width, before: "Held by ")
  panel.show(title, parts, reachable_layout, (row, column) => {
    reachable_cell(analysis, rows[row], column, analysis.retained(holder))
  })
}

fn top_of_tree(panel: Panel, rows: [ObjectId]) -> Controls {
  analysis = panel.trial.analysis
  held = cells.retained_text(analysis, program)
  parts: List<Part> = [
    :note("The roots, and what no single object retains"),
    :sizes(if rows.is_empty() { "Nothing is reachable." } else { "They keep {held} alive." }),
    :separator,
    :table("top"),
  ]
  panel.show("Held by the roots", parts, reachable_layout, (row, column) => {
    reachable_cell(analysis, rows[row], column, analysis.retained(program))
  })
}

pub fn instances(panel: Panel, type_id: TypeId, rows: [ObjectId]) -> Controls {
  analysis = panel.trial.analysis
  total = analysis.retained_by_type(type_id)
  parts: List<Part> = [
    :sizes("It has {objects_text(rows.size)}, and a total of {bytes_text(total)} retained."),
    :legend("An object marked ↳ is held by another of this type, and is counted with it."),
    :separator,
    :if_empty("No object of this type is reachable."),
    :table("type {type_id}"),
  ]
  type_name = analysis.heap.type_names[type_id]
  panel.show("Type {type_name}", parts, reachable_layout, (row, column) => {
    if column is :type_name and analysis.is_inside_own_type(rows[row]) {
      ui.label("↳ {type_name}", style: muted)
    } else {
      reachable_cell(analysis, rows[row], column, total)
    }
  })
}

pub fn unreachable(panel: Panel, rows: [ObjectId]) -> Controls {
  analysis = panel.trial.analysis
  total = analysis.unreachable_size()
  parts: List<Part> = [
    :sizes("No root keeps these alive: {bytes_text(total)} in {objects_text(rows.size)}."),
    :separator,
    :table("unreachable"),
  ]
  panel.show("Unreachable", parts, unreachable_layout, (row, column) => {
    unreachable_cell(analysis.heap, rows[row], column, total)
  })
}

// The types from the top of the tree down to this object, or as many of the last as fit.
fn trail(analysis: Analysis, id: ObjectId, width: Size) -> Text {
  var text = Text(analysis.heap.type_name_of(id)), at = id
  while analysis.holder(at) is some(above) {
    longer = "{analysis.heap.type_name_of(above)} › {text}"
    shown = if above == program { longer } else { "… › {longer}" }
    if tui.display_width(shown) > width { return "… › {text}" }
    text = longer
    at = above
  }

  text
}

// Here and below, the share is of `whole`.
fn reachable_cell(analysis: Analysis, id: ObjectId, column: ReachableColumn, whole: Int) {
  heap = analysis.heap
  match column {
    :retained => cells.number(analysis.retained(id))
    :share => cells.share(analysis.retained(id), whole)
    :own => cells.number(heap.objects[id].size, muted)
    :holds => {
      others = analysis.retained_count(id) - 1
      ui.label(if others > 0 { others.with_commas() + cells.holds_mark } else { "" }, align: :right)
    }
    :type_name => ui.label(heap.type_name_of(id))
    :id => ui.label(heap.objects[id].name, style: id_style)
  }
}

fn unreachable_cell(heap: Snapshot, id: ObjectId, column: UnreachableColumn, whole: Int) {
  match column {
    :own => cells.number(heap.objects[id].size)
    :share => cells.share(heap.objects[id].size, whole)
    :type_name => ui.label(heap.type_name_of(id))
    :id => ui.label(heap.objects[id].name, style: id_style)
  }
}
