// The pages that list objects, with the largest first.
import extra/term_ui as ui
import extra/tui
import ./analysis { Analysis }
import ./app { App }
import ./cells { id_style, muted }
import ./panels { Room }
import ./snapshot { ObjectId, TypeId, program }
import ./tables { Heading, Layout, Widths }

type ReachableColumn = retained | share | own | holds | type_name | id

const reachable_layout = Layout<ReachableColumn> {
  headings: [
    Heading(:retained, "Retained", :total),
    Heading(:share, "Share", :share),
    Heading(:own, "Own", :own),
    Heading(:holds, "Holds", :holds),
    Heading(:type_name, "Type", :name),
    Heading(:id, "ID", :id),
  ],
  optional: [:own, :share, :holds, :id],
}

type UnreachableColumn = own | share | type_name | id

const unreachable_layout = Layout<UnreachableColumn> {
  headings: [
    Heading(:own, "Own", :own),
    Heading(:share, "Share", :share),
    Heading(:type_name, "Type", :name),
    Heading(:id, "ID", :id),
  ],
  optional: [:share, :id],
}

pub fn holdings(
  edit state: App,
  analysis: Analysis,
  widths: Widths,
  room: Room,
  holder: ObjectId,
  rows: [ObjectId],
) {
  heap = analysis.heap
  title = if holder == program {
    "Held by the roots"
  } else {
    cells.object_text(heap, holder, room.width, before: "Held by ")
  }

  (note, totals) = if holder == program {
    held = cells.retained_text(analysis, program)
    (
      Text("The roots, and what no single object retains"),
      if rows.is_empty() { "Nothing is reachable." } else { "They keep {held} alive." },
    )
  } else {
    (trail(analysis, holder, room.width), cells.sizes_text(analysis, holder))
  }

  parts = room.fitting([:note, :totals, :separator], rows.size, totals)
  ui.panel(title, height: :fill, padding: (1, 0), () => {
    if parts.has(:note) { ui.label(note, style: muted) }
    if parts.has(:totals) { ui.text(totals) }
    if parts.has(:separator) { ui.separator() }
    if rows.is_empty() and holder != program { ui.label("It holds nothing.") }
    object_table(edit state, "held by {holder}", analysis, widths, rows, analysis.retained(holder))
  })
}

pub fn instances(
  edit state: App,
  analysis: Analysis,
  widths: Widths,
  room: Room,
  type_id: TypeId,
  rows: [ObjectId],
) {
  total = analysis.retained_by_type(type_id)
  totals =
    "It has {cells.objects_text(rows.size)}, and a total of {cells.bytes_text(total)} retained."
  legend = "An object marked ↳ is held by another of this type, and is counted with it."
  parts = room.fitting([:totals, :legend, :separator], rows.size, totals)
  ui.panel("Type {analysis.heap.type_names[type_id]}", height: :fill, padding: (1, 0), () => {
    if parts.has(:totals) { ui.text(totals) }
    if parts.has(:legend) { ui.label(legend, style: muted) }
    if parts.has(:separator) { ui.separator() }
    if rows.is_empty() { ui.label("No object of this type is reachable.") }
    object_table(edit state, "type {type_id}", analysis, widths, rows, total, marks_nested: true)
  })
}

pub fn unreachable(
  edit state: App,
  analysis: Analysis,
  widths: Widths,
  room: Room,
  rows: [ObjectId],
) {
  heap = analysis.heap
  total = analysis.unreachable_size()
  totals =
    "No root keeps these alive: {cells.bytes_text(total)} in {cells.objects_text(rows.size)}."
  parts = room.fitting([:totals, :separator], rows.size, totals)
  ui.panel("Unreachable", height: :fill, padding: (1, 0), () => {
    if parts.has(:totals) { ui.text(totals) }
    if parts.has(:separator) { ui.separator() }
    selected = tables.show(
      "unreachable",
      unreachable_layout,
      widths,
      rows.size,
      state.page.selected,
      (row, column) => {
        id = rows[row]
        match column {
          :own => cells.number(heap.objects[id].size)
          :share => cells.share(heap.objects[id].size, total)
          :type_name => ui.label(heap.type_name_of(id))
          :id => ui.label(heap.objects[id].name, style: id_style)
        }
      },
    )
    state.select(selected)
  })
}

// The types from the top of the tree down to this object, or as many of the last as fit.
fn trail(analysis: Analysis, id: ObjectId, width: Size) -> Text {
  var text = Text(analysis.heap.type_name_of(id)), at = id
  while analysis.holder(at) is some(above) {
    longer = "{analysis.heap.type_name_of(above)} › {text}"
    shown = if above == program { longer } else { "… › {longer}" }
    if tui.display_width(shown) > width { return "… › {text}" }
    text = longer
    at = above
  }

  text
}

// Each share is of `whole`.
fn object_table(
  edit state: App,
  name: Str,
  analysis: Analysis,
  widths: Widths,
  rows: [ObjectId],
  whole: Int,
  marks_nested: Bool = false,
) {
  selected = state.page.selected
  state.select(tables.show(name, reachable_layout, widths, rows.size, selected, (row, column) => {
    object_cell(analysis, rows[row], column, whole, marks_nested)
  }))
}

fn object_cell(
  analysis: Analysis,
  id: ObjectId,
  column: ReachableColumn,
  whole: Int,
  marks_nested: Bool,
) {
  heap = analysis.heap
  match column {
    :retained => cells.number(analysis.retained(id))
    :share => cells.share(analysis.retained(id), whole)
    :own => cells.number(heap.objects[id].size, muted)
    :holds => {
      others = analysis.retained_count(id) - 1
      ui.label(if others > 0 { others.with_commas() + cells.holds_mark } else { "" }, align: :right)
    }
    :type_name if marks_nested and analysis.is_inside_own_type(id) => {
      ui.label("↳ {heap.type_name_of(id)}", style: muted)
    }
    :type_name => ui.label(heap.type_name_of(id))
    :id => ui.label(heap.objects[id].name, style: id_style)
  }
}
