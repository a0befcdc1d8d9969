// The page that lists the types by their totals, and searches them by name.
import extra/term_ui as ui
import ./analysis { Analysis }
import ./app { App }
import ./cells { bytes_text, muted, objects_text }
import ./listing { FamilyTotal, TypeRow }
import ./panels { Part, Room }
import ./snapshot { program }
import ./tables { Heading, Layout, Widths }

type Column = retained | share | own | objects | type_name

const layout = Layout<Column> {
  headings: [
    Heading(:retained, "Retained", :total),
    Heading(:share, "Share", :share),
    Heading(:own, "Own", :total),
    Heading(:objects, "Objects", :count),
    Heading(:type_name, "Type", :name),
  ],
  optional: [:own, :share, :objects],
}

pub fn show(
  edit state: App,
  analysis: Analysis,
  widths: Widths,
  room: Room,
  rows: [TypeRow],
  total: FamilyTotal?,
) {
  note = "A total leaves out what its objects only share. Two totals may overlap."
  var wanted: List<Part> = [:note, :separator]
  if state.page.search() is not none { wanted.push(:search) }
  if total is not none { wanted.push(:search_total) }
  parts = room.fitting(wanted, rows.size)
  ui.panel("Types", height: :fill, padding: (1, 0), () => {
    if parts.has(:note) { ui.label(note, style: muted) }
    var typed = state.page.search().map(text => Text(text))
    var is_entered = false
    if edit typed is some(text) {
      ui.row(() => {
        ui.label("Search: ")
        is_entered = ui.text_input("search", edit text, placeholder: "part of a type's name")
      })
    }

    if total is some(family) { ui.label(total_text(family, rows.size)) }
    if parts.has(:separator) { ui.separator() }
    if rows.is_empty() {
      ui.label("There's no such type among the reachable objects.")
    }

    state.select(
      type_table(analysis, widths, rows, state.page.selected, takes_focus: typed is none)
    )
    if typed != state.page.search() and typed is some(text) { state.open(:types(text)) }
    if is_entered and state.page.selected_item() is some(:type_id(type_id)) {
      state.open(:instances(type_id))
    }
  })
}

fn total_text(total: FamilyTotal, type_count: Size) -> Text {
  types = type_count.with_noun("type", "types")
  "Total: {bytes_text(total.retained)} retained by {objects_text(total.count)} of {types}"
}

fn type_table(
  analysis: Analysis,
  widths: Widths,
  rows: [TypeRow],
  selected: Size,
  takes_focus: Bool,
) -> Size {
  tables.show("types", layout, widths, rows.size, selected, takes_focus, (row, column) => {
    found = rows[row]
    total = analysis.retained_by_type(found.type_id)
    match column {
      :retained => cells.number(total)
      :share => cells.share(total, analysis.retained(program))
      :own => cells.number(found.own_size, muted)
      :objects => cells.number(found.count)
      :type_name => ui.label(analysis.heap.type_names[found.type_id])
    }
  })
}
