// The pages that list objects, with the largest first.
import extra/term_ui as ui
import ./analysis { Analysis }
import ./app { App }
import ./cells { id_style, muted }
import ./snapshot { ObjectId, TypeId, program }

const columns = [
  ui.TableColumn { title: "Retained", width: :fit, align: :right },
  ui.TableColumn { title: "Share", width: :fixed(cells.share_width), align: :right },
  ui.TableColumn { title: "Own", width: :fit, align: :right },
  ui.TableColumn { title: "Holds", width: :fit, align: :right },
  ui.TableColumn { title: "Type" },
  ui.TableColumn { title: "ID", width: :at_most(18) },
]

const unreachable_columns = [
  ui.TableColumn { title: "Own", width: :fit, align: :right },
  ui.TableColumn { title: "Share", width: :fixed(cells.share_width), align: :right },
  ui.TableColumn { title: "Type" },
  ui.TableColumn { title: "ID", width: :at_most(18) },
]

pub fn holdings(edit state: App, analysis: Analysis, holder: ObjectId, rows: [ObjectId]) {
  heap = analysis.heap
  title = if holder == program {
    "Held by the roots"
  } else {
    "Held by {cells.object_text(heap, holder)}"
  }

  ui.panel(title, height: :fill, padding: (1, 0), () => {
    if holder == program {
      ui.label("The roots, and what no single object retains", style: muted)
      held = cells.retained_text(analysis, program)
      ui.label(if rows.is_empty() { "Nothing is reachable." } else { "They keep {held} alive." })
    } else {
      ui.with_size(
        height: :fixed(1),
        (width, _) => ui.label(trail(analysis, holder, width), style: muted),
      )
      ui.label(cells.sizes_text(analysis, holder))
    }

    ui.separator()
    object_table(edit state, "held by {holder}", analysis, rows, analysis.retained(holder))
  })
}

pub fn instances(edit state: App, analysis: Analysis, type_id: TypeId, rows: [ObjectId]) {
  total = analysis.retained_by_type(type_id)
  ui.panel("Type {analysis.heap.type_names[type_id]}", height: :fill, padding: (1, 0), () => {
    ui.label(
      "It has {cells.objects_text(rows.size)}, and a total of {cells.bytes_text(total)} retained."
    )
    ui.label(
      "An object marked ↳ is held by another of this type, and is counted with it.",
      style: muted,
    )
    ui.separator()
    object_table(edit state, "type {type_id}", analysis, rows, total, marks_nested: true)
  })
}

pub fn unreachable(edit state: App, analysis: Analysis, rows: [ObjectId]) {
  heap = analysis.heap
  total = analysis.unreachable_size()
  ui.panel("Unreachable", height: :fill, padding: (1, 0), () => {
    ui.label(
      "No root keeps these alive: {cells.bytes_text(total)} in {cells.objects_text(rows.size)}."
    )
    ui.separator()
    selected = ui.table_list(
      "unreachable",
      unreachable_columns,
      rows.size,
      state.page.selected,
      (row, column) => {
        id = rows[row]
        match column {
          0 => cells.number(heap.objects[id].size)
          1 => cells.share(heap.objects[id].size, total)
          2 => ui.label(heap.type_name_of(id))
          else => ui.label(heap.objects[id].name, style: id_style)
        }
      },
    )
    state.select(selected)
  })
}

// The types from the top of the tree down to this object, or as many of the last as fit.
fn trail(analysis: Analysis, id: ObjectId, width: Size) -> Text {
  var text = Text(analysis.heap.type_name_of(id)), at = id
  while analysis.holder(at) is some(above) {
    longer = "{analysis.heap.type_name_of(above)} › {text}"
    if "… › {longer}".char_count() > width { return "… › {text}" }
    text = longer
    at = above
  }

  text
}

// Each share is of `whole`.
fn object_table(
  edit state: App,
  name: Str,
  analysis: Analysis,
  rows: [ObjectId],
  whole: Int,
  marks_nested: Bool = false,
) {
  selected = ui.table_list(name, columns, rows.size, state.page.selected, (row, column) => {
    id = rows[row]
    others = analysis.retained_count(id) - 1
    match column {
      0 => cells.number(analysis.retained(id))
      1 => cells.share(analysis.retained(id), whole)
      2 => cells.number(analysis.heap.objects[id].size, muted)
      3 => ui.label(if others > 0 { "{others.with_commas()} ▸" } else { "" }, align: :right)
      4 if marks_nested and analysis.is_inside_own_type(id) => {
        ui.label("↳ {analysis.heap.type_name_of(id)}", style: muted)
      }
      4 => ui.label(analysis.heap.type_name_of(id))
      else => ui.label(analysis.heap.objects[id].name, style: id_style)
    }
  })

  state.select(selected)
}
