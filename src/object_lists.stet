// The pages that list objects, with the largest first.
import extra/term_ui as ui
import ./analysis { Analysis }
import ./app { App }
import ./cells { id_style, muted }
import ./snapshot { ObjectId, TypeId, program }

type Column = retained | share | own | holds | type_name | id

table heading(column: Column) -> ui.TableColumn {
  :retained  => ui.TableColumn { title: "Retained", width: :fit, align: :right }
  :share     => ui.TableColumn { title: "Share", width: :fixed(cells.share_width), align: :right }
  :own       => ui.TableColumn { title: "Own", width: :fit, align: :right }
  :holds     => ui.TableColumn { title: "Holds", width: :fit, align: :right }
  :type_name => ui.TableColumn { title: "Type" }
  :id        => ui.TableColumn { title: "ID", width: :at_most(18) }
}

// In less than this width, all the columns would leave no room for the type.
const full_width = 72

const unreachable_columns = [heading(:own), heading(:share), heading(:type_name), heading(:id)]

pub fn holdings(edit state: App, analysis: Analysis, holder: ObjectId, rows: [ObjectId]) {
  heap = analysis.heap
  title = if holder == program {
    "Held by the roots"
  } else {
    "Held by {cells.object_text(heap, holder)}"
  }

  ui.panel(title, height: :fill, padding: (1, 0), () => {
    if holder == program {
      ui.label("The roots, and what no single object retains", style: muted)
      held = cells.retained_text(analysis, program)
      ui.text(if rows.is_empty() { "Nothing is reachable." } else { "They keep {held} alive." })
    } else {
      ui.with_size(
        height: :fixed(1),
        (width, _) => ui.label(trail(analysis, holder, width), style: muted),
      )
      ui.text(cells.sizes_text(analysis, holder))
    }

    ui.separator()
    object_table(edit state, "held by {holder}", analysis, rows, analysis.retained(holder))
  })
}

pub fn instances(edit state: App, analysis: Analysis, type_id: TypeId, rows: [ObjectId]) {
  total = analysis.retained_by_type(type_id)
  ui.panel("Type {analysis.heap.type_names[type_id]}", height: :fill, padding: (1, 0), () => {
    ui.text(
      "It has {cells.objects_text(rows.size)}, and a total of {cells.bytes_text(total)} retained."
    )
    ui.label(
      "An object marked ↳ is held by another of this type, and is counted with it.",
      style: muted,
    )
    ui.separator()
    object_table(edit state, "type {type_id}", analysis, rows, total, marks_nested: true)
  })
}

pub fn unreachable(edit state: App, analysis: Analysis, rows: [ObjectId]) {
  heap = analysis.heap
  total = analysis.unreachable_size()
  ui.panel("Unreachable", height: :fill, padding: (1, 0), () => {
    ui.text(
      "No root keeps these alive: {cells.bytes_text(total)} in {cells.objects_text(rows.size)}."
    )
    ui.separator()
    selected = ui.table_list(
      "unreachable",
      unreachable_columns,
      rows.size,
      state.page.selected,
      (row, column) => {
        id = rows[row]
        match column {
          0 => cells.number(heap.objects[id].size)
          1 => cells.share(heap.objects[id].size, total)
          2 => ui.label(heap.type_name_of(id))
          else => ui.label(heap.objects[id].name, style: id_style)
        }
      },
    )
    state.select(selected)
  })
}

// The types from the top of the tree down to this object, or as many of the last as fit.
fn trail(analysis: Analysis, id: ObjectId, width: Size) -> Text {
  var text = Text(analysis.heap.type_name_of(id)), at = id
  while analysis.holder(at) is some(above) {
    longer = "{analysis.heap.type_name_of(above)} › {text}"
    if "… › {longer}".char_count() > width { return "… › {text}" }
    text = longer
    at = above
  }

  text
}

// Each share is of `whole`.
fn object_table(
  edit state: App,
  name: Str,
  analysis: Analysis,
  rows: [ObjectId],
  whole: Int,
  marks_nested: Bool = false,
) {
  ui.with_size((width, _) => {
    columns = Column.all.filter(column => width >= full_width or column is not :share | :own)
    headings = columns.map(column => heading(column))
    selected = ui.table_list(name, headings, rows.size, state.page.selected, (row, column) => {
      object_cell(analysis, rows[row], columns[column], whole, marks_nested)
    })

    state.select(selected)
  })
}

fn object_cell(analysis: Analysis, id: ObjectId, column: Column, whole: Int, marks_nested: Bool) {
  heap = analysis.heap
  match column {
    :retained => cells.number(analysis.retained(id))
    :share => cells.share(analysis.retained(id), whole)
    :own => cells.number(heap.objects[id].size, muted)
    :holds => {
      others = analysis.retained_count(id) - 1
      ui.label(if others > 0 { "{others.with_commas()} ▸" } else { "" }, align: :right)
    }
    :type_name if marks_nested and analysis.is_inside_own_type(id) => {
      ui.label("↳ {heap.type_name_of(id)}", style: muted)
    }
    :type_name => ui.label(heap.type_name_of(id))
    :id => ui.label(heap.objects[id].name, style: id_style)
  }
}
