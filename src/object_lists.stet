// The pages that list objects by how much they retain. Each returns the row that's now selected.
import extra/term_ui as ui
import ./analysis { Analysis }
import ./cells { id_style, muted }
import ./snapshot { ObjectId, program }

const columns = [
  ui.TableColumn { title: "Retained", width: :fit, align: :right },
  ui.TableColumn { title: "Share", width: :fixed(cells.share_width), align: :right },
  ui.TableColumn { title: "Own", width: :fit, align: :right },
  ui.TableColumn { title: "Holds", width: :fit, align: :right },
  ui.TableColumn { title: "Type" },
  ui.TableColumn { title: "ID", width: :at_most(18) },
]

pub fn holdings(analysis: Analysis, holder: ObjectId, rows: [ObjectId], selected: Size) -> Size {
  heap = analysis.heap
  title = if holder == program {
    "Held by the roots"
  } else {
    "Held by {cells.object_text(heap, holder)}"
  }

  var row = selected
  ui.panel(title, height: :fill, padding: (1, 0), () => {
    if holder == program {
      ui.label("The roots, and what no single object retains", style: muted)
      held = cells.retained_text(analysis, program)
      ui.label(if rows.is_empty() { "Nothing is reachable." } else { "They keep {held} alive." })
    } else {
      ui.with_size(
        height: :fixed(1),
        (width, _) => ui.label(trail(analysis, holder, width), style: muted),
      )
      ui.label(cells.sizes_text(analysis, holder))
    }

    ui.separator()
    row = object_table("held by {holder}", analysis, rows, selected, analysis.retained(holder))
  })

  row
}

// The types from the top of the tree down to this object, or as many of the last as fit.
fn trail(analysis: Analysis, id: ObjectId, width: Size) -> Text {
  var text = Text(analysis.heap.type_name_of(id)), at = id
  while analysis.holder(at) is some(above) {
    longer = "{analysis.heap.type_name_of(above)} › {text}"
    if "… › {longer}".char_count() > width { return "… › {text}" }
    text = longer
    at = above
  }

  text
}

// Each share is of `whole`.
fn object_table(
  name: Str,
  analysis: Analysis,
  rows: [ObjectId],
  selected: Size,
  whole: Int,
) -> Size {
  ui.table_list(name, columns, rows.size, selected, (row, column) => {
    id = rows[row]
    others = analysis.retained_count(id) - 1
    match column {
      0 => cells.number(analysis.retained(id))
      1 => cells.share(analysis.retained(id), whole)
      2 => cells.number(analysis.heap.objects[id].size, muted)
      3 => ui.label(if others > 0 { "{others.with_commas()} ▸" } else { "" }, align: :right)
      4 => ui.label(analysis.heap.type_name_of(id))
      else => ui.label(analysis.heap.objects[id].name, style: id_style)
    }
  })
}
