// What the screen shows, and what each key does.
import extra/term_ui as ui
import ./app { App }
import ./snapshot { Snapshot }

const columns = [
  ui.TableColumn { title: "Own", width: :fit, align: :right },
  ui.TableColumn { title: "Type" },
  ui.TableColumn { title: "Object" },
]

// This runs again after every key, so the state changes only inside a handler.
pub fn show(edit state: App, heap: Snapshot) {
  state.selected = ui.table_list(
    "objects",
    columns,
    heap.object_count(),
    state.selected,
    (row, column) => {
      object = heap.objects[row + 1]
      match column {
        0 => ui.label(object.size.with_commas(), align: :right)
        1 => ui.label(heap.type_name_of(row + 1))
        else => ui.label(object.name)
      }
    },
  )

  if ui.is_pressed(:char('q'), help: "quit") { ui.quit() }
  ui.key_help()
}
