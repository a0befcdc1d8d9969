// What each key does on a page. The boxes have their own keys, in dialogs.stet.
import extra/term_ui as ui
import ./app { App }
import ./dialogs
import ./panels { Controls }

pub fn handle(edit state: App, controls: Controls) {
  state.select(controls.selected)
  if state.page.search() is none {
    handle_page_keys(edit state)
  } else {
    handle_search_keys(edit state, controls)
  }
}

// The search line takes the letters, and the table takes the keys that select a row.
fn handle_search_keys(edit state: App, controls: Controls) {
  if controls.new_search is some(text) { state.open(:types(text)) }
  if controls.is_entered and state.page.selected_item() is some(:type_id(type_id)) {
    state.open(:instances(type_id))
  }

  if ui.is_pressed(:escape, help: "back") { state.go_back() }
}

// The help line names these keys in this order.
fn handle_page_keys(edit state: App) {
  if state.page.listing is :object(_, _, _) and ui.is_pressed(:tab, help: "next") {
    state.next_tab()
  }

  if state.page.selected_object() is some(id) {
    if ui.is_pressed(:enter, help: "open") { state.open(:object(id, :chain)) }
    if ui.is_pressed(:right, help: "descend") { state.descend(id) }
    if state.trial.analysis.is_reachable(id) and ui.is_pressed(:char('f')) { state.filter_like(id) }
    if ui.is_pressed(:char('s')) { state.show_in_tree(id) }
  }

  if state.page.selected_item() is some(:type_id(type_id)) {
    if ui.is_pressed(:enter, help: "list its objects") or ui.is_pressed(:right) {
      state.open(:instances(type_id))
    }
  }

  if ui.is_pressed(:left, help: "back") or is_backspace_pressed() { state.go_up_or_back() }
  if ui.is_pressed(:escape) { state.go_back() }
  if ui.is_pressed(:char('t'), help: "types") { state.open(:types(none)) }
  search_help = if state.page.listing is :types(_, _, _) { "search" } else { "" }
  if ui.is_pressed(:char('/'), help: search_help) { state.open(:types("")) }
  if ui.is_pressed(:char('u')) { state.open(:unreachable) }
  if ui.is_pressed(:char('x')) { state.toggle_selected() }
  if ui.is_pressed(:char('z')) { state.restore_latest() }
  if ui.is_pressed(:char('c')) { state.open(:cuts) }
  if ui.is_pressed(:char('i')) { dialogs.open_names(edit state) }
  if ui.is_pressed(:char('g')) { state.dialog = :go_to("", false) }
  if ui.is_pressed(:char('?'), help: "all keys") { state.dialog = :keys }
  if ui.is_pressed(:char('q'), help: "quit") { ui.quit() }
}

// Some terminals send Backspace as Ctrl-H.
fn is_backspace_pressed() -> Bool {
  ui.is_pressed(:backspace) or ui.is_pressed(:char('h'), mods: :ctrl)
}
