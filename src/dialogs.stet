// The dialogs: the list of keys, and the question of which object to go to.
import extra/term_ui as ui
import extra/tui { Style }
import ./analysis { Analysis }
import ./app { App }

const keys: List<(Text, Text)> = [
  ("↑ ↓", "Select a row (also PgUp, PgDn, Home and End)"),
  ("→", "Descend into what the selected object holds"),
  ("←", "Go up a level, or back"),
  ("Esc", "Go back to the page before"),
  ("Enter", "Open the selected object, and see its chain"),
  ("Tab", "On an open object, see its other references"),
  ("t", "List the types"),
  ("/", "Search the types"),
  ("f", "Filter by the selected object's type"),
  ("s", "Show the selected object in the tree"),
  ("g", "Go to an object by its ID"),
  ("u", "List the unreachable objects"),
  ("q", "Quit"),
]

pub fn show(edit state: App, analysis: Analysis) {
  shown = copy state.dialog else return
  match shown {
    :keys => key_list(edit state)
    :go_to(typed, is_unknown) => go_to(edit state, analysis, typed, is_unknown)
  }
}

fn key_list(edit state: App) {
  ui.dialog("keys", "Keys", width: :fixed(58), () => {
    for (key, action) in keys {
      ui.row(() => {
        ui.label(key, style: Style { bold: true }, width: :fixed(7))
        ui.label(action)
      })
    }

    if [tui.Key.escape, :enter, :char('?'), :char('q')].any(key => ui.is_pressed(key)) {
      state.dialog = none
    }
  })
}

fn go_to(edit state: App, analysis: Analysis, typed: Str, is_unknown: Bool) {
  ui.dialog("go to", "Go to an object", () => {
    var text = Text(typed)
    is_entered = ui.text_input("id", edit text, placeholder: "its ID")
    if text != typed { state.dialog = :go_to(text, false) }
    if is_entered { state.go_to(analysis, text) }
    if is_unknown { ui.label("No object has that ID.", style: ui.theme().error) }
    if ui.is_pressed(:escape) { state.dialog = none }
  })
}
