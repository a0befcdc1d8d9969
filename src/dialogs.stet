// The dialogs: the list of keys, the selected row's full names, and which object to go to.
import unicode
import extra/term_ui as ui
import extra/tui { Run, Style }
import ./app { App }
import ./cells { without_tabs }
import ./snapshot { Link, ObjectId, Snapshot, program }

const keys: List<(Text, Text)> = [
  ("↑ ↓", "Select a row (also PgUp, PgDn, Home and End)"),
  ("→", "Descend into what the selected object holds"),
  ("←", "Go up a level, or back"),
  ("Esc", "Go back to the page before"),
  ("Enter", "Open the selected object, and see its chain"),
  ("Tab", "On an open object, see its other references"),
  ("i", "Show the selected row's names in full"),
  ("t", "List the types"),
  ("/", "Search the types"),
  ("f", "Filter by the selected object's type"),
  ("s", "Show the selected object in the tree"),
  ("g", "Go to an object by its ID"),
  ("u", "List the unreachable objects"),
  ("x", "Cut the selected reference, or restore it"),
  ("z", "Restore the latest cut"),
  ("c", "List the cuts, and what each one saves"),
  ("q", "Quit"),
]

pub fn show(edit state: App) {
  shown = copy state.dialog else return
  match shown {
    :keys => key_list(edit state)
    :names => name_box(edit state)
    :go_to(typed, is_unknown) => go_to(edit state, typed, is_unknown)
  }
}

fn key_list(edit state: App) {
  ui.dialog("keys", "Keys", width: :fixed(58), () => {
    ui.scroll("lines", height: :fit, () => {
      for (key, action) in keys {
        ui.row(() => {
          ui.label(key, style: Style { bold: true }, width: :fixed(7))
          ui.text(action, width: :fill)
        })
      }
    })

    if [tui.Key.escape, :enter, :char('?'), :char('q')].any(key => ui.is_pressed(key)) {
      state.dialog = none
    }
  })
}

data Name { label: Text, text: Text }

// Opens the box of full names, unless it would be empty.
pub fn open_names(edit state: App) {
  if not selected_names(state).is_empty() { state.dialog = :names }
}

fn selected_names(state: App) -> List<Name> {
  heap = state.trial.analysis.heap
  if state.page.selected_item() is some(:type_id(type_id)) {
    return [Name { label: "Type", text: heap.type_names[type_id] }]
  }

  if state.page.listing is :cuts(_) and state.page.selected_item() is some(:link(cut)) {
    return cut_names(heap, cut)
  }

  var names = if state.page.selected_object() is some(id) { object_names(heap, id) } else { [] }
  if state.page.listing is :object(open, _, links) {
    link = links.get(state.page.selected) else return object_names(heap, open)
    names.append(reference_names(heap, link))
  }

  names
}

fn cut_names(heap: Snapshot, cut: Link) -> List<Name> {
  source: List<Name> = if cut.source == program {
    [Name { label: "From", text: "root" }]
  } else {
    object_names(heap, cut.source, "From: ")
  }

  reference_names(heap, cut) + source + object_names(heap, cut.target, "To: ")
}

fn reference_names(heap: Snapshot, link: Link) -> List<Name> {
  name = heap.reference(link).name
  if name.is_empty() { [] } else { [Name { label: "Reference", text: name }] }
}

fn object_names(heap: Snapshot, id: ObjectId, prefix: Str = "") -> List<Name> {
  [
    Name { label: "{prefix}Type", text: heap.type_name_of(id) },
    Name { label: "{prefix}ID", text: heap.objects[id].name },
  ]
}

fn name_box(edit state: App) {
  names = selected_names(state)
  ui.dialog("names", "Full names", width: :fill, () => {
    ui.with_size(height: :fit, (width, _) => {
      var lines = List<Run>()
      for name in names {
        lines.push(Run { text: name.label, style: Style { bold: true } })

        // The last cell is the scroll bar's.
        for text in wrapped(without_tabs(name.text), width - 1) { lines.push(Run { text }) }
      }

      ui.scroll_list("lines", lines.size, height: :at_most(lines.size), at => {
        ui.label(lines[at].text, style: lines[at].style)
      })
    })

    if ui.is_pressed(:escape) or ui.is_pressed(:char('i')) { state.dialog = none }
  })
}

// Breaks a name where each line is full. Breaking at words, as ui.text does, would hide its spaces.
fn wrapped(name: Str, width: Int) -> List<Text> {
  claim result.join("") == name

  var lines = List<Text>(), line = "", used = 0, rest = name
  while not rest.is_empty() {
    invariant lines.join("") + line + rest == name

    character = unicode.first_graphemes(rest, 1)
    needed = tui.display_width(character)
    if used + needed > width {
      lines.push(replace(edit line, ""))
      used = 0
    }

    line.add(character)
    used += needed
    rest = rest[character.size..]
  }

  lines.push(line)
  lines
}

expect wrapped("ab  c型e\u{301}", 3) == ["ab ", " c", "型e\u{301}"]

fn go_to(edit state: App, typed: Str, is_unknown: Bool) {
  ui.dialog("go to", "Go to an object", () => {
    var text = Text(typed)
    is_entered = ui.text_input("id", edit text, placeholder: "its ID")
    if text != typed { state.dialog = :go_to(text, false) }
    if is_entered { state.go_to(text) }
    if is_unknown { ui.label("No object has that ID.", style: ui.theme().error) }
    if ui.is_pressed(:escape) { state.dialog = none }
  })
}
