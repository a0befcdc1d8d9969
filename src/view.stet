// What the screen shows, and what each key does.
import bytes { encode_to, try_decode }
import printf
import extra/term_ui as ui
import extra/tui { Run, Style }
import ./analysis { Analysis }
import ./app { App }
import ./cells { bytes_text, muted, objects_text }
import ./cut_list
import ./dialogs
import ./object_lists
import ./object_page
import ./panels { Controls, Panel }
import ./snapshot { program }
import ./tables { Widths }
import ./trial { Trial }
import ./type_list

// This runs again after every key, so the state changes only inside a handler.
pub fn show(edit state: App, widths: Widths) {
  analysis = state.trial.analysis
  summary(analysis)
  cut_summary(state.trial)
  var controls = Controls { selected: state.page.selected }
  ui.with_size((columns, rows) => { controls = page(Panel(state, widths, columns, rows)) })
  state.select(controls.selected)
  if state.page.search() is not none {
    handle_search_keys(edit state, controls)
  } else {
    handle_keys(edit state, analysis)
  }

  key_help(state)
  dialogs.show(edit state, analysis)
}

fn page(panel: Panel) -> Controls {
  match panel.page.listing {
    :holdings(holder, rows) => object_lists.holdings(panel, holder, rows)
    :instances(type_id, rows) => object_lists.instances(panel, type_id, rows)
    :unreachable(rows) => object_lists.unreachable(panel, rows)
    :types(search, rows, total) => type_list.show(panel, search, rows, total)
    :object(id, tab, rows) => object_page.show(panel, id, tab, rows)
    :cuts(rows) => cut_list.show(panel, rows)
  }
}

// The help is blank behind the box of names. It keeps its height, or the list would scroll.
fn key_help(state: App) {
  ui.with_state("help", "height", 1, try_decode<Int>, encode_to<Int>, (edit height) => {
    if state.dialog == :names {
      return ui.column(height: :fixed(height), () => {})
    }

    ui.with_size(height: :fit, (_, lines) => {
      height = lines
      ui.key_help()
    })
  })
}

fn summary(analysis: Analysis) {
  totals = [
    objects_text(analysis.heap.object_count()),
    "{printf.format_size(analysis.retained(program), :binary)} reachable",
    "{printf.format_size(analysis.unreachable_size(), :binary)} unreachable",
  ]
  title = Run { text: " What Holds This Memory  ", style: Style { bold: true } }
  ui.styled_text([title, Run { text: totals.join(" · "), style: muted }], wraps: false)
}

fn cut_summary(trial: Trial) {
  count = trial.analysis.heap.cuts.size
  if count == 0 { return }
  freed = "{bytes_text(trial.freed_size())} in {objects_text(trial.freed_count())}"
  ui.label(" {count.with_noun("cut frees", "cuts free")} {freed}", style: Style { color: :green })
}

// The search line takes the letters, and the table takes the keys that select a row.
fn handle_search_keys(edit state: App, controls: Controls) {
  if controls.new_search is some(text) { state.open(:types(text)) }
  if controls.is_entered and state.page.selected_item() is some(:type_id(type_id)) {
    state.open(:instances(type_id))
  }

  if ui.is_pressed(:escape, help: "back") { state.go_back() }
}

fn handle_keys(edit state: App, analysis: Analysis) {
  if state.page.listing is :object(_, _, _) and ui.is_pressed(:tab, help: "next") {
    state.next_tab()
  }

  if state.page.selected_object() is some(id) {
    if ui.is_pressed(:enter, help: "open") { state.open(:object(id, :chain)) }
    if ui.is_pressed(:right, help: "descend") { state.descend(id) }
    if analysis.is_reachable(id) and ui.is_pressed(:char('f')) { state.filter_like(id) }
    if ui.is_pressed(:char('s')) { state.show_in_tree(id) }
  }

  if state.page.selected_item() is some(:type_id(type_id)) {
    if ui.is_pressed(:enter, help: "list its objects") or ui.is_pressed(:right) {
      state.open(:instances(type_id))
    }
  }

  if ui.is_pressed(:left, help: "back") or is_backspace_pressed() { state.go_up_or_back() }
  if ui.is_pressed(:escape) { state.go_back() }
  if ui.is_pressed(:char('t'), help: "types") { state.open(:types(none)) }
  search_help = if state.page.listing is :types(_, _, _) { "search" } else { "" }
  if ui.is_pressed(:char('/'), help: search_help) { state.open(:types("")) }
  if ui.is_pressed(:char('u')) { state.open(:unreachable) }
  if ui.is_pressed(:char('c')) { state.open(:cuts) }
  if ui.is_pressed(:char('i')) { dialogs.open_names(edit state, analysis.heap) }
  if ui.is_pressed(:char('g')) { state.dialog = :go_to("", false) }
  if ui.is_pressed(:char('?'), help: "all keys") { state.dialog = :keys }
  if ui.is_pressed(:char('q'), help: "quit") { ui.quit() }

  // These come last, since they leave `analysis` out of date.
  if ui.is_pressed(:char('x')) { state.toggle_selected() }
  if ui.is_pressed(:char('z')) { state.restore_latest() }
}

// Some terminals send Backspace as Ctrl-H.
fn is_backspace_pressed() -> Bool {
  ui.is_pressed(:backspace) or ui.is_pressed(:char('h'), mods: :ctrl)
}
