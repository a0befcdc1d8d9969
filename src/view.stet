// The whole screen: the summary, the page, the help line and any box.
import bytes { encode_to, try_decode }
import printf
import extra/term_ui as ui
import extra/tui { Run, Style }
import ./analysis { Analysis }
import ./app { App }
import ./cells { bytes_text, muted, objects_text }
import ./cut_list
import ./dialogs
import ./object_lists
import ./object_page
import ./panels { Controls, Panel }
import ./shortcuts
import ./snapshot { program }
import ./tables { Widths }
import ./trial { Trial }
import ./type_list

// This runs again after every key, so the state changes only inside a handler.
pub fn show(edit state: App, widths: Widths) {
  summary(state.trial.analysis)
  cut_summary(state.trial)
  var controls = Controls { selected: state.page.selected }
  ui.with_size((columns, rows) => { controls = page(Panel(state, widths, columns, rows)) })
  shortcuts.handle(edit state, controls)
  help_line(state)
  dialogs.show(edit state)
}

fn page(panel: Panel) -> Controls {
  match panel.page.listing {
    :holdings(holder, rows) => object_lists.holdings(panel, holder, rows)
    :instances(type_id, rows) => object_lists.instances(panel, type_id, rows)
    :unreachable(rows) => object_lists.unreachable(panel, rows)
    :types(search, rows, total) => type_list.show(panel, search, rows, total)
    :object(id, tab, rows) => object_page.show(panel, id, tab, rows)
    :cuts(rows) => cut_list.show(panel, rows)
  }
}

// The help is blank behind every box, since the page's keys don't work then. If it had wrapped, it
// shrinks to one line, and the list above it grows and may scroll. The box of names has to leave
// the list exactly as it was, so behind that one the help keeps its height.
fn help_line(state: App) {
  ui.with_state("help", "height", 1, try_decode<Int>, encode_to<Int>, (edit height) => {
    if state.dialog == :names {
      return ui.column(height: :fixed(height), () => {})
    }

    ui.with_size(height: :fit, (_, lines) => {
      height = lines
      ui.key_help()
    })
  })
}

fn summary(analysis: Analysis) {
  totals = [
    objects_text(analysis.heap.object_count()),
    "{printf.format_size(analysis.retained(program), :binary)} reachable",
    "{printf.format_size(analysis.unreachable_size(), :binary)} unreachable",
  ]
  title = Run { text: " What Holds This Memory  ", style: Style { bold: true } }
  ui.styled_text([title, Run { text: totals.join(" · "), style: muted }], wraps: false)
}

fn cut_summary(trial: Trial) {
  count = trial.analysis.heap.cuts.size
  if count == 0 { return }
  freed = "{bytes_text(trial.freed_size())} in {objects_text(trial.freed_count())}"
  ui.label(" {count.with_noun("cut frees", "cuts free")} {freed}", style: Style { color: :green })
}
