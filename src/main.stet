// whatholds SNAPSHOT
//
// Loads a memory snapshot, and explores it on the terminal until the user quits.
import cli
import io
import screen_io { ScreenIo }
import terminal
import extra/term_ui as ui
import ./app { App }
import ./format
import ./tables { Widths }
import ./trial { Trial }
import ./type_ahead
import ./view

// Shows which objects in a memory snapshot keep others alive.
data Options { file: cli.File }

Options is cli.Cli { file as "SNAPSHOT" }

// How long the program has to finish after a signal such as SIGTERM.
const time_to_stop = 5s

// Takes over the terminal, runs the view until it ends, and then puts the terminal back.
fn explore(take trial: Trial) -> ui.Ending {
  widths = Widths.of(trial.analysis)
  var state = App.new(trial)
  (ending, received) = terminal.full_screen(time_to_stop, screen => with ScreenIo = screen.io() {
    type_ahead.run(edit state, (edit draft, edit provider) => with ui.View = edit provider {
      view.show(edit draft, widths)
    })
  })

  // If a signal stopped the program, it exits by that signal once main has returned.
  if received is some(signal) { Signals.exit_with_signal(signal) }
  ending
}

fn main() -> u8 {
  options = cli.read<Options>("whatholds") catch e { return cli.report(e) }
  heap = format.parse(io.read(options.file.path())) catch e {
    return io.report(1, "whatholds: {e}")
  }

  ending = explore(Trial.of(heap)) catch e {
    return io.report(1, "whatholds: can't use the terminal: {e}")
  }

  match ending {
    :quit => 0
    :interrupted => 130  // as a shell reports Ctrl-C
  }
}
