// bottle
//
// Shapes a perfume bottle on the terminal.
import cli
import io
import screen_io { ScreenIo }
import terminal
import extra/term_ui as ui
import ./app { App }
import ./design { Design }
import ./sheet
import ./view

// Shapes a perfume bottle.
data Options is cli.Cli {}

// How long the program has to finish after a signal such as SIGTERM.
const time_to_stop = 5s

// Takes over the terminal, runs the view until it ends, and then puts the terminal back.
fn run_on_screen(edit app: App) -> ui.Ending {
  (ending, received) = terminal.full_screen(time_to_stop, screen => with ScreenIo = screen.io() {
    ui.run(
      edit app,
      ui.Options { uses_mouse: false },
      (edit draft, edit provider) => with ui.View = edit provider { view.show(edit draft) },
    )
  })

  // If a signal stopped the program, it exits by that signal once main has returned.
  if received is some(signal) { Signals.exit_with_signal(signal) }
  ending
}

fn main() -> u8 {
  _ = cli.read<Options>("bottle") catch e { return cli.report(e) }
  var app = App.new()
  ending = run_on_screen(edit app) catch e {
    return io.report(1, "bottle: can't use the terminal: {e}")
  }

  if ending is :interrupted { return 130 }  // As a shell reports Ctrl-C.
  if app.exit == :print { print_sheet(app.design) } else { 0 }
}

fn print_sheet(drawn: Design) -> u8 {
  io.write_stdout(sheet.text(drawn)) catch e { return io.report(1, "bottle: can't print: {e}") }
  0
}
