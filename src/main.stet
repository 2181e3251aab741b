// bottle [FILE] [--print]
//
// Shapes a perfume bottle on the terminal, or prints the dimensions of one that was saved.
import cli
import io
import screen_io { ScreenIo }
import terminal
import extra/term_ui as ui
import ./app { App }
import ./design { Design }
import ./file
import ./sheet
import ./view

// Shapes a perfume bottle. The design is kept in FILE, or else in bottle.json.
data Options {
  file: cli.File?,
  print: Bool,  // print the saved design's dimensions, and don't open the screen
}

Options is cli.Cli { file as "FILE" }

// The only way to change a file is the one that looks first at what it holds.
claim never uses files except [files.read, file.save]

// A sheet only counts as saved if its design was read from the file, and not before the screen
// closed.
claim before sheet.text(drawn, is_saved) {
  if run_on_screen called {
    last file.holds(from, checked) returned is_held
      and checked == drawn
      and is_saved == is_held
      and after run_on_screen(_, path) returned _ { file.holds called and from == path }
  } else {
    is_saved and last file.load(_) returned loaded and loaded.0 == drawn
  }
}

// How long the program has to finish after a signal such as SIGTERM.
const time_to_stop = 5s

// Takes over the terminal, runs the view until it ends, and then puts the terminal back.
fn run_on_screen(edit app: App, path: Path) -> ui.Ending {
  options = ui.Options { uses_mouse: false }
  (ending, received) = terminal.full_screen(time_to_stop, screen => with ScreenIo = screen.io() {
    ui.run(edit app, options, (edit draft, edit provider) => with ui.View = edit provider {
      view.show(
        edit draft,
        (drawn, replaces) => file.save(path, drawn, replaces),
        () => file.look(path),
      )
    })
  })

  // If a signal stopped the program, it exits by that signal once main has returned.
  if received is some(signal) { Signals.exit_with_signal(signal) }
  ending
}

fn print_sheet(drawn: Design, is_saved: Bool) -> u8 {
  proved require drawn.flaw() is none

  io.write_stdout(sheet.text(drawn, is_saved)) catch e {
    return io.report(1, "bottle: can't print: {e}")
  }

  0
}

fn main() -> u8 {
  options = cli.read<Options>("bottle") catch e { return cli.report(e) }
  path: Path = if options.file is some(named) { named.path() } else { "bottle.json" }
  (saved, seen) = file.load(path) catch e { return io.report(1, "bottle: {e.message}") }
  if options.print {
    drawn = saved else return io.report(1, "bottle: there's no design in {path}")
    return print_sheet(drawn, is_saved: true)
  }

  var app = App.new(saved else Design.starter(), seen)
  ending = run_on_screen(edit app, path) catch e {
    return io.report(1, "bottle: can't use the terminal: {e}")
  }

  if ending is :interrupted { return 130 }  // As a shell reports Ctrl-C.
  if app.exit == :print { print_sheet(app.design, file.holds(path, app.design)) } else { 0 }
}
