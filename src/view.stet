// What the screen shows, and what each key does.
import extra/term_ui as ui
import extra/tui { Style }
import ./app { App }
import ./readout

const warning = Style { color: :red, bold: true }

// This runs again after every key, so the state is only changed inside a handler.
pub fn show(edit app: App) {
  measurements(app)
  if ui.is_pressed(:char('q'), help: "quit") { ui.quit() }
  ui.key_help()
}

fn measurements(app: App) {
  ui.panel(
    "Measurements",
    () => for reading in readout.readings(app.measured) {
      titled(reading.title, reading.value, if reading.is_warning { warning } else { Style {} })
    },
  )
}

// A row with a title on the left and a value on the right.
fn titled(title: Str, value: Str, style: Style) {
  ui.row(style: style, () => {
    ui.label(title)
    ui.label(value, align: :right, width: :fill)
  })
}
