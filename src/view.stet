// What the screen shows.
import extra/term_ui as ui
import extra/tui { Run, Style }
import ./app { App }
import ./drawing
import ./keys
import ./readout
import ./units { length_text }

const side_columns = 34
const warning = Style { color: :red, bold: true }

// This runs again after every key, so the state is only changed inside a handler.
pub fn show(edit app: App) {
  ui.row(height: :fill, () => {
    ui.panel(drawing_title(app), width: :fill, () => {
      ui.canvas((edit frame) => drawing.draw(edit frame, app))
    })

    ui.column(width: :fixed(side_columns), () => measurements(app))
  })

  status_line(app)
  hints([
    ("←↑↓→", "move"),
    ("Space", "next point"),
    ("Tab", "other outline"),
    ("u", "undo"),
    ("q", "quit"),
  ])

  ui.intercept_keys(event => {
    :key(key, :plain) = event else return false
    if key is :char('q') { ui.quit() } else { keys.press(edit app, key) }
    true
  })
}

fn drawing_title(app: App) -> Str {
  match app.surface {
    :outer => "Outer outline"
    :inner => "Inner outline"
  }
}

fn status_line(app: App) {
  if app.notice is some(notice) {
    return ui.text(
      notice.text,
      style: if notice.is_warning { warning } else { Style { color: :green } },
    )
  }

  point = app.points()[app.index]
  place = "{length_text(point.half_width)} mm from the axis, {length_text(point.height)} mm up"
  step = "Step {length_text(app.step.length)} mm."
  ui.label("Point {app.index + 1} of {app.points().size}: {place}. {step}")
}

// A line of keys, each with what it does.
fn hints(pairs: [(Str, Str)]) {
  ui.styled_text(pairs.flat_map(((key, action)) => [
    Run { text: key, style: Style { bold: true } },
    Run { text: " {action}  ", style: Style { dim: true } },
  ]))
}

fn measurements(app: App) {
  ui.panel(
    "Measurements",
    () => for reading in readout.readings(app.design, app.measured) {
      titled(reading.title, reading.value, if reading.is_warning { warning } else { Style {} })
    },
  )
}

// A row with a title on the left and a value on the right.
fn titled(title: Str, value: Str, style: Style) {
  ui.row(style: style, () => {
    ui.label(title)
    ui.label(value, align: :right, width: :fill)
  })
}
