// What the screen shows.
import extra/term_ui as ui
import extra/tui { Run, Style }
import ./app { App, Focus }
import ./drawing
import ./keys
import ./readout
import ./settings { Setting }
import ./units { length_text, volume_text }

const side_columns = 34
const warning = Style { color: :red, bold: true }
const success = Style { color: :green }

// This runs again after every key, so the state is only changed inside a handler.
pub fn show(edit app: App) {
  ui.row(height: :fill, () => {
    ui.panel(drawing_title(app), width: :fill, border_style: border(app, :points), () => {
      ui.canvas((edit frame) => drawing.draw(edit frame, app))
    })

    ui.column(width: :fixed(side_columns), () => {
      measurements(app)
      setting_list(app)
    })
  })

  status_line(app)
  hints(match app.focus {
    :points => "←↑↓→ move|Space next point|a add|x remove|Tab next outline, settings"
    :settings => "↑↓ choose|←→ change|Tab outlines"
  })

  hints("f fit|c section|z step|u undo|q quit")

  ui.intercept_keys(event => {
    :key(key, :plain) = event else return false
    if key is :char('q') { ui.quit() } else { keys.press(edit app, key) }
    true
  })
}

fn drawing_title(app: App) -> Str {
  match (app.focus, app.surface) {
    (:points, :outer) => "Outer outline"
    (:points, :inner) => "Inner outline"
    (:settings, _) => "Bottle"
  }
}

fn border(app: App, focus: Focus) -> Style {
  if app.focus == focus { ui.theme().focus } else { Style {} }
}

fn status_line(app: App) {
  if app.notice is some(notice) {
    return ui.text(notice.text, style: if notice.is_warning { warning } else { success })
  }

  ui.label(match app.focus {
    :points => {
      point = app.points()[app.index]
      place = "{length_text(point.half_width)} mm from the axis, {length_text(point.height)} mm up"
      "Point {app.index + 1} of {app.points().size}: {place}. Step {length_text(app.step.length)} mm."
    }
    :settings => {
      needed = volume_text(app.design.needed_capacity())
      "The label and its headspace need {needed} ml. The step is {app.step.name}."
    }
  })
}

// A line of keys, each followed by what it does, with bars between them.
fn hints(line: Str) {
  ui.styled_text(line.split('|').list().flat_map(hint => {
    (key, action) = hint.cut(' ')
    [
      Run { text: key, style: Style { bold: true } },
      Run { text: " {action else ""}  ", style: Style { dim: true } },
    ]
  }))
}

fn setting_list(app: App) {
  ui.panel("Settings", height: :fill, border_style: border(app, :settings), () => {
    for setting in Setting.all {
      is_selected = app.focus is :settings and setting == app.setting
      is_unused = setting is :oval_depth and app.design.bottle.outside.section is not :oval
      value = setting.value_text(app.design)
      shown = if is_selected { "◂ {value} ▸" } else { value }
      titled(setting.title, shown, Style { reverse: is_selected, dim: is_unused })
    }
  })
}

fn measurements(app: App) {
  ui.panel(
    "Measurements",
    () => for reading in readout.readings(app.design, app.measured) {
      titled(reading.title, reading.value, if reading.is_warning { warning } else { Style {} })
    },
  )
}

// A row with a title on the left and a value on the right.
fn titled(title: Str, value: Str, style: Style) {
  ui.row(style: style, () => {
    ui.label(title)
    ui.label(value, align: :right, width: :fill)
  })
}
