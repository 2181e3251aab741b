// What the screen shows.
import extra/term_ui as ui
import extra/tui { Run, Style }
import ./app { App, Dialog, Focus }
import ./design { Design }
import ./drawing
import ./file { Found, Replaces, SaveOutcome }
import ./keys
import ./range { Member }
import ./range_view
import ./readout
import ./settings { Setting }
import ./size_notes
import ./units { label_text, length_text, rounded_up_text, volume_text }

const side_columns = 34
const border_rows = 2
const warning = Style { color: :red, bold: true }
const success = Style { color: :green }

// This runs again after every key, so the state is only changed inside a handler.
pub fn show(edit app: App, save: fn(Design, Replaces) -> SaveOutcome, look: fn() -> Found) {
  if app.range is some(screen) { range_view.show(screen, app.design.label) } else { workbench(app) }
  status_line(app)
  hints(match app.focus {
    _ if app.range is not none => "↑↓ choose|←→ change its label|a add|x remove|Esc back"
    :points => "←↑↓→ move|Space next point|a add|x remove|Tab next outline, settings"
    :settings => "↑↓ choose|←→ change|Tab outlines"
  })

  hints("f fit|c section|r range|z step|u undo|s save|p print|? help|q quit")
  if app.dialog is some(open) { dialog(open) }

  ui.intercept_keys(event => {
    :key(key, mods) = event else return false
    if mods is not :plain {
      // This is the "any other key" that closes the question on overwriting, though it closes no
      // other dialog. It's passed on, so that Ctrl-C still leaves.
      if app.dialog is some(:overwrite(_)) { app.close_dialog() }
      return false
    }

    keys.press(edit app, key, save, look)
    if app.exit is not none { ui.quit() }
    true
  })
}

fn dialog(open: Dialog) {
  match open {
    :help => help()
    :unsaved(exit) => ui.dialog("unsaved", "Save your changes before leaving?", () => {
      unsaved = if exit is :print { "print without saving" } else { "discard them" }
      hints("s save|d {unsaved}|Esc stay")
    })
    :overwrite(_) => ui.dialog("changed", "The file has changed. Overwrite it?", () => {
      ui.text("Something else has written to it. Your design isn't saved yet.")
      hints("o overwrite|Esc or any other key leaves it")
    })
  }
}

fn help() {
  ui.dialog("help", "Keys. Press any to go back", width: :fixed(70), () => {
    for (names, action) in keys.help {
      ui.row(() => {
        ui.label(names, style: Style { bold: true }, width: :fixed(19))
        ui.label(action)
      })
    }
  })
}

fn workbench(app: App) {
  ui.row(height: :fill, () => {
    ui.panel(drawing_title(app), width: :fill, border_style: border(app, :points), () => {
      ui.canvas((edit frame) => drawing.draw(edit frame, app))
    })

    ui.column(width: :fixed(side_columns), () => {
      measurements(app)
      setting_list(app)
    })
  })
}

fn drawing_title(app: App) -> Str {
  match (app.focus, app.surface) {
    (:points, :outer) => "Outer outline"
    (:points, :inner) => "Inner outline"
    (:settings, _) => "Bottle"
  }
}

fn border(app: App, focus: Focus) -> Style {
  if app.focus == focus { ui.theme().focus } else { Style {} }
}

fn status_line(app: App) {
  if app.notice is some(notice) {
    return ui.text(notice.text, style: if notice.is_warning { warning } else { success })
  }

  ui.text(match app.focus {
    _ if app.range is some(screen) => size_status(app, screen.members[screen.selected])
    :points => point_status(app)
    :settings => setting_status(app)
  })
}

fn point_status(app: App) -> Text {
  point = app.points()[app.index]
  place = "{length_text(point.half_width)} mm from the axis, {length_text(point.height)} mm up"
  "Point {app.index + 1} of {app.points().size}: {place}. Step {length_text(app.step.length)} mm."
}

// This repeats the setting, since a very short screen has no room for the list.
fn setting_status(app: App) -> Text {
  setting = "{app.setting.title}: {app.setting.value_text(app.design)}"
  needed = app.design.needed_capacity()
  needs = if app.design.pump.is_on {
    "Label, headspace and pump need {rounded_up_text(needed)} ml"
  } else {
    "Label and headspace need {volume_text(needed)} ml"
  }

  "{setting}. {needs}. Step {app.step.name}."
}

fn size_status(app: App, member: Member) -> Text {
  origin = size_notes.origin(member.design, app.design)
  cautions = size_notes.cautions(member)
  rest = if cautions.is_empty() {
    "Step {label_text(app.step.volume)} ml."
  } else {
    cautions.join(" ")
  }

  "{label_text(member.design.label)} ml, {origin}. {rest}"
}

// A line of keys, each followed by what it does, with bars between them.
fn hints(line: Str) {
  ui.styled_text(line.split('|').list().flat_map(hint => {
    (key, action) = hint.cut(' ')
    [
      Run { text: key, style: Style { bold: true } },
      Run { text: " {action else ""}  ", style: Style { dim: true } },
    ]
  }))
}

// If there isn't room for them all, the list scrolls as far as the chosen one.
fn setting_list(app: App) {
  ui.with_size((_, rows) => {
    count = (rows - border_rows).clamp(1, Setting.all.size)
    first = max(Int(app.setting) + 1 - count, 0)
    title = if count == Setting.all.size {
      "Settings"
    } else {
      "Settings, {first + 1} to {first + count} of {Setting.all.size}"
    }

    ui.panel(title, height: :fill, border_style: border(app, :settings), () => {
      for setting in Setting.all[first..first + count] { setting_row(app, setting) }
    })
  })
}

fn setting_row(app: App, setting: Setting) {
  is_selected = app.focus is :settings and setting == app.setting
  value = setting.value_text(app.design)
  shown = if is_selected { "◂ {value} ▸" } else { value }
  titled(setting.title, shown, Style { reverse: is_selected, dim: setting.is_unused(app.design) })
}

fn measurements(app: App) {
  ui.panel(
    "Measurements",
    () => for reading in readout.readings(app.design, app.measured) {
      titled(reading.title, reading.value, if reading.is_warning { warning } else { Style {} })
    },
  )
}

// A row with a title on the left and a value on the right.
fn titled(title: Str, value: Str, style: Style) {
  ui.row(style: style, () => {
    ui.label(title)
    ui.label(value, align: :right, width: :fill)
  })
}
