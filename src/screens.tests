// What the tests of the screen share. A Session runs the view with no terminal.
import extra/term_ui as ui
import extra/tui { Frame }
import ./app { App }
import ./design { Design }
import ./file { Found, Replaces, SaveOutcome }
import ./settings { Setting }
import ./view

pub const up = "\x1b[A"
pub const down = "\x1b[B"
pub const right = "\x1b[C"
pub const left = "\x1b[D"
pub const page_up = "\x1b[5~"
pub const page_down = "\x1b[6~"
pub const delete = "\x1b[3~"
pub const shift_tab = "\x1b[Z"

// The keys that go from the outer outline and the first setting to this one.
pub fn choosing(setting: Setting) -> Text { "\t\t{down.repeat(Int(setting))}" }

fn pretend_to_save(_drawn: Design, _replaces: Replaces) -> SaveOutcome { :saved(:missing) }

fn pretend_to_look() -> Found { :seen(:missing) }

// Presses these keys, and returns what's then on the screen.
pub fn play(edit app: App, edit session: ui.Session, keys: Str) -> Frame {
  session.send_keys(keys)
  session.render((edit provider) => with ui.View = edit provider {
    view.show(edit app, pretend_to_save, pretend_to_look)
  })
}

pub fn frame_after(keys: Str, opened: Design, columns: Int = 80, rows: Int = 24) -> Frame {
  var app = App.new(opened), session = ui.Session.new((columns, rows))
  play(edit app, edit session, keys)
}

pub fn single_spaced(text: Str) -> Text { text.words().list().join(" ") }

// Returns the text on an 80 by 24 screen after these keys, with each run of spaces made into one.
pub fn screen_after(keys: Str, opened: Design = Design.starter()) -> Text {
  single_spaced(frame_after(keys, opened).text())
}

// Returns the notice that's under the two panels, which may take more than one line.
pub fn notice_after(keys: Str, opened: Design) -> Text {
  lines = frame_after(keys, opened).text().lines()
  panels_end = lines.find_last_where(line => line.starts_with("╰")) else panic("there's no panel")
  hints_start = lines.find_where(line => line.contains("Tab ")) else panic("there are no hints")
  single_spaced(lines[panels_end + 1..hints_start].join(" "))
}
