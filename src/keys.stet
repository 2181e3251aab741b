// What each key does.
import extra/tui { Key }
import ./app { App, Dialog }
import ./design { Design }
import ./file { Found, Replaces, SaveOutcome }
import ./key_rule { is_answered }
import ./section_rule { is_next_section }

pub const help: List<(Text, Text)> = [
  ("Tab", "outer outline, inner outline, settings"),
  ("← ↑ ↓ →  h k j l", "move the point, or choose and change a row"),
  ("Space ]  [", "select the point above, or below"),
  ("a  x", "add or remove a point, or a size in the range"),
  ("z", "step by 1, 0.1 or 5 mm, and 5, 0.5 or 50 ml or g"),
  ("c", "round, oval or square cross section"),
  ("f", "fit the cavity to the label and its headspace"),
  ("r", "show the range of sizes, or go back"),
  ("u  U", "undo, redo"),
  ("s", "save"),
  ("p", "leave, and print every size's dimensions"),
  ("q", "quit"),
]

pub fn press(
  edit app: App,
  key: Key,
  save: fn(Design, Replaces) -> SaveOutcome,
  look: fn() -> Found,
) {
  // f fits the cavity on every screen, unless it's closing the help or a question.
  claim if key is :char('f') and old app.dialog is none {
    app.notice is some(notice)
      and is_answered(app.design, notice, old app.design, old app.measured.thinnest)
  }

  // c, and left and right on the cross section's row, choose the next section and do nothing else.
  spec steps = section_steps(old app, key)
  claim if steps != 0 {
    is_next_section(app.design, app.notice, old app.design, steps)
  }

  // Only a d in answer to the question leaves behind a design that isn't in its file, unless it's a
  // new one that's neither changed nor saved.
  claim if old app.exit is none and app.exit is not none {
    (key is :char('d') and old app.dialog is some(:unsaved(_)))
      or (not app.has_unsaved_changes()
        and (app.seen is :missing
          or App.save called
          or any App.leave(_, _, found) returned _ { found == :seen(app.seen) }))
  }

  // A save only replaces what the program has seen, unless o answers the question about that.
  claim before App.save(_, replaces, _, _) {
    match replaces {
      :only(seen) => seen == old app.seen
      :anything => key is :char('o') and old app.dialog is some(:overwrite(_))
    }
  }

  app.notice = none
  if app.dialog is some(dialog) { return answer(edit app, dialog, key, save) }
  match key {
    :char('s') => app.save(:only(app.seen), none, save)
    :char('c') => app.adjust(:section, 1)
    :char('f') => app.fit_cavity()
    :char('z') => app.next_step()
    :char('u') => app.undo()
    :char('U') => app.redo()
    :char('?') => app.open_help()
    :char('p') => app.leave(:print, look())
    :char('q') => app.leave(:quit, look())
    _ if app.range is not none => plan_range(edit app, key)
    :char('r') => app.open_range()
    :tab => app.next_focus()
    else => match app.focus {
      :points => shape(edit app, key)
      :settings => choose(edit app, key)
    }
  }
}

// Which way this key goes round the cross sections, or 0 if it doesn't.
spec fn section_steps(app: App, key: Key) -> Int {
  is_on_row = app.range is none and app.focus is :settings and app.setting is :section
  match key {
    _ if app.dialog is not none => 0
    :char('c') => 1
    :right | :char('l') if is_on_row => 1
    :left | :char('h') if is_on_row => -1
    else => 0
  }
}

// A key that isn't one of the dialog's answers only closes it.
fn answer(edit app: App, dialog: Dialog, key: Key, save: fn(Design, Replaces) -> SaveOutcome) {
  match (dialog, key) {
    (:unsaved(exit), :char('s')) => app.save(:only(app.seen), exit, save)
    (:unsaved(exit), :char('d')) => app.leave_unsaved(exit)
    (:overwrite(exit), :char('o')) => app.save(:anything, exit, save)
    else => app.close_dialog()
  }
}

fn choose(edit app: App, key: Key) {
  match key {
    :left | :char('h') => app.adjust(app.setting, -1)
    :right | :char('l') => app.adjust(app.setting, 1)
    :up | :char('k') => app.select_setting(-1)
    :down | :char('j') => app.select_setting(1)
    else => {}
  }
}

fn shape(edit app: App, key: Key) {
  match key {
    :left | :char('h') => app.move_point(-1, 0)
    :right | :char('l') => app.move_point(1, 0)
    :up | :char('k') => app.move_point(0, 1)
    :down | :char('j') => app.move_point(0, -1)
    :char(' ') | :char(']') | :page_up => app.select_point(1)
    :char('[') | :page_down => app.select_point(-1)
    :char('a') => app.add_point()
    :char('x') | :delete => app.remove_point()
    else => {}
  }
}

fn plan_range(edit app: App, key: Key) {
  match key {
    :left | :char('h') => app.adjust_size(-1)
    :right | :char('l') => app.adjust_size(1)
    :up | :char('k') => app.select_size(-1)
    :down | :char('j') => app.select_size(1)
    :char('a') => app.add_size()
    :char('x') | :delete => app.remove_size()
    :char('r') | :escape => app.close_range()
    else => {}
  }
}
