import extra/term_ui as ui
import ./extremes { Extreme, Sprayer }
import ./measure
import ./model
import ./range
import ./samples
import ./screens { delete, page_down, page_up, play, screen_after }

test "Page Up, ] and Page Down select a point, Delete removes it, and one u brings it back" {
  expect screen_after("{page_up}]").contains("Point 3 of 5: 26.00 mm from the axis, 34.00 mm up.")
  second = "{page_up}]{page_down}"
  expect screen_after(second).contains("Point 2 of 5: 23.00 mm from the axis, 6.00 mm up.")
  removed = "{second}{delete}"
  expect screen_after(removed).contains("Point 2 of 4: 26.00 mm from the axis, 34.00 mm up.")
  expect screen_after("{removed}u") == screen_after(second)
  expect screen_after("{removed}uu").contains("There's nothing to undo.")
}

test "Tab selects the other outline's point that's nearest in height" {
  inner = screen_after("   \t")
  expect inner.contains("Inner outline")
  expect inner.contains("Point 4 of 5: 20.00 mm from the axis, 48.00 mm up.")
  outer = screen_after("   \t[[\t\t")
  expect outer.contains("Outer outline")
  expect outer.contains("Point 2 of 5: 23.00 mm from the axis, 6.00 mm up.")
}

test "leaving asks about changes that aren't saved" {
  expect screen_after("cq").contains("Save your changes")
  expect screen_after("cq\x1b") == screen_after("c")
  expect not screen_after("csq").contains("Save your changes")
  expect not screen_after("cuq").contains("Save your changes")
}

test "? lists the keys, and the next key only closes the list" {
  expect screen_after("?").contains("u U undo, redo")
  expect screen_after("?c") == screen_after("")
}

const every_key = [
  "\t", "h", "j", "k", "l", " ", "[", "a", "x", "z", "c", "f", "r", "u", "U", "s", "?",
]

// A key, and how many more times it's pressed.
data Burst { key: u8, repeats: Repeats }
type Repeats = Int where 0 <= it <= 8
type Bursts = List<Burst> where it.size <= 24
type FewBursts = List<Burst> where it.size <= 4

fn expect_sound_keys(opened: Design, bursts: [Burst], size: (Int, Int)) {
  var app = App.new(opened), session = ui.Session.new(size)
  for burst in bursts {
    key = every_key[burst.key % every_key.size]
    _ = play(edit app, edit session, key.repeat(burst.repeats + 1))
    expect app.design.flaw() is none and app.measured == measure.Measurements.of(app.design)
    expect model.takes(app.design.bottle, app.design.pump, app.design.min_wall)
  }

  if app.range is some(screen) { expect screen.members == range.members(app.design) }
}

test "no keys make an impossible bottle or a stale figure, on a screen of any size" (
  bursts: Bursts,
  columns: u8,
  rows: u8,
) {
  set_time_limit(120s)
  expect_sound_keys(Design.starter(), bursts, (columns, rows / 4))
}

test "no keys make an impossible bottle or a stale figure from a design at the limits" (
  extreme: Extreme,
  bursts: FewBursts,
) {
  set_time_limit(120s)
  expect_sound_keys(extreme.design(), bursts, (80, 24))
}

test "no keys make an impossible bottle or a stale figure with any pump on" (
  sprayer: Sprayer,
  bursts: FewBursts,
) {
  set_time_limit(120s)
  drawn = samples.fitted(sprayer.put_in(Design.starter()))
  expect_sound_keys(drawn, bursts, (80, 24))
}
