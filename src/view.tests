import ./bottle
import ./extremes { Extreme, Sprayer }
import ./fit
import ./measure
import ./model
import ./samples
import ./screens {
  choosing, down, frame_after, left, notice_after, play, right, screen_after, single_spaced, up,
}

test "the screen shows the measurements" {
  screen = screen_after("")
  expect screen.contains("Capacity 53.61 ml")
  expect screen.contains("Fill line 50.9 mm")
  expect screen.contains("Empty space 3.61 ml, 7.2%")
  expect screen.contains("Glass weight 131.9 g")
}

// The first design's neck is 15 mm across, with a bore of 8 mm, and its body is thicker than that.
test "the screen shows the thinnest wall" {
  expect screen_after("").contains("Thinnest wall 3.50 mm")
}

test "the drawing has the fill line and the overall size" {
  expect screen_after("").contains("50 ml ╌")
  expect screen_after("").contains("52.00 wide × 52.00 deep × 72.00 mm tall")
}

test "the arrows move the selected point, and u puts it back" {
  expect screen_after("  {right}{up}").contains("Point 3 of 5: 27.00 mm from the axis, 35.00 mm up")
  expect screen_after("  {right}").contains("54.00 wide")
  expect screen_after("  {right}u") == screen_after("  ")
}

test "a wall under the minimum is pointed out" {
  expect not screen_after("\t  {right}").contains("◂thin")
  expect screen_after("\t  {right}{right}{right}").contains("◂thin")
}

test "a refusal is explained until the next key" {
  expect screen_after(up).contains("The base has to stand on the table.")
  expect screen_after("{up}z").contains("Step 0.10 mm")
}

test "the chosen setting stays in view" {
  (setting, drawn) = (each(Setting.all), each(Design.starter(), samples.pumped(Design.starter())))
  frame = frame_after(choosing(setting), drawn, rows: each(18, 24, 40))
  expect single_spaced(ui.highlighted_text(frame))
    == "{setting.title} ◂ {setting.value_text(drawn)} ▸"
}

test "the chosen setting stays in view above a notice of two lines" {
  frame = frame_after("{choosing(:cap_height)}cf", samples.pumped(Design.starter()))
  expect frame.text().lines()[19].starts_with("╰")
  expect single_spaced(ui.highlighted_text(frame)) == "Cap height ◂ 20.00 mm ▸"
}

test "the title says which settings are shown, unless they all are" {
  keys = choosing(:min_wall)
  expect frame_after(keys, Design.starter(), rows: 18).text().contains("Settings, 3 to 5 of ")
  expect frame_after(keys, Design.starter(), rows: 40).text().contains("Settings ─")
}

test "a label that's more than the bottle holds spills" {
  screen = screen_after("\t\t{down}{down}{right}")
  expect screen.contains("Label ◂ 55 ml ▸") and screen.contains("Fill line 1.39 ml spills")
}

test "with the pump on, the figures count it, and the capacity and the glass don't" {
  drawn = samples.pumped(Design.starter())
  screen = screen_after("\t\t", drawn)
  expect screen.contains("Capacity 53.61 ml") and screen.contains("Glass weight 131.9 g")
  expect screen.contains("Pump takes 0.64 ml") and screen.contains("Dip tube 41.00 mm")
  expect screen.contains("Fill line 51.0 mm") and screen.contains("Empty space 2.97 ml, 6.0%")
  expect screen.contains("Label, headspace and pump need 54.64 ml.")
  expect not screen_after("").contains("Pump takes") and not screen_after("").contains("Dip tube")
}

test "the pump is switched on in the settings, and one u takes it out" {
  keys = "{choosing(:pump)}{each(left, right)}"
  expect screen_after(keys).contains("Pump ◂ on ▸") and screen_after(keys).contains("Pump takes")
  undone = screen_after("{keys}u")
  expect undone.contains("Fill line 50.9 mm") and undone.contains("Empty space 3.61 ml, 7.2%")
  expect undone == screen_after(choosing(:pump))
}

test "the vial holds its label, but not with the pump in" {
  expect screen_after("", samples.vial()).contains("Fill line 83.2 mm")
  screen = screen_after("", samples.pumped(samples.vial()))
  expect screen.contains("Pump takes 0.69 ml") and screen.contains("Dip tube 67.00 mm")
  expect screen.contains("Fill line 0.25 ml spills")
}

test "the capacity is a warning if only the pump makes it too small" {
  drawn = Design { ..Design.starter(), headspace: 7 }
  warns = [drawn, samples.pumped(drawn)].map(shown => {
    readout.readings(shown, measure.Measurements.of(shown))[0].is_warning
  })

  expect warns == [false, true]
}

test "Keep base is the last setting, and Base is only shown while it's on" {
  expect screen_after("\t\t{up}").contains("Keep base ◂ off ▸")
  expect not screen_after("\t\t{up}").contains("Base")
  keys = "\t\t{up}{each(left, right)}"
  screen = screen_after(keys)
  expect screen.contains("Keep base ◂ on ▸")
  expect screen.contains("Base 10.00 mm") and screen.contains("Capacity 53.61 ml")
  expect screen_after("{keys}{each(left, right, "u")}") == screen_after("\t\t{up}")
}

test "Base and the chosen setting both show beside the pump's figures" {
  screen = screen_after(choosing(:keep_base), samples.kept(samples.pumped(Design.starter())))
  expect screen.contains("Base 10.00 mm") and screen.contains("Keep base ◂ on ▸")
}

test "with Keep base on, c f c f leaves the first design's base at 10 mm" {
  (drawn, on) = (Design.starter(), "\t\t{up}{right}")
  for keys in ["", "c", "cf", "cfc", "cfcf"] {
    expect screen_after("{on}{keys}").contains("Base 10.00 mm")
  }

  short = notice_after("{on}cf", drawn)
  (missing, some(rest)) = short.cut(' ') else panic("it's one word")
  expect missing.to_float() is some(amount) and 14.4 <= amount <= 14.7
  expect rest.starts_with("ml short of 50 ml") and rest.ends_with("The base is kept.")
  expect notice_after("{on}cfcf", drawn) == "The cavity is fitted to 50 ml and 8% of headspace."
  expect screen_after("cfcf\tz").contains("2.00 mm up")
}

fn kept_vial(label: Int) -> Design { samples.kept(Design { ..samples.vial(), label }) }

test "a shortfall says that the base is kept, and with the setting off f spends it" {
  drawn = kept_vial(15_000)
  screen = screen_after("f", drawn)
  expect screen.contains("Capacity 12.09 ml") and screen.contains("Base 4.00 mm")
  expect notice_after("f", drawn)
    == "4.11 ml short of 15 ml and 8% of headspace. "
      + "A fit with 2.00 mm walls reaches 12.09 ml. The base is kept."

  again = "f\t\t{up}{left}f"
  spent = screen_after("{again}\t\t", drawn)
  expect spent.contains("Capacity 12.40 ml") and not spent.contains("Base")
  expect screen_after("{again}\t\tz", drawn).contains("from the axis, 2.00 mm up")
  expect notice_after(again, drawn)
    == "3.80 ml short of 15 ml and 8% of headspace. A fit with 2.00 mm walls reaches 12.40 ml."
}

test "the tube ends above the kept floor, and the shortfall counts it" {
  drawn = samples.pumped(kept_vial(15_000))
  expect screen_after("f", drawn).contains("Dip tube 67.00 mm")
  notice = notice_after("f", drawn)
  expect notice.starts_with("4.79 ml short") and notice.ends_with("The base is kept.")
}

test "a kept floor isn't raised to cut an excess" {
  drawn = kept_vial(1000)
  expect screen_after("f", drawn).contains("Base 4.00 mm")
  expect notice_after("f", drawn)
    == "3.35 ml over 1 ml and 8% of headspace. The narrowest fit holds 4.42 ml. The base is kept."
  expect screen_after("f\tz", drawn).contains("Point 1 of 2: 4.00 mm from the axis, 4.00 mm up")
  expect screen_after("f\t ", drawn).contains("Point 2 of 2: 4.00 mm from the axis")
  expect screen_after("f\tz", Design { ..drawn, keeps_base: false }).contains("70.51 mm up")
}

test "an oval's excess says that a lower ceiling may hold less, and one does" {
  var drawn = samples.slim_oval()
  expect notice_after("f", drawn)
    == "0.98 ml over 5 ml and 8% of headspace. The narrowest fit holds 6.37 ml. "
      + "A lower ceiling may hold less. The base is kept."
  drawn.bottle.cavity = samples.exactly([(1000, 1000), (1000, 4000)])
  expect notice_after("f", drawn) == "The cavity is fitted to 5 ml and 8% of headspace."
}

test "an oval's or a square's excess suggests a lower ceiling, unless it's the bore alone" {
  var drawn = Design { ..samples.slim_oval(), label: 1000, keeps_base: false }
  drawn.bottle.outside.section = each(bottle.Section.oval, :square)
  drawn.bottle.outside.neck.height = 3000
  expect notice_after("f", samples.kept(drawn))
    .ends_with(" ml. A lower ceiling may hold less. The base is kept.")
  expect notice_after("f", samples.pumped(drawn, 6000))
    .ends_with(" ml. A lower ceiling may hold less.")
  expect notice_after("f", drawn)
    == "0.53 ml over 1 ml and 8% of headspace. The bore alone holds 1.60 ml."
}

// Its base is 1 mm, which is under the minimum wall.
fn thin_based_vial(label: Int) -> Design {
  var drawn = kept_vial(label)
  drawn.bottle.cavity = samples.exactly([(650, 100), (650, 7700)])
  drawn
}

const thickened = "The base is thickened to 2.00 mm."

test "a shortfall says that the base is thickened, and after another f that it's kept" {
  drawn = thin_based_vial(15_000)
  short = "3.80 ml short of 15 ml and 8% of headspace. A fit with 2.00 mm walls reaches 12.40 ml."
  expect notice_after("f", drawn) == "{short} {thickened}"
  expect notice_after("ff", drawn) == "{short} The base is kept."
  expect notice_after(each("f", "ff"), Design { ..drawn, keeps_base: false }) == short
}

test "a good fit says that the base is thickened, and isn't a warning" {
  drawn = thin_based_vial(10_000)
  fitted = "The cavity is fitted to 10 ml and 8% of headspace."
  expect notice_after("f", drawn) == "{fitted} {thickened}"
  expect notice_after("ff", drawn) == fitted
  expect notice_after(each("f", "ff"), Design { ..drawn, keeps_base: false }) == fitted
  var app = App.new(Design { ..drawn, min_wall: 150 })
  app.fit_cavity()
  expect app.notice?.text == "{fitted} The base is thickened to 1.50 mm."
  expect app.notice?.is_warning == false
}

test "an excess says that the base is thickened, and its notice shows whole on each screen" {
  var drawn = samples.pumped(Design { ..samples.slim_oval(), label: 2000 })
  drawn.bottle.cavity = samples.exactly([(1000, 100), (1000, 7700)])
  expect screen_after(each("f", "\t\tf", "rf"), drawn).contains(
    "╯ 4.20 ml over 2 ml and 8% of headspace with the pump in. The narrowest fit holds 7.04 ml. "
      + "A lower ceiling may hold less. {thickened} "
  )
}

test "a cavity that's left as it is only speaks of the base if it's short" {
  short = notice_after("f", samples.kept(samples.drawn_into_the_neck(95_000)))
  expect short.starts_with("0.38 ml short") and short.contains("The cavity is left as it is.")
  expect short.ends_with("The base is kept.")
  expect notice_after("f", samples.kept(samples.drawn_into_the_neck(94_500)))
    == notice_after("f", samples.drawn_into_the_neck(94_500))
}

// The first f leaves the floor as high as a fit puts it, and a thicker minimum then takes that in.
test "f doesn't thin a base to make room for a thicker top" {
  var drawn = Design { ..samples.design_of(samples.straight(:round)), label: 1000, headspace: 0 }
  drawn.bottle.outside.neck.height = 1800
  keys = "f{choosing(:min_wall)}{right}{up.repeat(5)}{right}f"
  screen = screen_after(keys, drawn)
  expect screen.contains("Base 57.99 mm") and screen.contains("Thinnest wall 4.00 mm")
  expect notice_after(keys, drawn)
    == "0.01 ml over 1 ml and 0% of headspace. The narrowest fit holds 1.00 ml. The base is kept."
}

test "the kept floor can be moved by hand, and f keeps it there" {
  (key, base) = each((up, "Base 11.00 mm"), (down, "Base 9.00 mm"))
  for keys in ["", "f", "cf"] {
    expect screen_after("\t{key}{keys}", samples.kept(Design.starter())).contains(base)
  }
}

test "the pump and its tube are drawn while it's on, in the range too" {
  expect screen_after("", samples.pumped(Design.starter())).contains("⢸⣿⢸⣿⣿⡇⣿⡇")
  keys = each("", "r")
  expect screen_after(keys, samples.pumped(Design.starter())).contains("█⢸⡇█")
  expect not screen_after(keys).contains("█⢸⡇█")
}

test "a heavy cap makes each size tip sooner, and adds nothing to its glass or its height" {
  before = screen_after("")
  expect before.contains("Tips, filled 34.0°") and before.contains("Tips, empty 35.5°")
  keys = "{choosing(:cap_weight)}{right.repeat(8)}"
  screen = screen_after(keys)
  expect screen.contains("Cap weight ◂ 40 g ▸")
  expect screen.contains("Tips, filled 26.4°") and screen.contains("Tips, empty 25.7°")
  expect screen.contains("Glass weight 131.9 g") and screen.contains("72.00 mm tall")
  sizes = frame_after("{keys}r", Design.starter()).text()
  expect sizes.lines().any(row => row.contains(" 15 ") and row.contains("18.6°"))
}

test "leaving asks about changes that aren't saved" {
  expect screen_after("cq").contains("Save your changes")
  expect screen_after("cq\x1b") == screen_after("c")
  expect not screen_after("csq").contains("Save your changes")
  expect not screen_after("cuq").contains("Save your changes")
}

test "? lists the keys, and the next key only closes the list" {
  expect screen_after("?").contains("u U undo, redo")
  expect screen_after("?c") == screen_after("")
}

const every_key = [
  "\t", "h", "j", "k", "l", " ", "[", "a", "x", "z", "c", "f", "r", "u", "U", "s", "?",
]

// A key, and how many more times it's pressed.
data Burst { key: u8, repeats: Repeats }
type Repeats = Int where 0 <= it <= 8
type Bursts = List<Burst> where it.size <= 24
type FewBursts = List<Burst> where it.size <= 4

fn expect_sound_keys(opened: Design, bursts: [Burst], size: (Int, Int)) {
  var app = App.new(opened), session = ui.Session.new(size)
  for burst in bursts {
    key = every_key[burst.key % every_key.size]
    _ = play(edit app, edit session, key.repeat(burst.repeats + 1))
    expect app.design.flaw() is none and app.measured == measure.Measurements.of(app.design)
    expect model.takes(app.design.bottle, app.design.pump, app.design.min_wall)
  }

  if app.range is some(screen) { expect screen.members == range.members(app.design) }
}

test "no keys make an impossible bottle or a stale figure, on a screen of any size" (
  bursts: Bursts,
  columns: u8,
  rows: u8,
) {
  set_time_limit(120s)
  expect_sound_keys(Design.starter(), bursts, (columns, rows / 4))
}

test "no keys make an impossible bottle or a stale figure from a design at the limits" (
  extreme: Extreme,
  bursts: FewBursts,
) {
  set_time_limit(120s)
  expect_sound_keys(extreme.design(), bursts, (80, 24))
}

test "no keys make an impossible bottle or a stale figure with any pump on" (
  sprayer: Sprayer,
  bursts: FewBursts,
) {
  set_time_limit(120s)
  var drawn = sprayer.put_in(Design.starter())
  _ = fit.fit(edit drawn.bottle, drawn.min_wall, drawn.needed_space(), drawn.pump)
  expect_sound_keys(drawn, bursts, (80, 24))
}

test "each screen can be drawn however small the terminal is" {
  (columns, rows) = (each(1, 20, 37, 52), each(1, 6, 9, 14))
  frame = frame_after(each("", "c", "r", "?"), Design.starter(), columns, rows)
  expect (frame.columns, frame.rows) == (columns, rows)
}
