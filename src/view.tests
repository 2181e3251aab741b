import ./measure
import ./samples
import ./screens { choosing, down, frame_after, left, right, screen_after, single_spaced, up }

test "the screen shows the measurements" {
  screen = screen_after("")
  expect screen.contains("Capacity 53.61 ml")
  expect screen.contains("Fill line 50.9 mm")
  expect screen.contains("Empty space 3.61 ml, 7.2%")
  expect screen.contains("Glass weight 131.9 g")
}

// The first design's neck is 15 mm across, with a bore of 8 mm, and its body is thicker than that.
test "the screen shows the thinnest wall" {
  expect screen_after("").contains("Thinnest wall 3.50 mm")
}

test "the drawing has the fill line and the overall size" {
  expect screen_after("").contains("50 ml ╌")
  expect screen_after("").contains("52.00 wide × 52.00 deep × 72.00 mm tall")
}

test "the arrows move the selected point, and u puts it back" {
  expect screen_after("  {right}{up}").contains("Point 3 of 5: 27.00 mm from the axis, 35.00 mm up")
  expect screen_after("  {right}").contains("54.00 wide")
  expect screen_after("  {right}u") == screen_after("  ")
}

test "a wall under the minimum is pointed out" {
  expect not screen_after("\t  {right}").contains("◂thin")
  expect screen_after("\t  {right}{right}{right}").contains("◂thin")
}

test "a refusal is explained until the next key" {
  expect screen_after(up).contains("The base has to stand on the table.")
  expect screen_after("{up}z").contains("Step 0.10 mm")
}

test "the chosen setting stays in view" {
  (setting, drawn) = (each(Setting.all), each(Design.starter(), samples.pumped(Design.starter())))
  frame = frame_after(choosing(setting), drawn, rows: each(18, 24, 40))
  expect single_spaced(ui.highlighted_text(frame))
    == "{setting.title} ◂ {setting.value_text(drawn)} ▸"
}

test "the chosen setting stays in view above a notice of two lines" {
  frame = frame_after("{choosing(:cap_height)}cf", samples.pumped(Design.starter()))
  expect frame.text().lines()[19].starts_with("╰")
  expect single_spaced(ui.highlighted_text(frame)) == "Cap height ◂ 20.00 mm ▸"
}

test "the title says which settings are shown, unless they all are" {
  keys = choosing(:min_wall)
  expect frame_after(keys, Design.starter(), rows: 18).text().contains("Settings, 3 to 5 of ")
  expect frame_after(keys, Design.starter(), rows: 40).text().contains("Settings ─")
}

test "a label that's more than the bottle holds spills" {
  screen = screen_after("\t\t{down}{down}{right}")
  expect screen.contains("Label ◂ 55 ml ▸") and screen.contains("Fill line 1.39 ml spills")
}

test "with the pump on, the figures count it, and the capacity and the glass don't" {
  drawn = samples.pumped(Design.starter())
  screen = screen_after("\t\t", drawn)
  expect screen.contains("Capacity 53.61 ml") and screen.contains("Glass weight 131.9 g")
  expect screen.contains("Pump takes 0.64 ml") and screen.contains("Dip tube 41.00 mm")
  expect screen.contains("Fill line 51.0 mm") and screen.contains("Empty space 2.97 ml, 6.0%")
  expect screen.contains("Label, headspace and pump need 54.64 ml.")
  expect not screen_after("").contains("Pump takes") and not screen_after("").contains("Dip tube")
}

test "the pump is switched on in the settings, and one u takes it out" {
  keys = "{choosing(:pump)}{each(left, right)}"
  expect screen_after(keys).contains("Pump ◂ on ▸") and screen_after(keys).contains("Pump takes")
  undone = screen_after("{keys}u")
  expect undone.contains("Fill line 50.9 mm") and undone.contains("Empty space 3.61 ml, 7.2%")
  expect undone == screen_after(choosing(:pump))
}

test "the vial holds its label, but not with the pump in" {
  expect screen_after("", samples.vial()).contains("Fill line 83.2 mm")
  screen = screen_after("", samples.pumped(samples.vial()))
  expect screen.contains("Pump takes 0.69 ml") and screen.contains("Dip tube 67.00 mm")
  expect screen.contains("Fill line 0.25 ml spills")
}

test "the capacity is a warning if only the pump makes it too small" {
  drawn = Design { ..Design.starter(), headspace: 7 }
  warns = [drawn, samples.pumped(drawn)].map(shown => {
    readout.readings(shown, measure.Measurements.of(shown))[0].is_warning
  })

  expect warns == [false, true]
}

test "the pump and its tube are drawn while it's on, in the range too" {
  expect screen_after("", samples.pumped(Design.starter())).contains("⢸⣿⢸⣿⣿⡇⣿⡇")
  keys = each("", "r")
  expect screen_after(keys, samples.pumped(Design.starter())).contains("█⢸⡇█")
  expect not screen_after(keys).contains("█⢸⡇█")
}

test "a heavy cap makes each size tip sooner, and adds nothing to its glass or its height" {
  before = screen_after("")
  expect before.contains("Tips, filled 34.0°") and before.contains("Tips, empty 35.5°")
  keys = "{choosing(:cap_weight)}{right.repeat(8)}"
  screen = screen_after(keys)
  expect screen.contains("Cap weight ◂ 40 g ▸")
  expect screen.contains("Tips, filled 26.4°") and screen.contains("Tips, empty 25.7°")
  expect screen.contains("Glass weight 131.9 g") and screen.contains("72.00 mm tall")
  sizes = frame_after("{keys}r", Design.starter()).text()
  expect sizes.lines().any(row => row.contains(" 15 ") and row.contains("18.6°"))
}

test "each screen can be drawn however small the terminal is" {
  (columns, rows) = (each(1, 20, 37, 52), each(1, 6, 9, 14))
  frame = frame_after(each("", "c", "r", "?"), Design.starter(), columns, rows)
  expect (frame.columns, frame.rows) == (columns, rows)
}
