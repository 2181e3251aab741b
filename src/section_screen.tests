// Choosing a cross section, as it's seen on the screen.
import ./samples
import ./screens { choosing, down, left, right, screen_after }

test "c goes through the cross sections" {
  expect screen_after("c").contains("52.00 wide × 31.20 deep")
  expect screen_after("cc").contains("Capacity 68.04 ml")  // 4 / π of the round cavity
  expect screen_after("ccc") == screen_after("")
}

fn passed_over(percent: Int) -> Text {
  "Oval passed over: it needs a depth of {percent}% or more to carry the neck."
}

test "an oval that's too narrow for the neck is passed over" {
  screen = screen_after(each<Text>("c", "\t\t{right}"), samples.vial())
  expect screen.contains("square") and screen.contains("18.00 wide × 18.00 deep")
  expect screen.contains("Capacity 13.09 ml") and screen.contains("Glass weight 37.4 g")
  expect screen.contains(passed_over(84))
}

test "a narrow oval is passed over on the way back, and on the range's screen" {
  screen = screen_after("c\t\t{left}", samples.vial())
  expect screen.contains("◂ round ▸") and screen.contains("18.00 wide × 18.00 deep")
  expect screen.contains(passed_over(84))
  expect screen_after("rc", samples.vial()).contains(passed_over(84))
  expect not screen_after("\t\t{left}", samples.vial()).contains("passed over")
}

test "after an oval is passed over, one u or one more c gives the vial as it was opened" {
  opened = screen_after("", samples.vial())
  expect opened.contains("Capacity 10.44 ml") and opened.contains("Glass weight 30.1 g")
  keys = each("cu", "cc")
  expect screen_after(keys, samples.vial()) == opened
  expect not screen_after("{keys}q", samples.vial()).contains("Save your changes")
}

test "an oval that's just deep enough is chosen, and flattening it then widens the body" {
  keys = "\t\t{down}{right.repeat(24)}c"
  oval = screen_after(keys, samples.vial())
  expect oval.contains("◂ 84% ▸") and oval.contains("18.00 wide × 15.12 deep")
  expect oval.contains("Capacity 8.89 ml") and not oval.contains("passed over")
  flatter = screen_after("{keys}{left}", samples.vial())
  expect flatter.contains("18.08 wide") and flatter.contains("The body was widened")
}

const clear_the_pump = "Oval passed over: it needs a depth of 67% or more to clear the pump."

test "an oval that would touch the pump is passed over, but not with the pump off" {
  drawn = samples.pumped(samples.throated())
  screen = screen_after("c", drawn)
  expect screen.contains("Cross section square") and screen.contains(clear_the_pump)
  expect screen_after("cc", drawn) == screen_after("", drawn)
  expect screen_after("c\t\t{left}", drawn).contains(clear_the_pump)
  expect screen_after("c", samples.throated()).contains("Cross section oval")
}

test "an oval that just clears the pump is chosen, and flattening it then is refused" {
  keys = "{choosing(:oval_depth)}{right.repeat(7)}c"
  expect screen_after(keys, samples.pumped(samples.throated())).contains("Cross section oval")
  flatter = screen_after("{keys}{left}", samples.pumped(samples.throated()))
  expect flatter.contains("◂ 67% ▸") and flatter.contains("The pump would touch the glass.")
}

test "the pump is only named if it needs more depth than the neck does" {
  var drawn = samples.pumped(samples.throated())
  (neck_radius, told) =
    each((1320, Text(clear_the_pump)), (1340, passed_over(67)), (1360, passed_over(68)))
  drawn.bottle.outside.neck.radius = neck_radius
  expect screen_after("c", drawn).contains(told)
}

test "a wide neck doesn't make c move the first design's shoulder" {
  keys = "[\t\t{down.repeat(5)}{right.repeat(10)}c"
  screen = screen_after(keys)
  expect screen.contains("Neck diameter ◂ 20.00 mm ▸") and screen.contains("Cross section square")
  expect screen.contains(passed_over(72))
  expect screen_after("{keys}\t").contains("Point 5 of 5: 14.00 mm from the axis")
}
