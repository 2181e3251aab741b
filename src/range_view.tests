import ./design { Design }
import ./samples
import ./screens { delete, left, right, screen_after, up }

test "r shows the range, and goes back" {
  screen = screen_after("r")
  expect screen.contains("Necks: 15.00 across, 8.00 in the bore and 12.00 tall")
  expect screen.contains("15 ml 30 ml 50 ml 100 ml 200 ml")
  expect screen.contains("* 50 52.00 52.00 72.00 53.61 50.9 3.50 131.9 34.0°")
  expect screen.contains("50 ml, as drawn. It's 0.39 ml short of 50 ml and 8% of headspace.")
  expect screen_after("rr") == screen_after("")
}

test "Left takes a size down as far as a label can go, Delete removes it, and Esc goes back" {
  least = "r{up}{up}{left}{left}"
  expect screen_after(least).contains("╯ 5 ml, scaled and fitted.")
  expect screen_after("{least}{left}").contains("A label has to say 1 to 5000 ml.")
  removed = "{least}{left}{delete}"
  expect screen_after(removed).contains("│ 30 ml 50 ml 100 ml 200 ml │")
  expect screen_after(removed).contains("╯ 30 ml, scaled and fitted.")
  back = screen_after("{removed}\x1b")
  expect back.contains("Outer outline") and back == screen_after("")
}

test "the range follows a change to the design" {
  expect screen_after("rc").contains("* 50 52.00 31.20")
}

test "the range has a Tube column while the pump is on, and cuts no figure short for it" {
  screen = screen_after("fr", samples.pumped(Design.starter()))
  expect screen.contains("Label Width Depth Height Holds Fill Wall Glass g Tips at Tube")
  for tube in ["24.47", "33.17", "41.00", "54.00", "70.37"] { expect screen.contains("° {tube}") }
  expect not screen_after("fr").contains("Tube")
  large = Design { ..Design.starter(), label: 100_500, headspace: 100, sizes: [5_000_000] }
  expect not screen_after("r", samples.pumped(large)).contains("…")
}

test "the range follows Keep base, with no new column" {
  (drawn, on) = (samples.thick_square(), "\t\t{up}{right}r")
  expect screen_after(on, drawn).contains("15 24.08 24.08")
  expect screen_after(on, drawn)
    .contains("Label Width Depth Height Holds Fill Wall Glass g Tips at │")
  expect screen_after("{on}u", drawn).contains("15 23.36 23.36")
}

test "the range counts the pump in a shortfall" {
  expect screen_after("r", samples.pumped(Design.starter()))
    .contains("50 ml, as drawn. It's 1.03 ml short of 50 ml and 8% of headspace with the pump in.")
}
