// The f key, as it's seen on the screen. keep_base_screen.tests has it with Keep base on.
import ./bottle
import ./design { Design }
import ./samples
import ./screens { choosing, right, screen_after }

test "f fits the cavity, and u takes that back" {
  screen = screen_after("f")
  expect screen.contains("The cavity is fitted to 50 ml and 8% of headspace.")
  expect screen.contains("Capacity 54.00 ml")
  expect screen_after("fu") == screen_after("")
}

test "a fit states the shortfall" {
  screen = screen_after("cf")
  expect screen.contains("ml short of 50 ml and 8% of headspace. A fit with 2.00 mm walls reaches")
  expect screen.contains("Thinnest wall 2.00 mm")
}

// A square cavity 44 mm wide and 54 mm tall, under 13 mm of bore, holds 105,197 mm³.
test "f uses the design's own wall, label and headspace, and shows the exact shortfall" {
  drawn = Design {
    bottle: samples.straight(:square),
    label: 100_000,
    headspace: 20,
    min_wall: 300,
    sizes: [],
  }

  expect screen_after(each("f", "\t\tf", "rf"), drawn).contains(
    "14.81 ml short of 100 ml and 20% of headspace. A fit with 3.00 mm walls reaches 105.19 ml."
  )
}

test "f doesn't spill a volume that the cavity already holds within the minimum wall" {
  screen = screen_after("f", samples.drawn_into_the_neck(94_500))
  expect screen.contains("Capacity 94.62 ml") and screen.contains("Thinnest wall 2.00 mm")
  expect screen.contains("The cavity is left as it is. A fit with 2.00 mm walls reaches 93.77 ml.")
  expect not screen.contains("short of")
}

test "f doesn't add to the shortfall of a cavity that keeps the minimum wall" {
  screen = screen_after("f", samples.drawn_into_the_neck(95_000))
  expect screen.contains("0.38 ml short of 95 ml") and not screen.contains("at most")
}

// A fit gives up a little on a slope. This one is three in four, and its wall is exactly 3 mm.
test "f doesn't add to the shortfall of a cavity whose sloping wall is exactly the minimum" {
  shape =
    samples.bottle_of(each(bottle.Section.round, :square), [(50, 0), (10, 30)], [(41, 3), (9, 27)])
  drawn = Design { ..samples.design_of(shape), label: 200_000, min_wall: 300 }
  screen = screen_after("f", drawn)
  expect screen.contains("Thinnest wall 3.00 mm")
    and screen.contains("The cavity is left as it is.")
}

test "f replaces a cavity in the neck's root if its wall is thin, or if a fit holds the label" {
  thin = screen_after("f", Design { ..samples.drawn_into_the_neck(94_500), min_wall: 201 })
  expect thin.contains("ml short of 94.5 ml") and thin.contains("Thinnest wall 2.01 mm")
  expect screen_after("f", samples.drawn_into_the_neck(90_000))
    .contains("The cavity is fitted to 90 ml")
}

test "f mends the wall of an oval whose waist comes in between the cavity's points" {
  outer = [(2500, 0), (2300, 3000), (2500, 6000)]
  drawn = samples.redrawn(:oval, 50_000, outer, [(2100, 200), (2100, 5800)])
  (before, after) = (screen_after("", drawn), screen_after("f", drawn))
  expect after.contains("Capacity 45.40 ml") and after.contains("Thinnest wall 2.00 mm")
  expect after.contains("╯ 8.60 ml short of 50 ml")
  expect before.contains("Capacity 47.25 ml") and before.contains("Thinnest wall 1.20 mm")
}

// The shortest bore is 20 mm long, and holds 1,005 mm³.
test "an excess is never shown as nothing" {
  var drawn = Design { ..samples.design_of(samples.straight(:round)), label: 1000, headspace: 0 }
  drawn.bottle.outside.neck.height = 1800
  expect screen_after("f", drawn).contains("0.01 ml over 1 ml and 0% of headspace.")
}

test "f makes up for what the pump takes" {
  screen = screen_after("f", samples.pumped(Design.starter()))
  expect screen.contains("The cavity is fitted to 50 ml and 8% of headspace with the pump in.")
  expect any hundredths in 0..=5 { screen.contains("Empty space 4.0{hundredths} ml") }
  expect screen.contains("Dip tube 41.00 mm")
}

test "a shortfall counts the tube that the fitted cavity needs" {
  screen = screen_after("{choosing(:label)}{right}f", samples.pumped(samples.vial()))
  expect screen.contains("Capacity 12.40 ml") and screen.contains("Dip tube 69.00 mm")
  expect screen.contains("╯ 4.49 ml short of 15 ml")
}

test "f raises the floor no higher than 1 mm below the pump, and states the excess" {
  drawn = samples.pumped(Design { ..samples.vial(), label: 1000 }, 6000)
  screen = screen_after("f", drawn)
  expect screen.contains("Dip tube 0.00 mm") and screen.contains("╯ 0.29 ml over 1 ml")
  expect screen_after("f\tz", drawn).contains("Point 1 of 2: 4.00 mm from the axis, 31.00 mm up")
  expect screen_after("f\t ", drawn).contains("Point 2 of 2: 4.00 mm from the axis")
}

// The tube is 49 mm long, so the rods take 653 of the 94,621 mm³.
test "a cavity that's left as it is has its shortfall told with the pump in" {
  screen = screen_after("f", samples.pumped(samples.drawn_into_the_neck(94_500)))
  expect screen.contains("╯ 0.54 ml short of 94.5 ml") and screen.contains("Capacity 94.62 ml")
}
