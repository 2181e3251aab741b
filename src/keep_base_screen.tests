// The Keep base setting, and what f does and says while it's on, as they're seen on the screen.
import ./app { App }
import ./bottle
import ./design { Design }
import ./samples
import ./screens { choosing, down, left, notice_after, right, screen_after, up }

test "Keep base is the last setting, and Base is only shown while it's on" {
  expect screen_after("\t\t{up}").contains("Keep base ◂ off ▸")
  expect not screen_after("\t\t{up}").contains("Base")
  keys = "\t\t{up}{each(left, right)}"
  screen = screen_after(keys)
  expect screen.contains("Keep base ◂ on ▸")
  expect screen.contains("Base 10.00 mm") and screen.contains("Capacity 53.61 ml")
  expect screen_after("{keys}{each(left, right, "u")}") == screen_after("\t\t{up}")
}

test "Base and the chosen setting both show beside the pump's figures" {
  screen = screen_after(choosing(:keep_base), samples.kept(samples.pumped(Design.starter())))
  expect screen.contains("Base 10.00 mm") and screen.contains("Keep base ◂ on ▸")
}

test "with Keep base on, c f c f leaves the first design's base at 10 mm" {
  (drawn, on) = (Design.starter(), "\t\t{up}{right}")
  for keys in ["", "c", "cf", "cfc", "cfcf"] {
    expect screen_after("{on}{keys}").contains("Base 10.00 mm")
  }

  short = notice_after("{on}cf", drawn)
  (missing, some(rest)) = short.cut(' ') else panic("it's one word")
  expect missing.to_float() is some(amount) and 14.4 <= amount <= 14.7
  expect rest.starts_with("ml short of 50 ml") and rest.ends_with("The base is kept.")
  expect notice_after("{on}cfcf", drawn) == "The cavity is fitted to 50 ml and 8% of headspace."
  expect screen_after("cfcf\tz").contains("2.00 mm up")
}

fn kept_vial(label: Int) -> Design { samples.kept(Design { ..samples.vial(), label }) }

test "a shortfall says that the base is kept, and with the setting off f spends it" {
  drawn = kept_vial(15_000)
  screen = screen_after("f", drawn)
  expect screen.contains("Capacity 12.09 ml") and screen.contains("Base 4.00 mm")
  expect notice_after("f", drawn)
    == "4.11 ml short of 15 ml and 8% of headspace. "
      + "A fit with 2.00 mm walls reaches 12.09 ml. The base is kept."

  again = "f\t\t{up}{left}f"
  spent = screen_after("{again}\t\t", drawn)
  expect spent.contains("Capacity 12.40 ml") and not spent.contains("Base")
  expect screen_after("{again}\t\tz", drawn).contains("from the axis, 2.00 mm up")
  expect notice_after(again, drawn)
    == "3.80 ml short of 15 ml and 8% of headspace. A fit with 2.00 mm walls reaches 12.40 ml."
}

test "the tube ends above the kept floor, and the shortfall counts it" {
  drawn = samples.pumped(kept_vial(15_000))
  expect screen_after("f", drawn).contains("Dip tube 67.00 mm")
  notice = notice_after("f", drawn)
  expect notice.starts_with("4.79 ml short") and notice.ends_with("The base is kept.")
}

test "a kept floor isn't raised to cut an excess" {
  drawn = kept_vial(1000)
  expect screen_after("f", drawn).contains("Base 4.00 mm")
  expect notice_after("f", drawn)
    == "3.35 ml over 1 ml and 8% of headspace. The narrowest fit holds 4.42 ml. The base is kept."
  expect screen_after("f\tz", drawn).contains("Point 1 of 2: 4.00 mm from the axis, 4.00 mm up")
  expect screen_after("f\t ", drawn).contains("Point 2 of 2: 4.00 mm from the axis")
  expect screen_after("f\tz", Design { ..drawn, keeps_base: false }).contains("70.51 mm up")
}

test "an oval's excess says that a lower ceiling may hold less, and one does" {
  var drawn = samples.slim_oval()
  expect notice_after("f", drawn)
    == "0.98 ml over 5 ml and 8% of headspace. The narrowest fit holds 6.37 ml. "
      + "A lower ceiling may hold less. The base is kept."
  drawn.bottle.cavity = samples.exactly([(1000, 1000), (1000, 4000)])
  expect notice_after("f", drawn) == "The cavity is fitted to 5 ml and 8% of headspace."
}

test "an oval's or a square's excess suggests a lower ceiling, unless it's the bore alone" {
  var drawn = Design { ..samples.slim_oval(), label: 1000, keeps_base: false }
  drawn.bottle.outside.section = each(bottle.Section.oval, :square)
  drawn.bottle.outside.neck.height = 3000
  expect notice_after("f", samples.kept(drawn))
    .ends_with(" ml. A lower ceiling may hold less. The base is kept.")
  expect notice_after("f", samples.pumped(drawn, 6000))
    .ends_with(" ml. A lower ceiling may hold less.")
  expect notice_after("f", drawn)
    == "0.53 ml over 1 ml and 8% of headspace. The bore alone holds 1.60 ml."
}

// Its base is 1 mm, which is under the minimum wall.
fn thin_based_vial(label: Int) -> Design {
  var drawn = kept_vial(label)
  drawn.bottle.cavity = samples.exactly([(650, 100), (650, 7700)])
  drawn
}

const thickened = "The base is thickened to 2.00 mm."

test "a shortfall says that the base is thickened, and after another f that it's kept" {
  drawn = thin_based_vial(15_000)
  short = "3.80 ml short of 15 ml and 8% of headspace. A fit with 2.00 mm walls reaches 12.40 ml."
  expect notice_after("f", drawn) == "{short} {thickened}"
  expect notice_after("ff", drawn) == "{short} The base is kept."
  expect notice_after(each("f", "ff"), Design { ..drawn, keeps_base: false }) == short
}

test "a good fit says that the base is thickened, and isn't a warning" {
  drawn = thin_based_vial(10_000)
  fitted = "The cavity is fitted to 10 ml and 8% of headspace."
  expect notice_after("f", drawn) == "{fitted} {thickened}"
  expect notice_after("ff", drawn) == fitted
  expect notice_after(each("f", "ff"), Design { ..drawn, keeps_base: false }) == fitted
  var app = App.new(Design { ..drawn, min_wall: 150 })
  app.fit_cavity()
  expect app.notice?.text == "{fitted} The base is thickened to 1.50 mm."
  expect app.notice?.is_warning == false
}

test "an excess says that the base is thickened, and its notice shows whole on each screen" {
  var drawn = samples.pumped(Design { ..samples.slim_oval(), label: 2000 })
  drawn.bottle.cavity = samples.exactly([(1000, 100), (1000, 7700)])
  expect screen_after(each("f", "\t\tf", "rf"), drawn).contains(
    "╯ 4.20 ml over 2 ml and 8% of headspace with the pump in. The narrowest fit holds 7.04 ml. "
      + "A lower ceiling may hold less. {thickened} "
  )
}

test "a cavity that's left as it is only speaks of the base if it's short" {
  short = notice_after("f", samples.kept(samples.drawn_into_the_neck(95_000)))
  expect short.starts_with("0.38 ml short") and short.contains("The cavity is left as it is.")
  expect short.ends_with("The base is kept.")
  expect notice_after("f", samples.kept(samples.drawn_into_the_neck(94_500)))
    == notice_after("f", samples.drawn_into_the_neck(94_500))
}

// The first f leaves the floor as high as a fit puts it, and a thicker minimum then takes that in.
test "f doesn't thin a base to make room for a thicker top" {
  var drawn = Design { ..samples.design_of(samples.straight(:round)), label: 1000, headspace: 0 }
  drawn.bottle.outside.neck.height = 1800
  keys = "f{choosing(:min_wall)}{right}{up.repeat(5)}{right}f"
  screen = screen_after(keys, drawn)
  expect screen.contains("Base 57.99 mm") and screen.contains("Thinnest wall 4.00 mm")
  expect notice_after(keys, drawn)
    == "0.01 ml over 1 ml and 0% of headspace. The narrowest fit holds 1.00 ml. The base is kept."
}

test "the kept floor can be moved by hand, and f keeps it there" {
  (key, base) = each((up, "Base 11.00 mm"), (down, "Base 9.00 mm"))
  for keys in ["", "f", "cf"] {
    expect screen_after("\t{key}{keys}", samples.kept(Design.starter())).contains(base)
  }
}

test "a kept floor within a wall of the top gets the bore alone, and its shortfall counts the pump" {
  (section, half_width) = each((bottle.Section.round, "4.00"), (:square, "2.80"))
  shallow = samples.redrawn(section, 1000, [(2500, 0), (2500, 6000)], [(2000, 5850), (2000, 5950)])
  drawn = samples.kept(samples.pumped(shallow, 500))
  expect notice_after("f", drawn)
    == "0.56 ml short of 1 ml and 8% of headspace with the pump in. "
      + "A fit with 2.00 mm walls reaches 0.67 ml. The base is kept."
  expect screen_after("f", drawn).contains("Dip tube 7.50 mm")
  expect screen_after("f\t", drawn).contains("1 of 2: {half_width} mm from the axis, 58.50 mm up.")
  expect screen_after("f\t ", drawn).contains("2 of 2: {half_width} mm from the axis, 58.51 mm up.")
}
