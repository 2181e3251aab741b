import ./bottle { Neck, Section }
import ./extremes { Extreme, Sprayer }
import ./model
import ./samples { bottle_of, design_of, exactly, straight }

fn flaw_of(outer: [(Int, Int)], inner: [(Int, Int)]) -> Flaw? {
  design_of(bottle_of(:round, outer, inner)).flaw()
}

fn flaw_with(neck: Neck) -> Flaw? {
  var changed = design_of(straight(:round))
  changed.bottle.outside.neck = neck
  changed.flaw()
}

expect Design.starter().flaw() is none
expect Design.starter().needed_capacity() == 54 * ml

test "the cavity can't touch the base, the top or a side" {
  outer = [(25, 0), (25, 60)]
  expect flaw_of(outer, [(24, 1), (24, 59)]) is none
  expect flaw_of(outer, [(20, 0), (20, 55)]) == :breaks_through
  expect flaw_of(outer, [(20, 10), (20, 60)]) == :breaks_through
  expect flaw_of(outer, [(20, 10), (20, 90)]) == :breaks_through
  expect flaw_of(outer, [(20, 10), (25, 30), (20, 55)]) == :breaks_through
  expect flaw_of([(25, 0), (20, 30), (25, 60)], [(20, 10), (20, 55)]) == :breaks_through
}

test "the outlines have to make a bottle" {
  expect flaw_of([(25, 1), (25, 60)], [(20, 10), (20, 55)]) == :off_the_table
  expect flaw_of([(25, 0), (25, 4)], [(20, 1), (20, 3)]) == :too_short
  expect flaw_of([(25, 0), (25, 60)], [(20, 10), (0, 30), (20, 55)]) == :cavity_pinched
}

test "the neck has to stand on the body, even on an oval's narrow side" {
  expect flaw_of([(25, 0), (8, 60)], [(5, 10), (5, 55)]) is none
  expect flaw_of([(25, 0), (7, 60)], [(5, 10), (5, 55)]) == :narrower_than_neck
  oval = bottle_of(:oval, [(25, 0), (15, 60)], [(5, 10), (5, 55)])
  expect design_of(oval).flaw() == :narrower_than_neck
}

test "the neck needs a height, a bore and the minimum wall" {
  expect flaw_with(Neck { radius: 300, bore_radius: 100, height: 1 }) is none
  expect flaw_with(Neck { radius: 300, bore_radius: 100, height: 0 }) == :no_neck
  expect flaw_with(Neck { radius: 300, bore_radius: 99, height: 1 }) == :bore_too_narrow
  expect flaw_with(Neck { radius: 299, bore_radius: 100, height: 1 }) == :neck_wall_too_thin
}

// The lip is 70 mm up, and the bore is 8 mm across.
fn flaw_around(pump: Pump, inner: [(Int, Int)], section: Section = :round) -> Flaw? {
  var shape = straight(section)
  shape.cavity = exactly(inner)
  Design { ..design_of(shape), pump }.flaw()
}

const roomy = [(2000, 1000), (2000, 5500)]

test "the bore has to be 0.5 mm wider than a pump that's on, and the tube no wider than any" {
  expect flaw_around(Pump { is_on: true, width: 750, tube_width: 750 }, roomy) is none
  expect flaw_around(Pump { is_on: true, width: 751 }, roomy) == :pump_too_wide
  expect flaw_around(Pump { width: 5000, length: 20_000 }, roomy) is none
  expect flaw_around(Pump { is_on: each(false, true), tube_width: 601 }, roomy) == :tube_too_wide
}

test "the pump has to end 1 mm above the floor, and above the lowest that a fit could give" {
  expect flaw_around(Pump { is_on: true, length: 5900 }, roomy) is none
  expect flaw_around(Pump { is_on: true, length: 5901 }, roomy) == :pump_near_floor
  thin_base = [(2000, 50), (2000, 5500)]
  expect flaw_around(Pump { is_on: true, length: 6700 }, thin_base) is none
  expect flaw_around(Pump { is_on: true, length: 6701 }, thin_base) == :pump_near_table
}

fn waisted(half_width: Int, height: Int) -> List<(Int, Int)> {
  [(2000, 1000), (half_width, height), (2000, 5500)]
}

test "neither rod can touch the glass, on an oval's narrow side either" {
  (section, times) = each((Section.round, 1), (:square, 1), (:oval, 2))
  pump = Pump { is_on: true }
  expect flaw_around(pump, waisted(300 * times + 1, 5000), section) is none
  expect flaw_around(pump, waisted(300 * times, 5000), section) == :pump_touches
  expect flaw_around(pump, waisted(75 * times + 1, 3000), section) is none
  expect flaw_around(pump, waisted(75 * times, 3000), section) == :tube_touches
}

test "a rod's end can touch a line between two points, and the glass below it doesn't matter" {
  funnel = [(100, 1000), (100, 4500), (500, 5500)]
  expect flaw_around(Pump { is_on: true, length: 1999 }, funnel) is none
  expect flaw_around(Pump { is_on: true, length: 2000 }, funnel) == :pump_touches
  well = [(50, 1000), (250, 1200), (2000, 5500)]
  expect flaw_around(Pump { is_on: true, tube_width: 299 }, well) is none
  expect flaw_around(Pump { is_on: true, tube_width: 300 }, well) == :tube_touches
}

test "a pump is refused just when the model says that it doesn't go in" (
  extreme: Extreme,
  sprayer: Sprayer,
) {
  drawn = sprayer.put_in(extreme.design())
  expect (drawn.flaw() is none) == model.takes(drawn.bottle, drawn.pump, drawn.min_wall)
}
