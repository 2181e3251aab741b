import ./bottle { Neck, Section }
import ./extremes { Extreme }
import ./samples { bottle_of, exactly, straight, tall_body }
import ./wall

fn passes_at_most(shape: Bottle, minimum: Int) -> Bool {
  passes(shape, minimum) and not passes(shape, minimum + 1)
}

test "a side, a base or a top with exactly the minimum passes, and no thinner one does" {
  expect passes_at_most(bottle_of(:round, tall_body, [(20, 10), (23, 30), (20, 55)]), 200)
  expect passes_at_most(bottle_of(:round, tall_body, [(20, 1), (20, 55)]), 100)
  expect passes_at_most(bottle_of(:square, tall_body, [(20, 10), (20, 57)]), 300)
  expect passes_at_most(straight(:oval), 250)
}

// It's 5 mm from side to side, on a slope of three in four.
test "a sloping wall of exactly the minimum passes, where a rounded outline would be too near" {
  expect passes_at_most(bottle_of(:round, [(50, 0), (10, 30)], [(37, 6), (21, 18)]), 300)
}

test "glass of exactly the minimum under the neck's corner passes, and no thinner glass does" {
  (section, ceiling, minimum) = each((Section.round, 11, 320), (:oval, 11, 320), (:square, 9, 194))
  var shape = bottle_of(section, [(50, 0), (50, 60)], [(20, 10), (ceiling + 16, 47), (ceiling, 59)])
  shape.outside.neck.radius = 1500
  expect passes_at_most(shape, minimum)
}

test "the lip is only a wall over what's outside the bore" {
  (section, minimum) = each((Section.round, 900), (:square, 150))
  var shape = bottle_of(section, tall_body, [(4, 9), (4, 59)])
  shape.outside.neck = Neck { radius: 1600, bore_radius: 400, height: 50 }
  expect passes_at_most(shape, minimum)
}

// The gauge and `wall.thinnest` share no code. The gauge only looks at whole heights, so it can
// miss up to 0.02 mm.
fn expect_agreement(shape: Bottle) {
  thinnest = wall.thinnest(shape).thickness * 100.0
  measured = (thinnest + 0.000_000_1).to_int() else panic("it's finite")
  if measured >= 50 { expect passes(shape, min(measured, 1000)) }

  // The gauge leaves the wall around the bore to `Design.flaw`.
  minimum = max(measured + 3, 50)
  if minimum <= min(shape.outside.neck.radius - shape.outside.neck.bore_radius, 1000) {
    expect not passes(shape, minimum)
  }
}

test "the gauge agrees with the thinnest wall that's shown" (extreme: Extreme) {
  set_time_limit(120s)
  expect_agreement(extreme.design().bottle)
}

// A body 200 mm wide whose waist comes in beside one long line of the cavity, under a neck whose
// corner comes in over the next. The lengths are in hundredths of a millimetre.
data Waisted { bottom: u8, waist_height: u8, waist_spare: u8, shoulder: u8, ceiling: u8, lid: u8 }

fn Waisted.bottle(self, section: Section, depth: DepthPercent) -> Bottle {
  var shape = straight(section)
  shape.outside.oval_depth = depth
  shape.outside.neck = Neck { radius: 1200, bore_radius: 100, height: 1200 }
  shape.cavity = exactly([
    (6000 + 4 * Int(@bottom), 1200),
    (6500, 2500 + 2 * Int(@shoulder)),
    (100 + 2 * Int(@ceiling), 3999 - 2 * Int(@lid)),
  ])
  height = 1300 + 4 * Int(@waist_height)
  waist = shape.cavity.half_width_at(height) + 1 + 4 * Int(@waist_spare)
  shape.outside.outline = exactly([(10_000, 0), (waist, height), (10_000, 2400), (10_000, 4000)])
  shape
}

test "the gauge agrees with the thinnest wall at a waist between the cavity's points" (
  waisted: Waisted,
  depth: DepthPercent,
) {
  set_time_limit(120s)
  shape = waisted.bottle(each(Section.all), depth)
  expect samples.design_of(shape).flaw() is none
  expect_agreement(shape)
}
