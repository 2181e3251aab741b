import ./bottle { Neck, Section }
import ./extremes { Extreme }
import ./model
import ./samples { bottle_of, is_near, straight, tall_body }

fn is_thinnest(shape: Bottle, thickness: F64, height: F64) -> Bool {
  found = thinnest(shape)
  is_near(found.thickness, thickness) and is_near(found.height, height)
}

test "the thinnest wall can be the side, the base, the top or the neck" {
  expect is_thinnest(bottle_of(:round, tall_body, [(20, 10), (23, 30), (20, 55)]), 2.0, 30.0)
  expect is_thinnest(bottle_of(:round, tall_body, [(20, 1), (20, 55)]), 1.0, 1.0)
  expect is_thinnest(bottle_of(:round, tall_body, [(20, 10), (20, 57)]), 3.0, 57.0)
  expect is_near(thinnest(straight(:round)).thickness, 4.0)
}

test "an oval's wall is thinnest from front to back" {
  expect is_near(thinnest(straight(:oval)).thickness, 2.5)
}

// It's 5 mm from side to side, on a slope of three in four.
test "a sloping wall is measured straight through" {
  shape = bottle_of(:round, [(50, 0), (10, 30)], [(37, 6), (21, 18)])
  expect is_near(thinnest(shape).thickness, 3.0)
}

test "a notch in the outside is noticed between the cavity's points, in any section" {
  (section, thickness) = each((Section.round, 1.0), (:oval, 0.5), (:square, 1.0))
  shape = bottle_of(section, [(25, 0), (21, 30), (25, 60)], [(20, 10), (20, 55)])
  expect is_thinnest(shape, thickness, 30.0)
}

// The neck is 30 mm across, and the cavity passes under its edge on a slope of three in four. A
// square's corner is further out, so its slope is gentler.
test "the corner where the neck meets the body is noticed between the cavity's points" {
  (section, ceiling, thickness, height) =
    each((Section.round, 11, 3.2, 57.44), (:oval, 11, 3.2, 57.44), (:square, 9, 1.948, 58.279))
  var shape = bottle_of(section, [(50, 0), (50, 60)], [(20, 10), (ceiling + 16, 47), (ceiling, 59)])
  shape.outside.neck.radius = 1500
  expect is_thinnest(shape, thickness, height)
}

test "a cavity that ends under the neck has no ledge over it, unless its corners stick out" {
  inner = [(20, 10), (6, 59)]
  expect is_near(thinnest(bottle_of(:round, tall_body, inner)).thickness, F64(5).sqrt())
  expect is_thinnest(bottle_of(:square, tall_body, inner), 1.0, 59.0)
}

// The neck is 30 mm across and 0.5 mm tall, with an 8 mm bore.
fn under_a_low_neck(section: Section, inner: [(Int, Int)]) -> Bottle {
  var shape = straight(section)
  shape.outside.neck = Neck { radius: 1500, bore_radius: 400, height: 50 }
  shape.outside.oval_depth = 100
  shape.cavity = Outline.in_mm(inner)
  shape
}

test "the glass between the cavity and the lip is a wall" {
  expect is_thinnest(under_a_low_neck(:round, [(20, 10), (20, 50), (10, 59)]), 1.5, 59.0)

  // This one comes in to the bore's edge at 58 mm, and above that there's only air over it.
  expect is_thinnest(under_a_low_neck(:round, [(20, 10), (20, 42), (3, 59)]), 2.5, 58.0)

  // Only the corners of this one reach out under the lip.
  expect is_thinnest(under_a_low_neck(:square, [(3, 10), (3, 59)]), 1.5, 59.0)
  expect is_thinnest(under_a_low_neck(:round, [(3, 10), (3, 59)]), 10.0, 10.0)
}

test "a wall of exactly the minimum isn't under it" {
  wall = thinnest(straight(:oval))
  expect not wall.is_under(250) and wall.is_under(251)
}

fn expect_no_thinner_wall(shape: Bottle) {
  expect model.way_out(shape, thinnest(shape).thickness * 0.999) is none
}

test "no way through the glass is shorter than the thinnest wall" (extreme: Extreme) {
  expect_no_thinner_wall(extreme.design().bottle)
}

// Most generated bottles have a side or a base that's so thin that it hides the other walls.
test "no way out is shorter than the thinnest wall where the cavity, shoulder and neck meet" {
  var shape = bottle_of(
    each(Section.all),
    [(50, 0), (50, 40), (each(32, 50), 60)],
    [(20, 20), (20, 45), (each(2, 6, 12, 20), each(54, 59))],
  )
  shape.outside.neck = Neck { radius: 1500, bore_radius: each(100, 400), height: each(50, 1000) }
  expect samples.design_of(shape).flaw() is none
  expect_no_thinner_wall(shape)
}

expect Wall { thickness: 1.999, height: 0.0 }.text() == "1.99"
