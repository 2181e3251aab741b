import ./bottle { Neck, Outside }
import ./samples { bottle_of, design_of, straight }

fn flaw_of(outer: [(Int, Int)], inner: [(Int, Int)]) -> Flaw? {
  design_of(bottle_of(:round, outer, inner)).flaw()
}

fn flaw_with(neck: Neck) -> Flaw? {
  var changed = design_of(straight(:round))
  changed.bottle.outside.neck = neck
  changed.flaw()
}

expect Design.starter().flaw() is none
expect Design.starter().needed_capacity() == 54 * ml

test "the cavity can't touch the base, the top or a side" {
  outer = [(25, 0), (25, 60)]
  expect flaw_of(outer, [(24, 1), (24, 59)]) is none
  expect flaw_of(outer, [(20, 0), (20, 55)]) == :breaks_through
  expect flaw_of(outer, [(20, 10), (20, 60)]) == :breaks_through
  expect flaw_of(outer, [(20, 10), (20, 90)]) == :breaks_through
  expect flaw_of(outer, [(20, 10), (25, 30), (20, 55)]) == :breaks_through
  expect flaw_of([(25, 0), (20, 30), (25, 60)], [(20, 10), (20, 55)]) == :breaks_through
}

test "the outlines have to make a bottle" {
  expect flaw_of([(25, 1), (25, 60)], [(20, 10), (20, 55)]) == :off_the_table
  expect flaw_of([(25, 0), (25, 4)], [(20, 1), (20, 3)]) == :too_short
  expect flaw_of([(25, 0), (25, 60)], [(20, 10), (0, 30), (20, 55)]) == :cavity_pinched
}

test "the neck has to stand on the body, even on an oval's narrow side" {
  expect flaw_of([(25, 0), (8, 60)], [(5, 10), (5, 55)]) is none
  expect flaw_of([(25, 0), (7, 60)], [(5, 10), (5, 55)]) == :narrower_than_neck
  oval = bottle_of(:oval, [(25, 0), (15, 60)], [(5, 10), (5, 55)])
  expect design_of(oval).flaw() == :narrower_than_neck
}

test "the neck needs a height, a bore and the minimum wall" {
  expect flaw_with(Neck { radius: 300, bore_radius: 100, height: 1 }) is none
  expect flaw_with(Neck { radius: 300, bore_radius: 100, height: 0 }) == :no_neck
  expect flaw_with(Neck { radius: 300, bore_radius: 99, height: 1 }) == :bore_too_narrow
  expect flaw_with(Neck { radius: 299, bore_radius: 100, height: 1 }) == :neck_wall_too_thin
}
