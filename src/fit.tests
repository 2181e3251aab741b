import ./design { Design }
import ./extremes { Extreme, Sprayer, each_limit }
import ./model
import ./samples { Sketch, bottle_of, exactly, kept, straight }
import ./units { ml }
import ./wall

// With the pump and Keep base off.
fn walls(minimum: MinWall) -> Constraints {
  Constraints { wall: minimum, pump: Pump {}, keeps_base: false }
}

fn around(pump: Pump) -> Constraints { Constraints { ..walls(200), pump } }

const kept_base = Constraints { ..walls(200), keeps_base: true }

fn heights(shape: Bottle) -> List<Int> { shape.cavity.points.map(point => point.height) }

test "a cavity that has room widens or narrows, and keeps its points' heights" {
  volume = each(20 * ml, 54 * ml, 60 * ml)
  var shape = Bottle.starter()
  expect fit(edit shape, volume, walls(200)) == :fitted
  expect volume <= shape.capacity() <= volume + 50
  expect heights(shape) == heights(Bottle.starter())
}

// 46² mm² over 45 mm and the bore hold 95.97 ml.
test "the base is only thinned when the sides are at the minimum" {
  var shape = straight(:square)
  expect fit(edit shape, 95 * ml, walls(200)) == :fitted and heights(shape) == [1000, 5500]
  expect fit(edit shape, 110 * ml, walls(200)) == :fitted and heights(shape) == [630, 5800]
}

// The most is 46² mm² over 56 mm, and 12 mm of bore, which is 119,099 mm³.
test "a volume that can't fit leaves the largest cavity, and the shortfall" {
  var shape = straight(:square)
  expect fit(edit shape, 120 * ml, walls(200)) == :short(901)
  expect shape.cavity == Outline.in_mm([(23, 2), (23, 58)])
  expect fit(edit shape, 119_099, walls(200)) == :fitted
  expect fit(edit shape, 119_100, walls(200)) == :short(1)
}

test "a tiny volume gets a shaft as wide as the bore, and the bore itself may be too much" {
  var shape = straight(:round)
  expect fit(edit shape, 2 * ml, walls(200)) == :fitted
  expect shape.cavity.points.map(point => point.half_width) == [400, 400]
  expect fit(edit shape, 500, walls(200)) == :oversized(103)  // 12 mm of bore holds 603 mm³.
}

// The bore holds 2,262 mm³ down to the drawn ceiling, and 2,000 mm³ down to 30.2 mm.
test "a low ceiling is raised if the bore above it holds too much" {
  var shape = bottle_of(:round, [(25, 0), (25, 60)], [(20, 10), (20, 25)])
  expect fit(edit shape, 2 * ml, walls(200)) == :fitted
  expect shape.capacity() == 2 * ml and heights(shape) == [3021, 3022]
}

test "a wall that was drawn too thin is mended, with new points around a waist" {
  var shape = bottle_of(:round, [(30, 0), (15, 30), (30, 60)], [(14, 1), (14, 59)])
  expect fit(edit shape, 54 * ml, walls(300)) == :fitted
  expect shape.cavity.points.size > 2 and not wall.thinnest(shape).is_under(300)
}

// Lengths come in steps of 0.01 mm, so a fit can't be exact. This is the volume of a layer 0.05 mm
// thick on the cavity's side, and 0.01 mm thick on its floor and its ceiling. A cavity that has no
// height left is only the bore's end, so then it's the bore's floor that moves.
fn skin(shape: Bottle) -> Volume {
  narrower = shape.cavity.points.map(point => Point { ..point, half_width: point.half_width - 5 })
  cavity = Outline.through(narrower) else panic("no height has changed")
  ends = [shape.cavity.bottom(), shape.cavity.top()].sum(end => 4 * end.half_width * end.half_width)
  is_flat = shape.cavity.top().height - shape.cavity.bottom().height == 1
  bore = if is_flat { 4 * shape.outside.neck.bore_radius.pow(2) } else { 0 }
  shape.capacity() - Bottle { ..shape, cavity }.capacity() + max(ends, bore).ceil_div(1_000_000)
}

// Its floor is 44 mm across, so a step of 0.01 mm at both ends adds 30 mm³.
test "a small volume in a wide, flat bottle is met to within one step" {
  var shape = bottle_of(:round, [(24, 0), (24, 10)], [(23, 2), (23, 3)])
  expect fit(edit shape, 4 * ml, walls(200)) == :fitted
    and 4 * ml <= shape.capacity() <= 4 * ml + 31
}

// The bore is 999 mm across, so a step of 0.01 mm adds 7,838 mm³.
test "a volume that a very wide bore holds alone is met to within one step" {
  var shape = bottle_of(:square, [(500, 0), (500, 7)], [(1, 0), (1, 1)])
  shape.outside.neck = bottle.Neck { radius: 50_000, bore_radius: 49_950, height: 1 }
  expect fit(edit shape, 4000 * ml, walls(50)) == :fitted
  expect 4000 * ml <= shape.capacity() < 4000 * ml + 7838
  expect shape.capacity() - skin(shape) < 4000 * ml
}

// `wall.thinnest` measures between the straight lines in floats, and shares no code with the fit.
fn expect_a_sound_fit(drawn: Design) {
  var shape = drawn.bottle
  (volume, pump) = (drawn.needed_space(), drawn.pump)
  outcome = fit(edit shape, volume, drawn.constraints())
  expect shape.outside == drawn.bottle.outside
  expect not drawn.keeps_base or shape.base() == max(drawn.bottle.base(), drawn.min_wall)
  expect not wall.thinnest(shape).is_under(drawn.min_wall)
  expect Design { ..drawn, bottle: shape }.flaw() is none
  expect model.takes(shape, pump, drawn.min_wall)
  space = shape.capacity() - pump.volume_in(shape)
  expect match outcome {
    :fitted => space - skin(shape) < volume <= space
    :short(missing) => missing > 0 and space + missing == volume
    :oversized(spare) => spare > 0 and space - spare == volume
  }
}

test "any fit keeps the outside and the wall, and leaves a bottle with no flaw" (sketch: Sketch) {
  expect_a_sound_fit(sketch.design())
}

test "a fit at the limits keeps the outside and the wall, and leaves no flaw" (extreme: Extreme) {
  set_time_limit(120s)
  expect_a_sound_fit(extreme.design())
}

test "any fit makes room for a pump, wherever the cavity was" (sketch: Sketch, sprayer: Sprayer) {
  expect_a_sound_fit(sprayer.put_in(sketch.design()))
}

test "a fit at the limits makes room for any pump" (extreme: Extreme, sprayer: Sprayer) {
  set_time_limit(120s)
  expect_a_sound_fit(sprayer.put_in(extreme.design()))
}

test "a fit with Keep base on keeps the base, the outside and the wall, around any pump" (
  extreme: Extreme,
  sprayer: Sprayer?,
) {
  set_time_limit(120s)
  expect_a_sound_fit(kept(extreme.design_with(sprayer)))
}

// 46² mm² over 48 mm, and 12 mm of bore, hold 102,171 mm³.
test "with the base kept, the cavity widens, then its ceiling rises, and then it falls short" {
  var shape = straight(:square)
  expect fit(edit shape, 95 * ml, kept_base) == :fitted
  expect heights(shape) == [1000, 5500]
  expect fit(edit shape, 100 * ml, kept_base) == :fitted
  expect heights(shape) == [1000, 5695]
  expect fit(edit shape, 110 * ml, kept_base) == :short(7829)
  expect shape.cavity == Outline.in_mm([(23, 10), (23, 58)])
}

test "a kept base is only thickened if it's under the minimum wall, and just to that" {
  var shape = bottle_of(:round, [(25, 0), (25, 60)], [(20, 1), (20, 55)])
  _ = fit(edit shape, each(1, 50, 500) * ml, kept_base)
  expect shape.base() == 200
}

// The sequence's highest floor is 57.99 mm up. From 58 mm, the bore holds 603 mm³.
test "a kept floor that's within a wall of the top gets the bore alone" {
  (section, half_width, held) =
    each((bottle.Section.round, 400, 603), (:oval, 400, 602), (:square, 280, 602))
  (volume, outcome) = each((1 * ml, Outcome.short(1 * ml - held)), (500, :oversized(held - 500)))
  var shape = Bottle { ..straight(section), cavity: exactly([(2000, 5800), (2000, 5990)]) }
  expect fit(edit shape, volume, kept_base) == outcome
  expect shape.cavity == exactly([(half_width, 5800), (half_width, 5801)])
  expect not wall.thinnest(shape).is_under(200)
}

// With its upper point narrowed to the bore, this line would be 5.2 mm across where the pump ends.
test "a line isn't narrowed onto the pump between two points, even on an oval's narrow side" {
  (section, times) = each((bottle.Section.round, 1), (:square, 1), (:oval, 2))
  var shape = bottle_of(section, [(25, 0), (25, 60)], [(times, 10), (20, 55)])
  pump = Pump { is_on: true, length: 3600 }
  expect model.takes(shape, pump, 200)
  expect fit(edit shape, 0, around(pump)) is :oversized(_) and model.takes(shape, pump, 200)
  expect 300 * times < shape.cavity.half_width_at(3400) <= 300 * times + 11
}

test "a short pump lets the floor rise into the bore, as it does with none" {
  var shape = straight(:round)
  expect fit(edit shape, 400, around(Pump { is_on: true, length: 500 })) == :oversized(51)
  expect heights(shape) == [5799, 5800]  // The rods take 152 of the bore's 603 mm³.
}

test "fitting again and again doesn't pile up points around the pump" {
  var shape = bottle_of(:round, [(25, 0), (25, 60)], [(1, 10), (1, 30), (20, 55)])
  (pump, volume) = (Pump { is_on: true, length: 4500, tube_width: 300 }, each(2 * ml, 9 * ml))
  _ = fit(edit shape, volume, around(pump))
  once = copy shape
  for _ in 0..20 { _ = fit(edit shape, volume, around(pump)) }
  expect (shape.capacity() - once.capacity()).abs() <= 50
  expect shape.cavity.points.size <= once.cavity.points.size + 2
}

test "fitting again and again doesn't wear the cavity away or pile up points" {
  var shape = bottle_of(:oval, [(30, 0), (20, 30), (30, 60)], [(14, 8), (14, 55)])
  volume = each(20 * ml, 35 * ml, 100 * ml)
  _ = fit(edit shape, volume, walls(200))
  once = copy shape
  for _ in 0..20 { _ = fit(edit shape, volume, walls(200)) }
  expect (shape.capacity() - once.capacity()).abs() <= 50
  expect shape.cavity.points.size <= once.cavity.points.size + 2
  expect (shape.cavity.bottom().height - once.cavity.bottom().height).abs() <= 5
}

// Returns whether a thin disc that reaches this far out would have the minimum wall around it. The
// bore is closed, or a neck with just the minimum wall would leave no room anywhere.
fn has_room(take outside: Outside, minimum: Int, half_width: Int, height: Int) -> Bool {
  outside.neck.bore_radius = 0
  if half_width > max_length { return false }
  disc = Outline.through([Point { half_width, height }, Point { half_width, height: height + 1 }])
    else panic("it rises")
  outside.outline.encloses(disc)
    and not wall.thinnest(Bottle { outside, cavity: disc }).is_under(minimum)
}

expect has_room(straight(:round).outside, 200, 2300, 3000)
expect not has_room(straight(:round).outside, 200, 2301, 3000)

fn expect_a_real_shortfall(drawn: Design) {
  var shape = drawn.bottle
  expect fit(edit shape, 10_000_000 * ml, walls(drawn.min_wall)) is :short(_)
  (floor, ceiling) = (shape.cavity.bottom().height, shape.cavity.top().height)
  expect floor == drawn.min_wall and ceiling == shape.outside.outline.top().height - drawn.min_wall
  for height in floor..ceiling by 97 {
    expect not has_room(
      shape.outside,
      drawn.min_wall + 3,
      shape.cavity.half_width_at(height) + 10,
      height,
    )
  }
}

test "a shortfall is real, since the cavity is everywhere within 0.13 mm of the wall" (
  sketch: Sketch,
) {
  expect_a_real_shortfall(sketch.design())
}

test "a shortfall at the limits leaves a cavity within 0.13 mm of the wall" (extreme: Extreme) {
  set_time_limit(120s)
  expect_a_real_shortfall(extreme.design())
}

test "a fit is sound and a shortfall is real at many limits at once" {
  set_time_limit(120s)
  drawn = each_limit()
  expect_a_sound_fit(drawn)
  expect_a_real_shortfall(drawn)
}
