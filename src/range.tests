import ./extremes { Extreme, Sprayer }
import ./model
import ./samples {
  Sketch, bottle_of, design_of, exactly, fitted, kept, pumped, straight, thick_square,
}
import ./units { ml }
import ./wall

test "the range has each size once, in order, with the designer's own as it was drawn" {
  drawn = Design { ..Design.starter(), sizes: [100 * ml, 30 * ml, 50 * ml, 30 * ml] }
  sizes = members(drawn).map(member => member.design)
  expect sizes.map(size => size.label) == [30 * ml, 50 * ml, 100 * ml] and sizes[1] == drawn
}

test "eight times the volume is twice as wide and tall, under the same neck" {
  drawn = design_of(straight(:square))
  large = derive(drawn, 400 * ml).design.bottle
  expect large.outside
    == Outside { ..drawn.bottle.outside, outline: Outline.in_mm([(50, 0), (50, 120)]) }
  expect 432 * ml <= large.capacity() <= 432 * ml + 300
}

// Half the size would be 25 mm by 30 mm, which holds at most 9.1 ml within 3.5 mm walls.
test "a small size grows until the minimum wall leaves room for its volume" {
  drawn = Design { ..design_of(straight(:square)), label: 80 * ml, min_wall: 350 }
  small = derive(drawn, 10 * ml).design.bottle
  expect 1250 < small.outside.widest() < 1350
  expect 10_800 <= small.capacity() <= 10_820 and not wall.thinnest(small).is_under(350)
}

test "a tiny size is still wide enough for the neck" {
  tiny = derive(Design.starter(), 1 * ml).design
  expect tiny.flaw() is none and tiny.bottle.outside.widest() == 750
}

test "a size that would be over 500 mm stops there, and falls short" {
  slim = design_of(bottle_of(:round, [(9, 0), (9, 400)], [(6, 5), (6, 395)]))
  giant = derive(slim, 5000 * ml).design
  expect giant.bottle.outside.outline.top().height == max_length
  expect giant.flaw() is none and giant.bottle.capacity() < giant.needed_capacity()
}

fn tube_of(size: Design) -> Int { size.pump.tube_length(size.bottle) }

fn has_its_headspace(member: Member) -> Bool {
  member.measured.fill is :reaches(line) and line.headspace * 100 >= member.design.label * 8
}

test "each size has the same pump, its own tube, and its headspace around them" {
  drawn = fitted(pumped(Design.starter()))
  sizes = members(drawn)
  expect sizes.map(member => tube_of(member.design)) == [2447, 3317, 4100, 5400, 7037]
  expect sizes.all(member => member.design.pump == drawn.pump and has_its_headspace(member))
}

test "a long pump lowers the floor, and the body only grows if that isn't enough" {
  (label, before, after, floor) = each((30 * ml, 6260, 6260, 660), (15 * ml, 5216, 5800, 200))
  expect derive(Design.starter(), label).design.bottle.outside.height() == before
  member = derive(pumped(Design.starter(), 5500), label)
  shape = member.design.bottle
  expect shape.outside.height() == after and shape.cavity.bottom().height == floor
  expect shape.outside.neck == Design.starter().bottle.outside.neck
  expect tube_of(member.design) == 0 and has_its_headspace(member)
}

// At half the size, the pump ends beside a line that would be 4 mm across.
test "a scaled cavity is widened as far as the pump needs" {
  drawn = pumped(design_of(bottle_of(:round, [(25, 0), (25, 60)], [(2, 10), (2, 40), (20, 55)])))
  small = derive(Design { ..drawn, label: 8 * ml, headspace: 0 }, 1 * ml).design
  expect small.bottle.outside.height() == 4000 and small.flaw() is none
  expect 300 < small.bottle.cavity.half_width_at(2000) <= 311
}

test "with Keep base on, each size's base is scaled as its body is" {
  (label, base, width) = each((15, 656, 2408), (30, 810, 2972), (50, 952, 3492), (200, 1511, 5542))
  member = derive(kept(thick_square()), label * ml)
  shape = member.design.bottle
  expect (shape.base() - base).abs() <= 5 and (2 * shape.outside.widest() - width).abs() <= 5
  expect has_its_headspace(member) and not member.is_oversized
}

test "a scaled base that would be under the minimum wall is just that thick" {
  var drawn = kept(design_of(straight(:square)))
  drawn.bottle.cavity = Outline.in_mm([(20, 3), (20, 55)])
  small = derive(Design { ..drawn, label: 40 * ml }, 5 * ml).design.bottle
  expect small.outside.widest() == 1250 and small.base() == 200
}

// The pump has to end 1 mm above the floor, so 44 mm of the body have to be above that, out of 50.
test "a long pump doesn't lower a kept floor, so the body grows" {
  member = derive(kept(pumped(Design.starter(), 5500)), each(15, 30) * ml)
  shape = member.design.bottle
  expect shape.outside.outline.top().height == 5279 and shape.base() == 879
  expect tube_of(member.design) == 0 and has_its_headspace(member)
}

test "a size whose kept floor stays within a wall of the top stops at the limit, and falls short" {
  var drawn = kept(design_of(straight(:round)))
  drawn.bottle.cavity = exactly([(2000, 5998), (2000, 5999)])
  size = derive(drawn, 15 * ml).design
  expect size.bottle.outside.outline.top().height == 49_999 and size.bottle.base() == 49_983
  expect size.flaw() is none and not wall.thinnest(size.bottle).is_under(200)
  expect size.bottle.capacity() < size.needed_capacity()
}

// The body's width gives the scale to within a unit, unless the neck has kept it from shrinking.
fn expect_a_scaled_base(size: Design, drawn: Design) {
  (outside, base) = (size.bottle.outside, size.bottle.base())
  (width, drawn_width) = (outside.widest(), drawn.bottle.outside.widest())
  expect drawn.min_wall
    <= base
    <= max(drawn.bottle.base() * (width + 1) / drawn_width, drawn.min_wall)
  if width > outside.half_width_around(outside.neck.radius) {
    expect base >= drawn.bottle.base() * width / drawn_width
  }
}

fn expect_a_sound_size(drawn: Design, label: Label) {
  size = derive(drawn, label).design
  outside = size.bottle.outside
  expect outside.neck == drawn.bottle.outside.neck and size.flaw() is none
  expect not wall.thinnest(size.bottle).is_under(drawn.min_wall)
  expect size.pump == drawn.pump and model.takes(size.bottle, drawn.pump, drawn.min_wall)
  if drawn.keeps_base { expect_a_scaled_base(size, drawn) }
  is_at_limit = max(outside.widest(), outside.outline.top().height) > max_length - 10
  expect size.bottle.capacity() >= size.needed_capacity() or is_at_limit
}

test "any size has the same neck and no flaw, and holds its volume unless it's at the limit" (
  sketch: Sketch,
  label: Label,
) {
  drawn = fitted(sketch.design())
  expect_a_sound_size(drawn, label)
}

test "a size of a design at the limits has its neck, its wall and its volume" (
  extreme: Extreme,
  label: Label,
) {
  set_time_limit(120s)
  expect_a_sound_size(extreme.design(), label)
}

test "any pump that goes into a design goes into each size" (
  extreme: Extreme,
  sprayer: Sprayer,
  label: Label,
) {
  set_time_limit(120s)
  drawn = fitted(sprayer.put_in(extreme.design()))
  expect_a_sound_size(drawn, label)
}

test "with Keep base on, any size has a scaled base, its neck, its wall and its volume" (
  extreme: Extreme,
  sprayer: Sprayer?,
  label: Label,
) {
  set_time_limit(120s)
  expect_a_sound_size(kept(extreme.design_with(sprayer)), label)
}
