import ./bottle { Neck, Outside, Section }
import ./cap { Cap }
import ./extremes { Extreme, Sprayer, each_limit }
import ./model { Lean }
import ./pump { Pump }
import ./samples { Sketch, bottle_of, design_of, exactly, fitted, is_near, straight }
import ./units { ml }

fn fill_line(bottle: Bottle, label: Volume, pump: Pump = Pump {}) -> FillLine {
  :reaches(line) = fill(bottle, label, pump) else panic("it overflows")
  line
}

test "the liquid rises from the cavity's floor" {
  line = fill_line(straight(:square), 48 * ml)  // 30 mm of 1600 mm²
  expect is_near(line.height, 40.0) and is_near(line.gap, 30.0)
  expect line.headspace == 24_753
}

test "the liquid rises more slowly as the cavity widens" {
  cone = bottle_of(:square, [(25, 0), (25, 60)], [(10, 10), (20, 40)])
  expect is_near(fill_line(cone, 9500).height, 25.0)  // 20 × (100 + 150 + 225)
}

test "the liquid goes on up the round bore of a square bottle" {
  expect is_near(fill_line(straight(:square), 72_500).height, 64.947)  // 55 + 500 / 16π
}

test "a bottle can be filled to the lip, and no further" {
  brim = fill_line(straight(:round), 57_302)
  expect brim.headspace == 0 and is_near(brim.gap, 0.0, 0.02)
  expect fill(straight(:round), 57_303) == :overflows(1)
  expect fill(straight(:round), 60 * ml) == :overflows(2698)
}

// The cavity is 40 mm by 20 mm, so each millimetre holds 200π mm³.
test "an oval's liquid stands twice as deep as it would in a round bottle" {
  expect is_near(fill_line(straight(:oval), 20 * ml).height, 41.831)
  expect is_near(fill_line(straight(:round), 20 * ml).height, 25.915)
}

// The tube takes π mm² from 11 mm up to 50 mm, and the pump 9π mm² from there: 688.01 mm³ in all.
test "the liquid rises around the tube and the pump, and spills sooner" {
  (tank, pump) = (straight(:square), Pump { is_on: true, tube_width: 200 })
  expect is_near(fill_line(tank, 1600, pump).height, 11.0)
  expect is_near(fill_line(tank, 48 * ml, pump).height, 40.057)  // 11 + 46,400 / (1600 - π)
  expect is_near(fill_line(tank, 72 * ml, pump).height, 66.999)  // 70 - 65.97 / 7π
  expect fill_line(tank, 72_064, pump).headspace == 0 and fill(tank, 72_065, pump) == :overflows(1)
}

// The model has to hold too little a micrometre below the line, and enough a micrometre above it.
fn expect_true_fill(drawn: Design, measured: Measurements) {
  (shape, label) = (drawn.bottle, F64(drawn.label))
  expect -0.001 < model.held(shape) - F64(measured.capacity) < 1.001
  taken = drawn.pump.volume_in(shape)
  expect -0.001 < F64(taken) - model.taken(shape, drawn.pump) < 1.001
  match measured.fill {
    :reaches(line) => {
      held = [line.height - 0.001, line.height + 0.001].map(level => {
        model.held_below(shape, level) - model.taken_below(shape, drawn.pump, level)
      })

      expect held[0] < label <= held[1]
      lip = shape.outside.outline.top().height + shape.outside.neck.height
      expect is_near(line.height + line.gap, F64(lip) / 100.0)
      expect line.headspace >= 0 and drawn.label + line.headspace + taken == measured.capacity
    }
    :overflows(spilled) => expect spilled > 0 and drawn.label - spilled + taken == measured.capacity
  }
}

// An angle is shown to a tenth of a degree.
const angle_tolerance = 0.1

// The model has to come back from each lean short of the angle, whichever way it's leaned, and has
// to fall from one just past it.
fn expect_true_angle(drawn: Design, liquid: Volume, angle: F64) {
  (shape, cap, pump) = (drawn.bottle, drawn.cap, drawn.pump)
  expect 0.0 < angle <= 90.0
  for (share, heading) in [(0.3, 0.0), (0.7, 0.0)] + headings(5.0).map(heading => (1.0, heading)) {
    lean = Lean { angle: angle * share - angle_tolerance, heading }
    if lean.angle > 0.0 {
      expect model.overhang(shape, liquid, lean, lean.angle, cap, pump) < 0.0
    }
  }

  expect angle == 90.0 or headings(0.25).any(heading => {
    lean = Lean { angle: angle + angle_tolerance, heading }
    model.overhang(shape, liquid, lean, angle, cap, pump) > 0.0
  })
}

// From the front round to the side, so many degrees apart.
fn headings(step: F64) -> List<F64> {
  List.filled_by((90.0 / step).to_int_clamped(0, 1000) + 1, i => F64(i) * step)
}

fn expect_true_measurements(drawn: Design) {
  measured = Measurements.of(drawn)
  expect_true_fill(drawn, measured)
  expect is_near(measured.glass_weight, model.glass_grams(drawn.bottle))
  expect_true_angle(drawn, 0, measured.tips_empty)
  expect_true_angle(drawn, drawn.label, measured.tips_filled)
}

// Its walls are thin, so that the liquid has much to do with when it falls.
test "a part-filled bottle of each cross section agrees with the model" {
  flask = bottle_of(
    each(:round, :oval, :square),
    [(30, 0), (41, 20), (20, 90)],
    [(29, 1), (40, 20), (19, 89)],
  )
  expect_true_measurements(Design { ..design_of(flask), label: flask.capacity() * each(1..=5) / 5 })
}

test "any fitted bottle agrees with the model" (sketch: Sketch) {
  set_time_limit(120s)
  drawn = fitted(sketch.design())
  expect_true_measurements(drawn)
}

test "a bottle that's fitted around any pump agrees with the model" (
  sketch: Sketch,
  sprayer: Sprayer,
  cap: Cap,
) {
  set_time_limit(120s)
  drawn = fitted(sprayer.put_in(Design { ..sketch.design(), cap }))
  expect_true_measurements(drawn)
}

// Most labels are far from what such a bottle holds, so it's also tried with one that part fills
// it.
test "a bottle at the limits agrees with the model" (extreme: Extreme, share: u8) {
  set_time_limit(120s)
  drawn = extreme.design()
  expect_true_measurements(drawn)
  if design.Label.of(drawn.bottle.capacity() * share / 255) is some(label) {
    expect_true_measurements(Design { ..drawn, label })
  }
}

test "a bottle at the limits agrees with the model under any cap" (extreme: Extreme, cap: Cap) {
  set_time_limit(120s)
  expect_true_measurements(Design { ..extreme.design(), cap })
}

// The pump takes up to a third of this thin flask, so much of the largest label spills.
test "a bottle with its pump in agrees with the model" {
  var flask = bottle_of(each(Section.all), [(30, 0), (30, 90)], [(29, 1), (29, 89)])
  flask.outside.neck = Neck { radius: 1500, bore_radius: 1300, height: 1000 }
  pump = Pump { is_on: true, width: 2500, length: each(500, 6000, 9700), tube_width: 2000 }
  drawn = Design { ..design_of(flask), label: flask.capacity() * each(1..=3) / 3, pump }
  expect drawn.flaw() is none
  expect_true_measurements(drawn)
}

// The points are in hundredths of a millimetre, and the neck is the narrowest that there can be.
fn thin_necked(
  section: Section,
  outer: [(Int, Int)],
  inner: [(Int, Int)],
  neck_height: Int,
) -> Design {
  neck = Neck { radius: 150, bore_radius: 100, height: neck_height }
  outside = Outside { outline: exactly(outer), section, oval_depth: 24, neck }
  Design { ..design_of(Bottle { outside, cavity: exactly(inner) }), min_wall: 50 }
}

test "a pool that's much wider than its slices are thick agrees with the model" {
  outer = [(150, 0), (50_000, 25_098), (150, 50_000)]
  top = thin_necked(:round, outer, [(50, 1), (49_999, 25_098), (150, 49_999)], 1)
  expect_true_measurements(Design { ..top, label: 5000 * ml })
}

test "a low cavity under a tall neck agrees with the model" {
  tray = thin_necked(:square, [(50_000, 0), (150, 101)], [(49_505, 1), (50, 100)], 50_000)
  expect_true_measurements(Design { ..tray, label: 3873 })
}

test "a tiny bottle that spills has no bubble left in it" {
  expect_true_measurements(thin_necked(:oval, [(625, 0), (625, 101)], [(624, 1), (50, 12)], 1))
}

// The liquid has further to run along an oval's width, and here that outweighs the wider base.
test "a flat oval on a small foot falls toward its narrow end" {
  outer = [(700, 0), (700, 600), (10_000, 650), (10_000, 2550), (700, 2600)]
  saucer = thin_necked(:oval, outer, [(9750, 710), (9750, 2490)], 1000).bottle
  drawn = Design { ..design_of(saucer), label: 75 * ml, min_wall: 50 }
  expect drawn.flaw() is none
  expect_true_measurements(drawn)
  angle = Measurements.of(drawn).tips_filled
  expect model.overhang(saucer, drawn.label, Lean { angle: angle + 0.5 }, angle) < 0.0
}

fn comes_back(drawn: Design, lean: Lean) -> Bool {
  model.overhang(drawn.bottle, drawn.label, lean, lean.angle) < 0.0
}

// Toward the front it falls at 11.5°, and toward the side its rim lands first and holds it up.
test "a flat oval on a foot falls soonest between its broad side and its narrow end" {
  outer = [(2092, 0), (2092, 1000), (10_000, 1050), (10_000, 3000), (2092, 3050)]
  var drawn = thin_necked(:oval, outer, [(9833, 1110), (9833, 2940)], 100)
  (drawn.bottle.outside.oval_depth, drawn.label) = (30, 64_300)
  expect drawn.flaw() is none and not comes_back(drawn, Lean { angle: 8.8, heading: 55.0 })
  expect Measurements.of(drawn).tips_filled < 8.8
  expect_true_measurements(drawn)
}

// The heading matters most where the liquid outweighs the glass and has far to run. The foot's
// height decides on which headings the rim lands in time.
test "a thin, flat bottle on a foot agrees with the model" {
  set_time_limit(120s)
  (foot, rise) = (each(1200, 2000), each(400, 700, 1000))
  outer = [(foot, 0), (foot, rise), (10_000, rise + 50), (10_000, rise + 2000), (foot, rise + 2050)]
  drawn = thin_necked(each(:oval, :square), outer, [(9800, rise + 100), (9800, rise + 1950)], 100)
  expect_true_measurements(Design { ..drawn, label: drawn.bottle.capacity() * each(1..=3) / 4 })
}

// A little liquid runs further up the trough of a corner than it does up a flat side.
test "a thin square box falls soonest between a side and a corner" {
  var drawn = thin_necked(
    :square,
    [(50_000, 0), (50_000, 50_000)],
    [(50, 1), (49_999, 40), (49_999, 49_999)],
    1,
  )
  drawn.bottle.outside.neck = Neck { radius: 50_000, bore_radius: 49_950, height: 1 }
  expect_true_measurements(Design { ..drawn, label: 79_415 })
}

test "a bottle at many limits at once agrees with the model" {
  set_time_limit(120s)
  expect_true_measurements(each_limit())
}
