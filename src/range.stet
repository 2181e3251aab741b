// Smaller and larger bottles from one design.
import ./bottle { Bottle, Outside }
import ./bottle_rule { is_sound }
import ./design { Design, Label }
import ./fit
import ./measure { Measurements }
import ./outline { Outline, Point }
import ./pump_rule { goes_in, suits }
import ./range_rule { has_scaled_widths, is_at_scale, is_derived }
import ./search
import ./units { max_length }

// A scale of this much leaves the body as it is.
pub const full_body_scale = 10_000

// `is_oversized` is for a derived size whose smallest cavity holds more than it needs.
pub data Member { design: Design, measured: Measurements, is_oversized: Bool = false }

// From the smallest up. The designer's own is left as it was drawn.
pub fn members(drawn: Design) -> List<Member> {
  proved require drawn.flaw() is none
  claim every member in result {
    member.design.bottle.outside.neck == drawn.bottle.outside.neck
  }

  claim result.map(member => member.design.label) == drawn.labels()
  claim every member in result { member.design.flaw() is none }
  claim every member in result { goes_in(drawn.pump, member.design.bottle, drawn.min_wall) }
  claim every member in result { member.measured.capacity == member.design.bottle.capacity() }
  claim every member in result { identical(member.measured, Measurements.of(member.design)) }
  claim every member in result {
    if member.design.label == drawn.label {
      member.design == drawn
    } else {
      is_derived(member, drawn)
    }
  }

  drawn.labels().map(label => if label == drawn.label {
    Member { design: drawn, measured: Measurements.of(drawn) }
  } else {
    derive(drawn, label)
  })
}

// Scales the body, and fits its cavity to this label.
fn derive(drawn: Design, label: Label) -> Member {
  proved require drawn.flaw() is none
  claim result.design.label == label and result.design.flaw() is none and is_derived(result, drawn)
  claim identical(result.measured, Measurements.of(result.design))

  var derived = Design { ..drawn, label }
  scale = body_scale(drawn, derived)
  derived.bottle = scaled(drawn, scale)
  outcome = fit.fit(edit derived.bottle, derived.needed_space(), derived.constraints())
  prove if drawn.keeps_base { is_at_scale(derived.bottle, drawn, scale) }
  Member {
    design: derived,
    measured: Measurements.of(derived),
    is_oversized: outcome is :oversized(_),
  }
}

// The body's volume goes with the label's. But the minimum wall and the pump don't shrink with it,
// so a body that's then too tight or too low is made just large enough. A kept base is scaled too.
fn body_scale(drawn: Design, derived: Design) -> Int {
  proved require drawn.flaw() is none
  claim if scaled(drawn, result) returns shape { suits(drawn.pump, shape.outside, drawn.min_wall) }
  claim if drawn.keeps_base and scaled(drawn, result) returns shape {
    fit.can_keep_base(shape, drawn.pump)
  }

  claim has_room(drawn, result, derived) or result == largest_scale(drawn.bottle.outside)

  largest = largest_scale(drawn.bottle.outside)
  ratio = (F64(derived.label) / F64(drawn.label)).cbrt()
  in_proportion = (ratio * F64(full_body_scale)).round().to_int() else panic("labels are limited")
  least = min(in_proportion, largest)

  var enough = least
  while enough < largest and not has_room(drawn, enough, derived) {
    enough = min(2 * enough, largest)
  }

  search.first(least, enough, scale => has_room(drawn, scale, derived))
}

fn largest_scale(outside: Outside) -> Int {
  claim result >= full_body_scale
  claim any point in outside.outline.points {
    max(point.half_width, point.height) * result / full_body_scale >= max_length - 5
  }

  max_length * full_body_scale / max(outside.widest(), outside.outline.top().height)
}

fn has_room(drawn: Design, scale: Int, derived: Design) -> Bool {
  (shape, pump) = (scaled(drawn, scale), drawn.pump)
  pump.allows_floor(shape.outside, drawn.min_wall)
    and (not drawn.keeps_base or fit.can_keep_base(shape, pump))
    and fit.largest_space(shape, drawn.constraints()) >= derived.needed_space()
}

// The body stays wide enough for the neck, and tall enough for its walls.
fn scaled(drawn: Design, scale: Int) -> Bottle {
  claim result.outside == Outside { ..drawn.bottle.outside, outline: result.outside.outline }
  claim if is_sound(drawn.bottle.outside, drawn.min_wall) {
    is_sound(result.outside, drawn.min_wall)
  }

  // A body that's no smaller than the design's takes its pump.
  claim if scale >= full_body_scale { result.outside.height() >= drawn.bottle.outside.height() }
  claim is_scaled_up(result.outside.outline.points, drawn.bottle.outside.outline.points, scale)
  claim has_scaled_widths(result.outside, drawn.bottle.outside, scale)
  claim result.base() == max(drawn.bottle.base() * scale / full_body_scale, 0)

  // Such a body also has no less room above its floor.
  claim if scale >= full_body_scale and drawn.flaw() is none {
    result.outside.height() - result.base() >= drawn.bottle.outside.height() - drawn.bottle.base()
  }

  outside = drawn.bottle.outside
  around_neck = outside.half_width_around(outside.neck.radius)
  var outer = scaled_points(outside.outline, scale, _ => around_neck)
  edit top = outer[outer.size - 1]
  top.height = max(top.height, 2 * drawn.min_wall + 1)

  inner = scaled_points(drawn.bottle.cavity, scale, point => fit.narrowest(outside, point))
  Bottle {
    outside: Outside { ..outside, outline: Outline.through(outer) else panic("the points rise") },
    cavity: Outline.through(inner) else panic("the points rise"),
  }
}

spec fn is_scaled_up(points: [Point], drawn: [Point], scale: Int) -> Bool {
  points.size == drawn.size and every i in 0..points.size {
    points[i].half_width >= drawn[i].half_width * scale / full_body_scale
      and points[i].height >= drawn[i].height * scale / full_body_scale
  }
}

// Points that would round to the same height are kept a unit apart.
fn scaled_points(profile: Outline, scale: Int, narrowest: fn(Point) -> Int) -> List<Point> {
  claim is_scaled_up(result, profile.points, scale)
  claim every i, point in result {
    point.half_width
      == max(profile.points[i].half_width * scale / full_body_scale, narrowest(profile.points[i]))
  }

  claim result[0].height == max(profile.points[0].height * scale / full_body_scale, 0)

  var points = List<Point>(), lowest = 0
  for point in profile.points {
    height = max(point.height * scale / full_body_scale, lowest)
    half_width = max(point.half_width * scale / full_body_scale, narrowest(point))
    points.push(Point { half_width, height })
    lowest = height + 1
  }

  points
}
