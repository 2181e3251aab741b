// Smaller and larger bottles from one design.
import ./bottle { Bottle, Outside }
import ./design { Design, Label }
import ./fit
import ./measure { Measurements }
import ./outline { Outline, Point }
import ./search
import ./units { max_length }
import ./wall_rule { keeps_wall }

// A scale of this much leaves the body as it is.
const full_scale = 10_000

pub data Member { design: Design, measured: Measurements }

pub fn members(drawn: Design) -> List<Member> {
  claim every member in result {
    member.design.bottle.outside.neck == drawn.bottle.outside.neck
  }

  claim result.map(member => member.design.label) == drawn.labels()
  claim every member in result {
    shape = member.design.bottle
    member.design == drawn or keeps_wall(shape.outside, shape.cavity.points, drawn.min_wall)
  }

  all_sizes(drawn).map(size => Member { design: size, measured: Measurements.of(size) })
}

// Returns a design for each size, from the smallest up. The designer's own is left as it was drawn.
fn all_sizes(drawn: Design) -> List<Design> {
  drawn.labels().map(label => if label == drawn.label { drawn } else { derive(drawn, label) })
}

// Scales the body, and fits its cavity to this label.
fn derive(drawn: Design, label: Label) -> Design {
  claim result.label == label and result.bottle.outside.neck == drawn.bottle.outside.neck
  claim keeps_wall(result.bottle.outside, result.bottle.cavity.points, drawn.min_wall)

  var derived = Design { ..drawn, label }
  derived.bottle = scaled(drawn, body_scale(drawn, derived))

  // Anyone who shows a size compares its capacity with what it needs.
  _ = fit.fit(edit derived.bottle, derived.min_wall, derived.needed_capacity())
  derived
}

// The body's volume goes with the label's. But the minimum wall doesn't shrink with it, so a body
// that's then too tight is made just large enough.
fn body_scale(drawn: Design, derived: Design) -> Int {
  outside = drawn.bottle.outside
  largest = max_length * full_scale / max(outside.widest(), outside.outline.top().height)
  ratio = (F64(derived.label) / F64(drawn.label)).cbrt()
  in_proportion = (ratio * F64(full_scale)).round().to_int() else panic("labels are limited")
  least = min(in_proportion, largest)

  var enough = least
  while enough < largest and not has_room(drawn, enough, derived) {
    enough = min(2 * enough, largest)
  }

  search.first(least, enough, scale => has_room(drawn, scale, derived))
}

fn has_room(drawn: Design, scale: Int, derived: Design) -> Bool {
  fit.largest_capacity(scaled(drawn, scale), drawn.min_wall) >= derived.needed_capacity()
}

// The body stays wide enough for the neck, and tall enough for its walls.
fn scaled(drawn: Design, scale: Int) -> Bottle {
  outside = drawn.bottle.outside
  around_neck = outside.half_width_around(outside.neck.radius)
  var outer = scaled_points(outside.outline, scale, _ => around_neck)
  edit top = outer[outer.size - 1]
  top.height = max(top.height, 2 * drawn.min_wall + 1)

  inner = scaled_points(drawn.bottle.cavity, scale, point => fit.narrowest(outside, point))
  Bottle {
    outside: Outside { ..outside, outline: Outline.through(outer) else panic("the points rise") },
    cavity: Outline.through(inner) else panic("the points rise"),
  }
}

// Points that would round to the same height are kept a unit apart.
fn scaled_points(profile: Outline, scale: Int, narrowest: fn(Point) -> Int) -> List<Point> {
  var points = List<Point>(), lowest = 0
  for point in profile.points {
    height = max(point.height * scale / full_scale, lowest)
    half_width = max(point.half_width * scale / full_scale, narrowest(point))
    points.push(Point { half_width, height })
    lowest = height + 1
  }

  points
}
