// The plain geometry that the rules are worded in. Only claims use this, and it calls none of the
// code that they're about.
part proofs/geometry

import ./bottle { Outside }
import ./outline { Point }

// In hundredths of a millimetre from the centre of the base.
pub spec data Place { across: Int, forward: Int, up: Int }

pub spec fn square(n: Int) -> Int { n * n }

// Whether √a + √b is at most √c.
pub spec fn roots_fit(a: Int, b: Int, c: Int) -> Bool {
  a + b <= c and 4 * a * b <= square(c - a - b)
}

pub spec fn are_apart(a: Place, b: Place, wall: Int) -> Bool {
  square(b.across - a.across) + square(b.forward - a.forward) + square(b.up - a.up) >= square(wall)
}

pub spec fn times(place: Place, factor: Int) -> Place {
  Place { across: place.across * factor, forward: place.forward * factor, up: place.up * factor }
}

// How deep the body is from front to back, as a percentage of its width.
pub spec fn depth_of(outside: Outside) -> Int {
  if outside.section is :oval { outside.oval_depth } else { 100 }
}

// The square of how far a cross section reaches from the axis, which in a square is at a corner.
pub spec fn squared_reach(outside: Outside, half_width: Int) -> Int {
  square(half_width) * if outside.section is :square { 2 } else { 1 }
}

// A line's half width at a height, times the line's own height.
pub spec fn exact_edge(low: Point, high: Point, height: Int) -> Int {
  low.half_width * (high.height - height) + high.half_width * (height - low.height)
}

// The half width itself, rounded out for the cavity and in for the outside, so that each surface is
// rounded toward the other.
pub spec fn inner_edge(low: Point, high: Point, height: Int) -> Int {
  widening = (high.half_width - low.half_width) * (height - low.height)
  low.half_width + widening.ceil_div(max(high.height - low.height, 1))
}

pub spec fn outer_edge(low: Point, high: Point, height: Int) -> Int {
  widening = (high.half_width - low.half_width) * (height - low.height)
  low.half_width + widening.floor_div(max(high.height - low.height, 1))
}

// These two are below 0 inside the shape, 0 on it and above 0 outside it.
pub spec fn past_circle(radius: Int, place: Place) -> Int {
  square(place.across) + square(place.forward) - square(radius)
}

pub spec fn past_section(outside: Outside, half_width: Int, place: Place) -> Int {
  if outside.section is :square {
    return max(place.across.abs(), place.forward.abs()) - half_width
  }

  depth = depth_of(outside)
  square(place.across * depth) + square(place.forward * 100) - square(half_width * depth)
}

// Everything is multiplied by the line's height, so that nothing is rounded.
pub spec fn past_line(outside: Outside, low: Point, high: Point, place: Place) -> Int {
  past_section(outside, exact_edge(low, high, place.up), times(place, high.height - low.height))
}
