// Facts about circles, cross sections and squares, which the proofs of several rules use.
part of geometry

pub proof fn narrow_side_is_nearest(
  outside: Outside,
  inner: Int,
  outer: Int,
  inside: Place,
  beyond: Place,
) {
  require 0 <= inner <= outer
  require past_section(outside, inner, inside) <= 0, past_section(outside, outer, beyond) >= 0
  claim 10_000 * (square(beyond.across - inside.across) + square(beyond.forward - inside.forward))
    >= square((outer - inner) * depth_of(outside))

  (across, forward) = (beyond.across - inside.across, beyond.forward - inside.forward)
  depth = depth_of(outside)
  if outside.section is :square {
    squares_grow(outer - inner, if beyond.across.abs() >= outer { across } else { forward })
  } else {
    circles_are_apart(
      inside.across * depth,
      inside.forward * 100,
      across * depth,
      forward * 100,
      inner * depth,
      (outer - inner) * depth,
    )

    // The section was flattened into a circle, which made no step longer.
    flattening_shortens(across, depth)
  }
}

pub proof fn neck_is_apart_from_bore(
  bore: Int,
  neck: Int,
  inside: Place,
  beyond: Place,
  wall: Int,
) {
  require 0 <= bore,
    0 <= wall <= neck - bore,
    past_circle(bore, inside) <= 0,
    past_circle(neck, beyond) >= 0
  claim are_apart(inside, beyond, wall)

  circles_are_apart(
    inside.across,
    inside.forward,
    beyond.across - inside.across,
    beyond.forward - inside.forward,
    bore,
    neck - bore,
  )
}

pub proof fn section_holds_neck(outside: Outside, half_width: Int, place: Place) {
  require half_width * depth_of(outside) >= outside.neck.radius * 100,
    past_section(outside, half_width, place) >= 0
  claim past_circle(outside.neck.radius, place) >= 0

  // An ellipse holds a circle as wide as its depth.
  if outside.section is not :square {
    squares_grow(outside.neck.radius * 100, half_width * depth_of(outside))
    flattening_shortens(place.across, depth_of(outside))
  }
}

pub proof fn section_is_within_reach(outside: Outside, half_width: Int, place: Place) {
  require past_section(outside, half_width, place) <= 0
  claim square(place.across) + square(place.forward) <= squared_reach(outside, half_width)

  if outside.section is :square {
    squares_grow(place.across.abs(), half_width)
    squares_grow(place.forward.abs(), half_width)
  } else {
    depth = depth_of(outside)
    flattening_shortens(place.forward, depth)
    factor_cancels(square(place.across) + square(place.forward), square(half_width), square(depth))
  }
}

// What's inside a line is inside it when it's rounded out, and likewise for what's outside it.
pub proof fn rounding_takes_in_more(outside: Outside, low: Point, high: Point, place: Place) {
  require low.height <= place.up <= high.height, low.height < high.height
  claim if past_line(outside, low, high, place) <= 0 {
    past_section(outside, inner_edge(low, high, place.up), place) <= 0
  }

  claim if past_line(outside, low, high, place) >= 0 {
    past_section(outside, outer_edge(low, high, place.up), place) >= 0
  }

  (rise, exact) = (high.height - low.height, exact_edge(low, high, place.up))
  (least, most) = (outer_edge(low, high, place.up), inner_edge(low, high, place.up))
  scaling_keeps_side(outside, least, place, rise)
  scaling_keeps_side(outside, most, place, rise)
  wider_holds_more(outside, least * rise, exact, times(place, rise))
  wider_holds_more(outside, exact, most * rise, times(place, rise))
}

proof fn wider_holds_more(outside: Outside, narrow: Int, wide: Int, place: Place) {
  require 0 <= narrow <= wide
  claim past_section(outside, wide, place) <= past_section(outside, narrow, place)
}

pub proof fn scaling_keeps_side(outside: Outside, half_width: Int, place: Place, factor: Int) {
  require factor > 0
  claim past_section(outside, half_width * factor, times(place, factor)).sign()
    == past_section(outside, half_width, place).sign()

  past = past_section(outside, half_width, place)
  scaled = past_section(outside, half_width * factor, times(place, factor))
  if outside.section is not :square { prove scaled == past * square(factor) }
}

pub proof fn scaling_keeps_circle(radius: Int, place: Place, factor: Int) {
  require factor > 0
  claim past_circle(radius * factor, times(place, factor)).sign()
    == past_circle(radius, place).sign()
}

// A step of (u, v) from within one circle to beyond another is at least as long as the gap.
proof fn circles_are_apart(x: Int, y: Int, u: Int, v: Int, radius: Int, gap: Int) {
  require radius >= 0, gap >= 0, square(x) + square(y) <= square(radius)
  require square(x + u) + square(y + v) >= square(radius + gap)
  claim square(u) + square(v) >= square(gap)

  (start, step, dot) = (square(x) + square(y), square(u) + square(v), x * u + y * v)
  if step < square(gap) {
    // The inequality of Cauchy and Schwarz.
    prove square(dot) + square(x * v - y * u) == start * step

    // So `dot` is at most `radius * gap`, and the step would end inside the larger circle.
    mul_monotonic(start, square(radius), step)
    mul_monotonic(step, square(gap), square(radius))
    roots_grow(dot, radius * gap)
  }
}

// A step of (u, v) from within √a of the axis to beyond √c is at least √b long.
pub proof fn step_is_long(x: Int, y: Int, u: Int, v: Int, a: Int, b: Int, c: Int) {
  require roots_fit(a, b, c), square(x) + square(y) <= a, square(x + u) + square(y + v) >= c
  claim square(u) + square(v) >= b

  (start, step, dot) = (square(x) + square(y), square(u) + square(v), x * u + y * v)
  if step < b {
    // The inequality of Cauchy and Schwarz.
    prove square(dot) + square(x * v - y * u) == start * step
    mul_monotonic(start, a, step)
    mul_monotonic(step, b, a)
    prove 2 * dot >= c - a - b + 1
    squares_grow(c - a - b + 1, 2 * dot)
  }
}

pub proof fn flattening_shortens(length: Int, depth: Int) {
  require 0 <= depth <= 100
  claim square(length * depth) <= 10_000 * square(length)
}

pub proof fn squares_grow(small: Int, large: Int) {
  require 0 <= small <= large.abs()
  claim square(small) <= square(large)
}

proof fn roots_grow(small: Int, large: Int) {
  require large >= 0, square(small) <= square(large)
  claim small <= large
}

pub proof fn factor_cancels(small: Int, large: Int, factor: Int) {
  require factor > 0, small * factor <= large * factor
  claim small <= large
}
