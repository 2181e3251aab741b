// The minimum wall in three dimensions, for the whole bottle: its base, side and top, the glass
// around the bore, the neck, its root and its lip. Only claims use this.
//
// wall_rule.stet argues that only the narrow side and the body need looking at. This takes nothing
// of that for granted. It asks how near any empty place inside is to any place outside.
import ./bottle { Bottle, Outside }
import ./bottle_rule { is_sound }
import ./geometry {
  Place, are_apart, depth_of, inner_edge, outer_edge, past_circle, past_section, square,
}
import ./lines { line_at, spans }
import ./wall_rule { is_apart, keeps_wall }

pub spec fn has_wall_all_round(shape: Bottle, wall: Int) -> Bool {
  opaque

  every inside: Place {
    every beyond: Place {
      if needs_a_wall(shape, inside, beyond) { are_apart(inside, beyond, wall) }
    }
  }
}

// The bore opens at the lip, so it's only the cavity that has to stay clear of what's above that.
pub spec fn needs_a_wall(shape: Bottle, inside: Place, beyond: Place) -> Bool {
  outer = shape.outside.outline.points
  lip = outer[outer.size - 1].height + shape.outside.neck.height
  (is_hollow(shape, inside) and is_outside(shape.outside, beyond))
    or (is_in_cavity(shape, inside) and beyond.up >= lip)
}

// The inner surface counts as hollow, and the outer one as outside.
spec fn is_hollow(shape: Bottle, place: Place) -> Bool {
  is_in_cavity(shape, place) or is_in_bore(shape, place)
}

spec fn is_in_cavity(shape: Bottle, place: Place) -> Bool {
  cavity = shape.cavity.points
  if not spans(cavity, place.up) { return false }
  i = line_at(cavity, place.up)
  past_section(shape.outside, inner_edge(cavity[i - 1], cavity[i], place.up), place) <= 0
}

pub spec fn is_in_bore(shape: Bottle, place: Place) -> Bool {
  cavity = shape.cavity.points
  place.up >= cavity[cavity.size - 1].height
    and past_circle(shape.outside.neck.bore_radius, place) <= 0
}

// Apart from what's straight above the neck.
spec fn is_outside(outside: Outside, place: Place) -> Bool {
  outer = outside.outline.points
  place.up <= 0
    or is_beside_body(outside, place)
    or (place.up >= outer[outer.size - 1].height and past_circle(outside.neck.radius, place) >= 0)
}

spec fn is_beside_body(outside: Outside, place: Place) -> Bool {
  outer = outside.outline.points
  if not spans(outer, place.up) { return false }
  j = line_at(outer, place.up)
  past_section(outside, outer_edge(outer[j - 1], outer[j], place.up), place) >= 0
}

pub proof fn wall_goes_all_round(shape: Bottle, wall: Int) {
  require wall > 0,
    is_sound(shape.outside, wall),
    keeps_wall(shape.outside, shape.cavity.points, wall)
  claim has_wall_all_round(shape, wall)

  prove every inside: Place {
    every beyond: Place {
      if needs_a_wall(shape, inside, beyond) { are_apart(inside, beyond, wall) }
    }
  } by {
    places_are_apart(shape, wall, inside, beyond)
  }
}

proof fn places_are_apart(shape: Bottle, wall: Int, inside: Place, beyond: Place) {
  require wall > 0,
    is_sound(shape.outside, wall),
    keeps_wall(shape.outside, shape.cavity.points, wall)
  require needs_a_wall(shape, inside, beyond)
  claim are_apart(inside, beyond, wall)

  (outside, outer, cavity) = (shape.outside, shape.outside.outline.points, shape.cavity.points)
  if (beyond.up - inside.up).abs() >= wall {
    // This covers the base, and the top, the neck and the lip as seen from the cavity.
    squares_grow(wall, beyond.up - inside.up)
  } else if is_in_cavity(shape, inside) {
    (i, j) = (line_at(cavity, inside.up), line_at(outer, beyond.up))
    sections_are_apart(
      outside,
      inner_edge(cavity[i - 1], cavity[i], inside.up),
      outer_edge(outer[j - 1], outer[j], beyond.up),
      inside,
      beyond,
      wall,
    )
  } else {
    if is_beside_body(outside, beyond) {
      j = line_at(outer, beyond.up)
      edge = outer_edge(outer[j - 1], outer[j], beyond.up)
      section_holds_neck(outside, edge, beyond)
    }

    bore_is_apart(outside.neck.bore_radius, outside.neck.radius, inside, beyond, wall)
  }
}

pub proof fn bore_is_apart(bore: Int, neck: Int, inside: Place, beyond: Place, wall: Int) {
  require 0 <= bore,
    0 <= wall <= neck - bore,
    past_circle(bore, inside) <= 0,
    past_circle(neck, beyond) >= 0
  claim are_apart(inside, beyond, wall)

  circles_are_apart(
    inside.across,
    inside.forward,
    beyond.across - inside.across,
    beyond.forward - inside.forward,
    bore,
    neck - bore,
  )
}

pub proof fn section_holds_neck(outside: Outside, half_width: Int, place: Place) {
  require half_width * depth_of(outside) >= outside.neck.radius * 100,
    past_section(outside, half_width, place) >= 0
  claim past_circle(outside.neck.radius, place) >= 0

  // An ellipse holds a circle as wide as its depth.
  if outside.section is not :square {
    squares_grow(outside.neck.radius * 100, half_width * depth_of(outside))
    flattening_shortens(place.across, depth_of(outside))
  }
}

proof fn sections_are_apart(
  outside: Outside,
  inner: Int,
  outer: Int,
  inside: Place,
  beyond: Place,
  wall: Int,
) {
  require wall > 0, inner >= 0, (beyond.up - inside.up).abs() < wall
  require is_apart(outer - inner, (beyond.up - inside.up).abs(), wall, depth_of(outside))
  require past_section(outside, inner, inside) <= 0, past_section(outside, outer, beyond) >= 0
  claim are_apart(inside, beyond, wall)

  narrow_side_is_nearest(outside, inner, outer, inside, beyond)
}

pub proof fn narrow_side_is_nearest(
  outside: Outside,
  inner: Int,
  outer: Int,
  inside: Place,
  beyond: Place,
) {
  require 0 <= inner <= outer
  require past_section(outside, inner, inside) <= 0, past_section(outside, outer, beyond) >= 0
  claim 10_000 * (square(beyond.across - inside.across) + square(beyond.forward - inside.forward))
    >= square((outer - inner) * depth_of(outside))

  (across, forward) = (beyond.across - inside.across, beyond.forward - inside.forward)
  depth = depth_of(outside)
  if outside.section is :square {
    squares_grow(outer - inner, if beyond.across.abs() >= outer { across } else { forward })
  } else {
    circles_are_apart(
      inside.across * depth,
      inside.forward * 100,
      across * depth,
      forward * 100,
      inner * depth,
      (outer - inner) * depth,
    )

    // The section was flattened into a circle, which made no step longer.
    flattening_shortens(across, depth)
  }
}

// A step of (u, v) from within one circle to beyond another is at least as long as the gap.
proof fn circles_are_apart(x: Int, y: Int, u: Int, v: Int, radius: Int, gap: Int) {
  require radius >= 0, gap >= 0, square(x) + square(y) <= square(radius)
  require square(x + u) + square(y + v) >= square(radius + gap)
  claim square(u) + square(v) >= square(gap)

  (start, step, dot) = (square(x) + square(y), square(u) + square(v), x * u + y * v)
  if step < square(gap) {
    // The inequality of Cauchy and Schwarz.
    prove square(dot) + square(x * v - y * u) == start * step

    // So `dot` is at most `radius * gap`, and the step would end inside the larger circle.
    mul_monotonic(start, square(radius), step)
    mul_monotonic(step, square(gap), square(radius))
    roots_grow(dot, radius * gap)
  }
}

pub proof fn squares_grow(small: Int, large: Int) {
  require 0 <= small <= large.abs()
  claim square(small) <= square(large)
}

proof fn roots_grow(small: Int, large: Int) {
  require large >= 0, square(small) <= square(large)
  claim small <= large
}

pub proof fn flattening_shortens(length: Int, depth: Int) {
  require 0 <= depth <= 100
  claim square(length * depth) <= 10_000 * square(length)
}
