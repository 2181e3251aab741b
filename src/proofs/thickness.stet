// Why a cavity with good walls has no thin one in three dimensions, and nor has a fitted cavity.
part of thickness_rule

pub proof fn good_walls_are_thick(shape: Bottle, wall: Int) {
  require wall > 0, could_exist(shape, wall), has_good_walls(shape, wall)
  claim has_no_thin_wall(shape, wall)

  prove every inside: Place {
    every beyond: Place {
      if needs_a_wall(shape, inside, beyond) { are_apart(inside, beyond, wall) }
    }
  } by {
    places_are_apart(shape, wall, inside, beyond)
  }
}

proof fn places_are_apart(shape: Bottle, wall: Int, inside: Place, beyond: Place) {
  require wall > 0, could_exist(shape, wall), has_good_walls(shape, wall)
  require needs_a_wall(shape, inside, beyond)
  claim are_apart(inside, beyond, wall)

  (outside, outer, cavity) = (shape.outside, shape.outside.outline.points, shape.cavity.points)
  is_beside = spans(outer, beyond.up) and past_outline(outside, outer, beyond) >= 0
  if (beyond.up - inside.up).abs() >= wall {
    // This covers the base.
    glass_rule.squares_grow(wall, beyond.up - inside.up)
  } else if is_in_cavity(shape, inside) {
    i = line_at(cavity, inside.up)
    (c, d) = (cavity[i - 1], cavity[i])
    if is_beside {
      j = line_at(outer, beyond.up)
      side_is_apart(outside, outer[j - 1], outer[j], c, d, inside, beyond, wall)
    } else {
      top_is_apart(outside, c, d, inside, beyond, wall)
    }
  } else {
    bore_is_apart(outside, inside, beyond, wall)
  }
}

// What's within the bore's circle has the minimum wall, so long as it's that far above the table.
proof fn bore_is_apart(outside: Outside, inside: Place, beyond: Place, wall: Int) {
  require wall > 0, is_sound(outside, wall), is_outside(outside, beyond)
  require inside.up >= wall, past_circle(outside.neck.bore_radius, inside) <= 0
  claim are_apart(inside, beyond, wall)

  outer = outside.outline.points
  if spans(outer, beyond.up) and past_outline(outside, outer, beyond) >= 0 {
    j = line_at(outer, beyond.up)
    (a, b) = (outer[j - 1], outer[j])
    rounding_takes_in_more(outside, a, b, beyond)
    glass_rule.section_holds_neck(outside, outer_edge(a, b, beyond.up), beyond)
  }

  if beyond.up > 0 {
    glass_rule.bore_is_apart(outside.neck.bore_radius, outside.neck.radius, inside, beyond, wall)
  }
}

pub proof fn bore_walls_are_thick(shape: Bottle, constraints: Constraints) {
  spec wall = constraints.wall

  require is_sound(shape.outside, wall)
  require is_bore_alone(shape.outside, shape.cavity.points, constraints)

  claim has_no_thin_wall(shape, wall)

  (outside, cavity) = (shape.outside, shape.cavity.points)
  prove every inside: Place {
    every beyond: Place {
      if needs_a_wall(shape, inside, beyond) { are_apart(inside, beyond, wall) }
    }
  } by {
    if is_in_cavity(shape, inside) {
      section_is_within_reach(outside, cavity[0].half_width, inside)
    }

    if needs_a_wall(shape, inside, beyond) { bore_is_apart(outside, inside, beyond, wall) }
  }
}

proof fn side_is_apart(
  outside: Outside,
  a: Point,
  b: Point,
  c: Point,
  d: Point,
  inside: Place,
  beyond: Place,
  wall: Int,
) {
  require a.height < b.height, c.height < d.height, c.height <= inside.up <= d.height
  require (beyond.up - inside.up).abs() < wall
  require clears_side(a, b, beyond.up, c, d, inside.up, depth_of(outside), wall)
  require past_line(outside, c, d, inside) <= 0, past_line(outside, a, b, beyond) >= 0
  claim are_apart(inside, beyond, wall)

  // Both places are brought to one scale, at which both half widths are whole.
  (outer_rise, inner_rise) = (b.height - a.height, d.height - c.height)
  (inner, outer) = (exact_edge(c, d, inside.up), exact_edge(a, b, beyond.up))
  (near, far) =
    (times(times(inside, inner_rise), outer_rise), times(times(beyond, outer_rise), inner_rise))
  scaling_keeps_side(outside, inner, times(inside, inner_rise), outer_rise)
  scaling_keeps_side(outside, outer, times(beyond, outer_rise), inner_rise)
  glass_rule.narrow_side_is_nearest(outside, inner * outer_rise, outer * inner_rise, near, far)
  level = square(beyond.across - inside.across) + square(beyond.forward - inside.forward)
  unit = square(100 * inner_rise * outer_rise)
  prove 10_000 * (square(far.across - near.across) + square(far.forward - near.forward))
    == level * unit

  // The scale is above 0.
  glass_rule.squares_grow(1, 100 * inner_rise * outer_rise)

  // So it can be divided out again.
  factor_cancels(square(wall) - square(beyond.up - inside.up), level, unit)
}

proof fn top_is_apart(
  outside: Outside,
  low: Point,
  high: Point,
  inside: Place,
  beyond: Place,
  wall: Int,
) {
  require low.height < high.height, inside.up <= outside.outline.top().height <= beyond.up
  require beyond.up - inside.up < wall, clears_top(outside, low, high, inside.up, wall)
  require past_line(outside, low, high, inside) <= 0
  require past_circle(outside.neck.radius, beyond) >= 0
    or (past_circle(outside.neck.bore_radius, inside) > 0
      and beyond.up >= outside.outline.top().height + outside.neck.height)
  claim are_apart(inside, beyond, wall)

  (rise, below) = (high.height - low.height, outside.outline.top().height - inside.up)
  (near, far) = (times(inside, rise), times(beyond, rise))
  reach = squared_reach(outside, exact_edge(low, high, inside.up))
  section_is_within_reach(outside, exact_edge(low, high, inside.up), near)
  scaling_keeps_circle(outside.neck.bore_radius, inside, rise)
  scaling_keeps_circle(outside.neck.radius, beyond, rise)

  // Only what's outside the bore has to clear the lip, and it does. So this place is over the
  // ledge.
  prove past_circle(outside.neck.radius, beyond) >= 0
  margin = square(wall) - square(below)
  step_is_long(
    near.across,
    near.forward,
    far.across - near.across,
    far.forward - near.forward,
    reach,
    margin * square(rise),
    square(outside.neck.radius * rise),
  )
  level = square(beyond.across - inside.across) + square(beyond.forward - inside.forward)
  prove square(far.across - near.across) + square(far.forward - near.forward)
    == level * square(rise)
  factor_cancels(margin, level, square(rise))
}

proof fn section_is_within_reach(outside: Outside, half_width: Int, place: Place) {
  require past_section(outside, half_width, place) <= 0
  claim square(place.across) + square(place.forward) <= squared_reach(outside, half_width)

  if outside.section is :square {
    glass_rule.squares_grow(place.across.abs(), half_width)
    glass_rule.squares_grow(place.forward.abs(), half_width)
  } else {
    depth = depth_of(outside)
    glass_rule.flattening_shortens(place.forward, depth)
    factor_cancels(square(place.across) + square(place.forward), square(half_width), square(depth))
  }
}

// A step of (u, v) from within √a of the axis to beyond √c is at least √b long.
proof fn step_is_long(x: Int, y: Int, u: Int, v: Int, a: Int, b: Int, c: Int) {
  require roots_fit(a, b, c), square(x) + square(y) <= a, square(x + u) + square(y + v) >= c
  claim square(u) + square(v) >= b

  (start, step, dot) = (square(x) + square(y), square(u) + square(v), x * u + y * v)
  if step < b {
    // The inequality of Cauchy and Schwarz.
    prove square(dot) + square(x * v - y * u) == start * step
    mul_monotonic(start, a, step)
    mul_monotonic(step, b, a)
    prove 2 * dot >= c - a - b + 1
    glass_rule.squares_grow(c - a - b + 1, 2 * dot)
  }
}

proof fn scaling_keeps_side(outside: Outside, half_width: Int, place: Place, factor: Int) {
  require factor > 0
  claim past_section(outside, half_width * factor, times(place, factor)).sign()
    == past_section(outside, half_width, place).sign()

  past = past_section(outside, half_width, place)
  scaled = past_section(outside, half_width * factor, times(place, factor))
  if outside.section is not :square { prove scaled == past * square(factor) }
}

proof fn scaling_keeps_circle(radius: Int, place: Place, factor: Int) {
  require factor > 0
  claim past_circle(radius * factor, times(place, factor)).sign()
    == past_circle(radius, place).sign()
}

proof fn factor_cancels(small: Int, large: Int, factor: Int) {
  require factor > 0, small * factor <= large * factor
  claim small <= large
}

// What's inside a line is inside it when it's rounded out, and likewise for what's outside it.
proof fn rounding_takes_in_more(outside: Outside, low: Point, high: Point, place: Place) {
  require low.height <= place.up <= high.height, low.height < high.height
  claim if past_line(outside, low, high, place) <= 0 {
    past_section(outside, inner_edge(low, high, place.up), place) <= 0
  }

  claim if past_line(outside, low, high, place) >= 0 {
    past_section(outside, outer_edge(low, high, place.up), place) >= 0
  }

  (rise, exact) = (high.height - low.height, exact_edge(low, high, place.up))
  (least, most) = (outer_edge(low, high, place.up), inner_edge(low, high, place.up))
  scaling_keeps_side(outside, least, place, rise)
  scaling_keeps_side(outside, most, place, rise)
  wider_holds_more(outside, least * rise, exact, times(place, rise))
  wider_holds_more(outside, exact, most * rise, times(place, rise))
}

proof fn wider_holds_more(outside: Outside, narrow: Int, wide: Int, place: Place) {
  require 0 <= narrow <= wide
  claim past_section(outside, wide, place) <= past_section(outside, narrow, place)
}

pub proof fn fitted_walls_are_thick(shape: Bottle, wall: Int) {
  require has_wall_all_round(shape, wall)
  claim has_no_thin_wall(shape, wall)

  (outside, outer, cavity) = (shape.outside, shape.outside.outline.points, shape.cavity.points)
  prove every inside: Place {
    every beyond: Place {
      if needs_a_wall(shape, inside, beyond) { are_apart(inside, beyond, wall) }
    }
  } by {
    if spans(cavity, inside.up) {
      i = line_at(cavity, inside.up)
      rounding_takes_in_more(outside, cavity[i - 1], cavity[i], inside)
    }

    if spans(outer, beyond.up) {
      j = line_at(outer, beyond.up)
      rounding_takes_in_more(outside, outer[j - 1], outer[j], beyond)
    }

    prove glass_rule.needs_a_wall(shape, inside, beyond)
  }
}
