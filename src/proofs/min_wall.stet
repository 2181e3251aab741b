// Why each way of coming by a cavity leaves no thin wall.
part of min_wall_rule

pub proof fn exact_outlines_leave_no_thin_wall(shape: Bottle, wall: Int) {
  require wall > 0, could_exist(shape, wall), exact_outlines_are_apart(shape, wall)
  claim has_no_thin_wall(shape, wall)

  prove every inside: Place {
    every beyond: Place {
      if needs_a_wall(shape, inside, beyond) { are_apart(inside, beyond, wall) }
    }
  } by {
    places_are_apart(shape, wall, inside, beyond)
  }
}

proof fn places_are_apart(shape: Bottle, wall: Int, inside: Place, beyond: Place) {
  require wall > 0, could_exist(shape, wall), exact_outlines_are_apart(shape, wall)
  require needs_a_wall(shape, inside, beyond)
  claim are_apart(inside, beyond, wall)

  (outside, outer, cavity) = (shape.outside, shape.outside.outline.points, shape.cavity.points)
  is_beside = spans(outer, beyond.up) and past_outline(outside, outer, beyond) >= 0
  if (beyond.up - inside.up).abs() >= wall {
    // This covers the base.
    geometry.squares_grow(wall, beyond.up - inside.up)
  } else if is_in_cavity(shape, inside) {
    i = line_at(cavity, inside.up)
    (c, d) = (cavity[i - 1], cavity[i])
    if is_beside {
      j = line_at(outer, beyond.up)
      side_is_apart(outside, outer[j - 1], outer[j], c, d, inside, beyond, wall)
    } else {
      top_is_apart(outside, c, d, inside, beyond, wall)
    }
  } else {
    bore_is_apart(outside, inside, beyond, wall)
  }
}

// What's within the bore's circle has the minimum wall, so long as it's that far above the table.
proof fn bore_is_apart(outside: Outside, inside: Place, beyond: Place, wall: Int) {
  require wall > 0, is_sound(outside, wall), is_outside(outside, beyond)
  require inside.up >= wall, past_circle(outside.neck.bore_radius, inside) <= 0
  claim are_apart(inside, beyond, wall)

  outer = outside.outline.points
  if spans(outer, beyond.up) and past_outline(outside, outer, beyond) >= 0 {
    j = line_at(outer, beyond.up)
    (a, b) = (outer[j - 1], outer[j])
    geometry.rounding_takes_in_more(outside, a, b, beyond)
    geometry.section_holds_neck(outside, outer_edge(a, b, beyond.up), beyond)
  }

  if beyond.up > 0 {
    geometry.neck_is_apart_from_bore(
      outside.neck.bore_radius, outside.neck.radius, inside, beyond, wall,
    )
  }
}

pub proof fn bore_alone_leaves_no_thin_wall(shape: Bottle, constraints: Constraints) {
  spec wall = constraints.wall

  require is_sound(shape.outside, wall)
  require is_bore_alone(shape.outside, shape.cavity.points, constraints)

  claim has_no_thin_wall(shape, wall)

  (outside, cavity) = (shape.outside, shape.cavity.points)
  prove every inside: Place {
    every beyond: Place {
      if needs_a_wall(shape, inside, beyond) { are_apart(inside, beyond, wall) }
    }
  } by {
    if is_in_cavity(shape, inside) {
      geometry.section_is_within_reach(outside, cavity[0].half_width, inside)
    }

    if needs_a_wall(shape, inside, beyond) { bore_is_apart(outside, inside, beyond, wall) }
  }
}

proof fn side_is_apart(
  outside: Outside,
  a: Point,
  b: Point,
  c: Point,
  d: Point,
  inside: Place,
  beyond: Place,
  wall: Int,
) {
  require a.height < b.height, c.height < d.height, c.height <= inside.up <= d.height
  require (beyond.up - inside.up).abs() < wall
  require clears_side(a, b, beyond.up, c, d, inside.up, depth_of(outside), wall)
  require past_line(outside, c, d, inside) <= 0, past_line(outside, a, b, beyond) >= 0
  claim are_apart(inside, beyond, wall)

  // Both places are brought to one scale, at which both half widths are whole.
  (outer_rise, inner_rise) = (b.height - a.height, d.height - c.height)
  (inner, outer) = (exact_edge(c, d, inside.up), exact_edge(a, b, beyond.up))
  (near, far) =
    (times(times(inside, inner_rise), outer_rise), times(times(beyond, outer_rise), inner_rise))
  geometry.scaling_keeps_side(outside, inner, times(inside, inner_rise), outer_rise)
  geometry.scaling_keeps_side(outside, outer, times(beyond, outer_rise), inner_rise)
  geometry.narrow_side_is_nearest(outside, inner * outer_rise, outer * inner_rise, near, far)
  level = square(beyond.across - inside.across) + square(beyond.forward - inside.forward)
  unit = square(100 * inner_rise * outer_rise)
  prove 10_000 * (square(far.across - near.across) + square(far.forward - near.forward))
    == level * unit

  // The scale is above 0.
  geometry.squares_grow(1, 100 * inner_rise * outer_rise)

  // So it can be divided out again.
  geometry.factor_cancels(square(wall) - square(beyond.up - inside.up), level, unit)
}

proof fn top_is_apart(
  outside: Outside,
  low: Point,
  high: Point,
  inside: Place,
  beyond: Place,
  wall: Int,
) {
  require low.height < high.height, inside.up <= outside.outline.top().height <= beyond.up
  require beyond.up - inside.up < wall, clears_top(outside, low, high, inside.up, wall)
  require past_line(outside, low, high, inside) <= 0
  require past_circle(outside.neck.radius, beyond) >= 0
    or (past_circle(outside.neck.bore_radius, inside) > 0
      and beyond.up >= outside.outline.top().height + outside.neck.height)
  claim are_apart(inside, beyond, wall)

  (rise, below) = (high.height - low.height, outside.outline.top().height - inside.up)
  (near, far) = (times(inside, rise), times(beyond, rise))
  reach = squared_reach(outside, exact_edge(low, high, inside.up))
  geometry.section_is_within_reach(outside, exact_edge(low, high, inside.up), near)
  geometry.scaling_keeps_circle(outside.neck.bore_radius, inside, rise)
  geometry.scaling_keeps_circle(outside.neck.radius, beyond, rise)

  // Only what's outside the bore has to clear the lip, and it does. So this place is over the
  // ledge.
  prove past_circle(outside.neck.radius, beyond) >= 0
  margin = square(wall) - square(below)
  geometry.step_is_long(
    near.across,
    near.forward,
    far.across - near.across,
    far.forward - near.forward,
    reach,
    margin * square(rise),
    square(outside.neck.radius * rise),
  )
  level = square(beyond.across - inside.across) + square(beyond.forward - inside.forward)
  prove square(far.across - near.across) + square(far.forward - near.forward)
    == level * square(rise)
  geometry.factor_cancels(margin, level, square(rise))
}

pub proof fn rounded_solids_leave_no_thin_wall(shape: Bottle, wall: Int) {
  require rounded_solids_are_apart(shape, wall)
  claim has_no_thin_wall(shape, wall)

  (outside, outer, cavity) = (shape.outside, shape.outside.outline.points, shape.cavity.points)
  prove every inside: Place {
    every beyond: Place {
      if needs_a_wall(shape, inside, beyond) { are_apart(inside, beyond, wall) }
    }
  } by {
    if spans(cavity, inside.up) {
      i = line_at(cavity, inside.up)
      geometry.rounding_takes_in_more(outside, cavity[i - 1], cavity[i], inside)
    }

    if spans(outer, beyond.up) {
      j = line_at(outer, beyond.up)
      geometry.rounding_takes_in_more(outside, outer[j - 1], outer[j], beyond)
    }

    prove rounded_solids.needs_a_rounded_wall(shape, inside, beyond)
  }
}
