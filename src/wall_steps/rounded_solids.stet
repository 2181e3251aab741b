// A fit's second step toward min_wall_rule.stet. Only claims use this.
//
// rounded_outlines.stet argues that only the narrow side and the body need looking at. This takes
// none of that for granted. It asks how near any empty place inside is to any place outside.
//
// It asks for more than the promise does. Each surface is rounded toward the other, and the whole
// cavity stays away from the lip. A fit has that much to spare, but a drawn cavity needn't.
import ../bottle { Bottle, Outside }
import ../bottle_rule { is_sound }
import ../geometry { Place, are_apart, depth_of, inner_edge, outer_edge, past_circle, past_section }
import ../lines { line_at, spans }
import ../min_wall_rule { is_in_bore }
import ./rounded_outlines { is_apart, rounded_outlines_are_apart }

pub spec fn rounded_solids_are_apart(shape: Bottle, wall: Int) -> Bool {
  opaque

  every inside: Place {
    every beyond: Place {
      if needs_a_rounded_wall(shape, inside, beyond) { are_apart(inside, beyond, wall) }
    }
  }
}

// The bore opens at the lip, so it's only the cavity that has to stay clear of what's above that.
pub spec fn needs_a_rounded_wall(shape: Bottle, inside: Place, beyond: Place) -> Bool {
  outer = shape.outside.outline.points
  lip = outer[outer.size - 1].height + shape.outside.neck.height
  is_hollow = is_in_rounded_cavity(shape, inside) or is_in_bore(shape, inside)
  (is_hollow and is_outside_rounded_body(shape.outside, beyond))
    or (is_in_rounded_cavity(shape, inside) and beyond.up >= lip)
}

// The inner surface counts as hollow, and the outer one as outside.
spec fn is_in_rounded_cavity(shape: Bottle, place: Place) -> Bool {
  cavity = shape.cavity.points
  if not spans(cavity, place.up) { return false }
  i = line_at(cavity, place.up)
  past_section(shape.outside, inner_edge(cavity[i - 1], cavity[i], place.up), place) <= 0
}

// Apart from what's straight above the neck.
spec fn is_outside_rounded_body(outside: Outside, place: Place) -> Bool {
  outer = outside.outline.points
  place.up <= 0
    or is_beside_rounded_body(outside, place)
    or (place.up >= outer[outer.size - 1].height and past_circle(outside.neck.radius, place) >= 0)
}

spec fn is_beside_rounded_body(outside: Outside, place: Place) -> Bool {
  outer = outside.outline.points
  if not spans(outer, place.up) { return false }
  j = line_at(outer, place.up)
  past_section(outside, outer_edge(outer[j - 1], outer[j], place.up), place) >= 0
}

pub proof fn outlines_keep_solids_apart(shape: Bottle, wall: Int) {
  require wall > 0,
    is_sound(shape.outside, wall),
    rounded_outlines_are_apart(shape.outside, shape.cavity.points, wall)
  claim rounded_solids_are_apart(shape, wall)

  prove every inside: Place {
    every beyond: Place {
      if needs_a_rounded_wall(shape, inside, beyond) { are_apart(inside, beyond, wall) }
    }
  } by {
    rounded_places_are_apart(shape, wall, inside, beyond)
  }
}

proof fn rounded_places_are_apart(shape: Bottle, wall: Int, inside: Place, beyond: Place) {
  require wall > 0,
    is_sound(shape.outside, wall),
    rounded_outlines_are_apart(shape.outside, shape.cavity.points, wall)
  require needs_a_rounded_wall(shape, inside, beyond)
  claim are_apart(inside, beyond, wall)

  (outside, outer, cavity) = (shape.outside, shape.outside.outline.points, shape.cavity.points)
  if (beyond.up - inside.up).abs() >= wall {
    // This covers the base, and the top, the neck and the lip as seen from the cavity.
    geometry.squares_grow(wall, beyond.up - inside.up)
  } else if is_in_rounded_cavity(shape, inside) {
    (i, j) = (line_at(cavity, inside.up), line_at(outer, beyond.up))
    sections_are_apart(
      outside,
      inner_edge(cavity[i - 1], cavity[i], inside.up),
      outer_edge(outer[j - 1], outer[j], beyond.up),
      inside,
      beyond,
      wall,
    )
  } else {
    if is_beside_rounded_body(outside, beyond) {
      j = line_at(outer, beyond.up)
      edge = outer_edge(outer[j - 1], outer[j], beyond.up)
      geometry.section_holds_neck(outside, edge, beyond)
    }

    geometry.neck_is_apart_from_bore(
      outside.neck.bore_radius, outside.neck.radius, inside, beyond, wall,
    )
  }
}

proof fn sections_are_apart(
  outside: Outside,
  inner: Int,
  outer: Int,
  inside: Place,
  beyond: Place,
  wall: Int,
) {
  require wall > 0, inner >= 0, (beyond.up - inside.up).abs() < wall
  require is_apart(outer - inner, (beyond.up - inside.up).abs(), wall, depth_of(outside))
  require past_section(outside, inner, inside) <= 0, past_section(outside, outer, beyond) >= 0
  claim are_apart(inside, beyond, wall)

  geometry.narrow_side_is_nearest(outside, inner, outer, inside, beyond)
}
