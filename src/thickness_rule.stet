// The minimum wall for any cavity, fitted or drawn, in three dimensions. Only claims use this.
//
// glass_rule.stet rounds each surface toward the other, and keeps the whole cavity away from the
// lip. A fit has that much to spare, but a drawn cavity with just the minimum wall needn't.
part proofs/thickness

import ./bottle { Bottle, Outside }
import ./bottle_rule { could_exist, exact_edge, is_sound }
import ./design { Constraints }
import ./fit_rule { is_bore_alone }
import ./gauge_rule { clears_side, clears_top, has_good_walls, roots_fit, squared_reach }
import ./glass_rule {
  Place, are_apart, has_wall_all_round, is_in_bore, past_circle, past_section, square,
}
import ./lines { line_at, spans }
import ./outline { Point }
import ./wall_rule { depth_of, inner_edge, outer_edge }

pub spec fn has_no_thin_wall(shape: Bottle, wall: Int) -> Bool {
  opaque

  every inside: Place {
    every beyond: Place {
      if needs_a_wall(shape, inside, beyond) { are_apart(inside, beyond, wall) }
    }
  }
}

// Within the bore's circle the way up is open, so the lip is only a wall over what's further out.
spec fn needs_a_wall(shape: Bottle, inside: Place, beyond: Place) -> Bool {
  (outer, neck) = (shape.outside.outline.points, shape.outside.neck)
  ((is_in_cavity(shape, inside) or is_in_bore(shape, inside)) and is_outside(shape.outside, beyond))
    or (is_in_cavity(shape, inside)
      and past_circle(neck.bore_radius, inside) > 0
      and beyond.up >= outer[outer.size - 1].height + neck.height)
}

spec fn is_in_cavity(shape: Bottle, place: Place) -> Bool {
  cavity = shape.cavity.points
  spans(cavity, place.up) and past_outline(shape.outside, cavity, place) <= 0
}

// Apart from what's straight above the neck.
spec fn is_outside(outside: Outside, place: Place) -> Bool {
  outer = outside.outline.points
  place.up <= 0
    or (spans(outer, place.up) and past_outline(outside, outer, place) >= 0)
    or (place.up >= outer[outer.size - 1].height and past_circle(outside.neck.radius, place) >= 0)
}

// Below 0 inside the outline, 0 on it and above 0 outside it.
pub spec fn past_outline(outside: Outside, points: [Point], place: Place) -> Int {
  if not spans(points, place.up) { return 0 }
  i = line_at(points, place.up)
  past_line(outside, points[i - 1], points[i], place)
}

// Everything is multiplied by the line's height, so that nothing is rounded.
pub spec fn past_line(outside: Outside, low: Point, high: Point, place: Place) -> Int {
  past_section(outside, exact_edge(low, high, place.up), times(place, high.height - low.height))
}

spec fn times(place: Place, factor: Int) -> Place {
  Place { across: place.across * factor, forward: place.forward * factor, up: place.up * factor }
}
