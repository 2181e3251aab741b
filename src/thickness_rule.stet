// The minimum wall for any cavity, fitted or drawn, in three dimensions. Only claims use this.
//
// glass_rule.stet rounds each surface toward the other, and keeps the whole cavity away from the
// lip. A fit has that much to spare, but a drawn cavity with just the minimum wall needn't.
part proofs/thickness

import ./bottle { Bottle, Outside }
import ./bottle_rule { could_exist, is_sound }
import ./design { Constraints }
import ./fit_rule { is_bore_alone }
import ./gauge_rule { clears_side, clears_top, has_good_walls }
import ./geometry {
  Place, are_apart, depth_of, exact_edge, outer_edge, past_circle, past_line, square, squared_reach,
  times,
}
import ./glass_rule { has_wall_all_round, is_in_bore }
import ./lines { line_at, past_outline, spans }
import ./outline { Point }

pub spec fn has_no_thin_wall(shape: Bottle, wall: Int) -> Bool {
  opaque

  every inside: Place {
    every beyond: Place {
      if needs_a_wall(shape, inside, beyond) { are_apart(inside, beyond, wall) }
    }
  }
}

// Within the bore's circle the way up is open, so the lip is only a wall over what's further out.
spec fn needs_a_wall(shape: Bottle, inside: Place, beyond: Place) -> Bool {
  (outer, neck) = (shape.outside.outline.points, shape.outside.neck)
  ((is_in_cavity(shape, inside) or is_in_bore(shape, inside)) and is_outside(shape.outside, beyond))
    or (is_in_cavity(shape, inside)
      and past_circle(neck.bore_radius, inside) > 0
      and beyond.up >= outer[outer.size - 1].height + neck.height)
}

spec fn is_in_cavity(shape: Bottle, place: Place) -> Bool {
  cavity = shape.cavity.points
  spans(cavity, place.up) and past_outline(shape.outside, cavity, place) <= 0
}

// Apart from what's straight above the neck.
spec fn is_outside(outside: Outside, place: Place) -> Bool {
  outer = outside.outline.points
  place.up <= 0
    or (spans(outer, place.up) and past_outline(outside, outer, place) >= 0)
    or (place.up >= outer[outer.size - 1].height and past_circle(outside.neck.radius, place) >= 0)
}
