// The promise about the minimum wall, which is `has_no_thin_wall`. No empty place inside the bottle
// is nearer than the minimum to any place outside, with nothing rounded. Only claims use this.
//
// The rules in wall_steps/ are steps toward it, and proofs/min_wall.stet leads from them to it:
// - A fit keeps `rounded_outlines_are_apart`, from which `rounded_solids_are_apart` follows.
// - A drawn cavity that f leaves has been checked for `exact_outlines_are_apart`.
// - The bore alone needs no step, since the neck's wall is never under the minimum.
part proofs/min_wall

import ./bottle { Bottle, Outside }
import ./bottle_rule { could_exist, is_sound }
import ./design { Constraints }
import ./fit_rule { is_bore_alone }
import ./geometry {
  Place, are_apart, depth_of, exact_edge, outer_edge, past_circle, past_line, square, squared_reach,
  times,
}
import ./lines { line_at, past_outline, spans }
import ./outline { Point }
import ./wall_steps/exact_outlines { clears_side, clears_top, exact_outlines_are_apart }
import ./wall_steps/rounded_solids { rounded_solids_are_apart }

pub spec fn has_no_thin_wall(shape: Bottle, wall: Int) -> Bool {
  opaque

  every inside: Place {
    every beyond: Place {
      if needs_a_wall(shape, inside, beyond) { are_apart(inside, beyond, wall) }
    }
  }
}

// Within the bore's circle the way up is open, so the lip is only a wall over what's further out.
spec fn needs_a_wall(shape: Bottle, inside: Place, beyond: Place) -> Bool {
  (outer, neck) = (shape.outside.outline.points, shape.outside.neck)
  ((is_in_cavity(shape, inside) or is_in_bore(shape, inside)) and is_outside(shape.outside, beyond))
    or (is_in_cavity(shape, inside)
      and past_circle(neck.bore_radius, inside) > 0
      and beyond.up >= outer[outer.size - 1].height + neck.height)
}

spec fn is_in_cavity(shape: Bottle, place: Place) -> Bool {
  cavity = shape.cavity.points
  spans(cavity, place.up) and past_outline(shape.outside, cavity, place) <= 0
}

pub spec fn is_in_bore(shape: Bottle, place: Place) -> Bool {
  cavity = shape.cavity.points
  place.up >= cavity[cavity.size - 1].height
    and past_circle(shape.outside.neck.bore_radius, place) <= 0
}

// Apart from what's straight above the neck.
spec fn is_outside(outside: Outside, place: Place) -> Bool {
  outer = outside.outline.points
  place.up <= 0
    or (spans(outer, place.up) and past_outline(outside, outer, place) >= 0)
    or (place.up >= outer[outer.size - 1].height and past_circle(outside.neck.radius, place) >= 0)
}
