// What the f key owes the designer. Only claims use this.
import ./app { Notice }
import ./bottle { Bottle }
import ./design { Design }
import ./design_rule { constraints_of, space_of, with_headspace }
import ./fit_rule { has_fitted_walls, is_largest, is_smallest, is_snug }
import ./min_wall_rule { has_no_thin_wall }
import ./outline { Outline }
import ./units { length_text, rounded_up_text }
import ./wall { Wall }
import ./wall_steps/exact_outlines { exact_outlines_are_apart }

// Either the cavity is fitted, or nothing has changed because it was better than a fit. Neither
// leaves a wall under the minimum. `thinnest` is the wall that was shown before.
pub spec fn is_answered(after: Design, notice: Notice, drawn: Design, thinnest: Wall) -> Bool {
  has_no_thin_wall(after.bottle, drawn.min_wall)
    and loses_nothing(after, drawn, thinnest)
    and (if drawn.keeps_base { is_base_kept(after, notice, drawn) })
    and (if notice.text.ends_with(" The base is kept.") { floor_of(after) == floor_of(drawn) })
    and ((is_refitted(after, drawn) and is_told_truly(after, notice))
      or (after == drawn and is_rightly_left(drawn, notice, thinnest)))
}

spec fn floor_of(drawn: Design) -> Int { drawn.bottle.cavity.points[0].height }

// The base is no thinner than it was, and only thicker if the minimum wall needs that. The notice
// then ends with its new figure. Otherwise a warning, which is what states a shortfall or an
// excess, ends by saying that it's kept.
spec fn is_base_kept(after: Design, notice: Notice, drawn: Design) -> Bool {
  (was, now) = (floor_of(drawn), floor_of(after))
  now == max(was, drawn.min_wall)
    and if now > was {
      notice.text.ends_with(" The base is thickened to {length_text(now)} mm.")
    } else {
      if notice.is_warning { notice.text.ends_with(" The base is kept.") }
    }
}

// Nothing but the cavity has changed, and it keeps the design's own minimum wall.
spec fn is_refitted(fitted: Design, drawn: Design) -> Bool {
  fitted == Design { ..drawn, bottle: Bottle { ..drawn.bottle, cavity: fitted.bottle.cavity } }
    and has_fitted_walls(fitted.bottle.outside, fitted.bottle.cavity.points, constraints_of(drawn))
}

// A bottle with good walls, none of them shown under the minimum, is left no shorter of its volume
// than it was.
spec fn loses_nothing(fitted: Design, drawn: Design, thinnest: Wall) -> Bool {
  needed = with_headspace(drawn.label, drawn)
  thinnest.is_under(drawn.min_wall)
    or not exact_outlines_are_apart(drawn.bottle, drawn.min_wall)
    or space_of(fitted.bottle, drawn) >= min(space_of(drawn.bottle, drawn), needed)
}

// The bottle holds the label's volume and the headspace with nothing wasted, or else a warning
// begins with how far short or over it is.
spec fn is_told_truly(fitted: Design, notice: Notice) -> Bool {
  shape = fitted.bottle
  needed = with_headspace(fitted.label, fitted)
  missing = needed - space_of(shape, fitted)
  if missing > 0 {
    notice.is_warning
      and notice.text.starts_with("{rounded_up_text(missing)} ml short of ")
      and is_largest(shape.outside, shape.cavity.points, constraints_of(fitted))
  } else if notice.is_warning {
    missing < 0
      and notice.text.starts_with("{rounded_up_text(-missing)} ml over ")
      and is_smallest(shape.outside, shape.cavity.points, constraints_of(fitted))
  } else {
    notice.text.starts_with("The cavity is fitted")
      and (missing == 0 or is_snug(shape, fitted.pump, needed))
  }
}

// No wall is shown under the minimum, and a fit's largest cavity would fall shorter than this
// one. The notice says that it's left, or else is a warning that begins with how far short it is.
spec fn is_rightly_left(drawn: Design, notice: Notice, thinnest: Wall) -> Bool {
  (outside, space) = (drawn.bottle.outside, space_of(drawn.bottle, drawn))
  needed = with_headspace(drawn.label, drawn)
  not thinnest.is_under(drawn.min_wall)
    and (any largest: Outline {
      is_largest(outside, largest.points, constraints_of(drawn))
        and (if drawn.keeps_base {
          largest.points[0].height == drawn.bottle.cavity.points[0].height
        })
        and space_of(Bottle { outside, cavity: largest }, drawn) < min(space, needed)
    })
    and if space < needed {
      notice.is_warning
        and notice.text.starts_with("{rounded_up_text(needed - space)} ml short of ")
    } else {
      notice.text.starts_with("The cavity is left")
    }
}
