// What the f key owes the designer. Only claims use this.
import ./app { Notice }
import ./bottle { Bottle }
import ./design { Design }
import ./fit_rule { fills_body, is_only_the_bore, is_snug }
import ./glass_rule { has_wall_all_round }
import ./units { shortfall_text }
import ./wall { Wall }

// Nothing but the cavity has changed, and it keeps the design's own minimum wall.
pub spec fn is_refitted(fitted: Design, drawn: Design) -> Bool {
  fitted == Design { ..drawn, bottle: Bottle { ..drawn.bottle, cavity: fitted.bottle.cavity } }
    and has_wall_all_round(fitted.bottle, drawn.min_wall)
}

// A bottle with no wall shown under the minimum is left no shorter of its volume than it was.
pub spec fn loses_nothing(fitted: Design, drawn: Design, thinnest: Wall) -> Bool {
  needed = (drawn.label * (100 + drawn.headspace)).ceil_div(100)
  thinnest.is_under(drawn.min_wall)
    or fitted.bottle.capacity() >= min(drawn.bottle.capacity(), needed)
}

// The bottle holds the label's volume and the headspace with nothing wasted, or else a warning
// begins with how far short or over it is.
pub spec fn is_told_truly(fitted: Design, notice: Notice) -> Bool {
  shape = fitted.bottle
  needed = (fitted.label * (100 + fitted.headspace)).ceil_div(100)
  missing = needed - shape.capacity()
  if missing > 0 {
    notice.is_warning
      and notice.text.starts_with("{shortfall_text(missing)} ml short of ")
      and fills_body(shape.outside, shape.cavity.points, fitted.min_wall)
  } else if notice.is_warning {
    missing < 0
      and notice.text.starts_with("{shortfall_text(-missing)} ml over ")
      and is_only_the_bore(shape.outside, shape.cavity.points, fitted.min_wall)
  } else {
    notice.text.starts_with("The cavity is fitted") and (missing == 0 or is_snug(shape, needed))
  }
}
