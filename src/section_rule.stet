// What choosing a cross section owes the designer. Only claims use this.
import ./app { Notice }
import ./bottle { Bottle, Outside, Section }
import ./design { Design }

// Nothing but the cross section has changed, so no point has moved. It's the next one in this
// direction that carries the neck, and a notice tells of an oval that didn't.
pub spec fn is_next_section(after: Design, notice: Notice?, drawn: Design, steps: Int) -> Bool {
  (outside, section) = (drawn.bottle.outside, after.bottle.outside.section)
  next = beside(outside.section, steps)
  after == Design {
    ..drawn,
    bottle: Bottle { ..drawn.bottle, outside: Outside { ..outside, section } },
  }
    and if next is :oval and not carries_neck(outside, outside.oval_depth) {
      section == beside(:oval, steps) and notice is some(told) and names_least_depth(told, outside)
    } else {
      section == next and notice is none
    }
}

spec fn beside(section: Section, steps: Int) -> Section {
  match section {
    :round => if steps > 0 { :oval } else { :square }
    :oval => if steps > 0 { :square } else { :round }
    :square => if steps > 0 { :round } else { :oval }
  }
}

// Whether an oval of this depth is nowhere narrower than the neck.
pub spec fn carries_neck(outside: Outside, percent: Int) -> Bool {
  every point in outside.outline.points { point.half_width * percent >= outside.neck.radius * 100 }
}

spec fn names_least_depth(notice: Notice, outside: Outside) -> Bool {
  any percent in 1..=100 {
    carries_neck(outside, percent)
      and not carries_neck(outside, percent - 1)
      and notice.text
        == "Oval passed over: it needs a depth of {percent}% or more to carry the neck."
  }
}
