// What choosing a cross section owes the designer. Only claims use this.
import ./app { Notice }
import ./bottle { Bottle, Outside, Section }
import ./design { Design }
import ./pump_rule { touches_no_glass }

// Nothing but the cross section has changed, so no point has moved. It's the next one in this
// direction that carries the neck and clears the pump, and a notice tells of an oval that didn't.
pub spec fn is_next_section(after: Design, notice: Notice?, drawn: Design, steps: Int) -> Bool {
  (outside, section) = (drawn.bottle.outside, after.bottle.outside.section)
  next = beside(outside.section, steps)
  after == Design {
    ..drawn,
    bottle: Bottle { ..drawn.bottle, outside: Outside { ..outside, section } },
  }
    and if next is :oval and not is_deep_enough(drawn, outside.oval_depth) {
      section == beside(:oval, steps) and notice is some(told) and names_least_depth(told, drawn)
    } else {
      section == next and notice is none
    }
}

spec fn beside(section: Section, steps: Int) -> Section {
  match section {
    :round => if steps > 0 { :oval } else { :square }
    :oval => if steps > 0 { :square } else { :round }
    :square => if steps > 0 { :round } else { :oval }
  }
}

// Whether an oval of this depth is nowhere narrower than the neck.
pub spec fn carries_neck(outside: Outside, percent: Int) -> Bool {
  every point in outside.outline.points { point.half_width * percent >= outside.neck.radius * 100 }
}

spec fn is_deep_enough(drawn: Design, percent: Int) -> Bool {
  carries_neck(drawn.bottle.outside, percent)
    and touches_no_glass(drawn.pump, drawn.bottle, percent)
}

// The pump is only named if the neck would do with less.
spec fn names_least_depth(notice: Notice, drawn: Design) -> Bool {
  any percent in 1..=100 {
    is_deep_enough(drawn, percent)
      and not is_deep_enough(drawn, percent - 1)
      and if carries_neck(drawn.bottle.outside, percent - 1) {
        notice.text == "Oval passed over: it needs a depth of {percent}% or more to clear the pump."
      } else {
        notice.text == "Oval passed over: it needs a depth of {percent}% or more to carry the neck."
      }
  }
}
