// What the range owes the designer, on the screen and on the sheet. Only claims use this.
import ./bottle { Bottle, Outside }
import ./design { Design }
import ./design_rule { constraints_of, space_of, with_headspace }
import ./fit_rule { has_fitted_walls, is_largest, is_smallest, is_snug }
import ./geometry { depth_of }
import ./min_wall_rule { has_no_thin_wall }
import ./outline { Point }
import ./range { Member, full_body_scale }
import ./size_notes
import ./units { max_length, rounded_up_text }

// A size differs from the design only in its label and its two outlines. It keeps the minimum wall,
// and holds its label and headspace around the pump unless it has a fit's largest cavity in a body
// that's within 0.05 mm of the limit. It holds no more than a fit has to.
pub spec fn is_derived(member: Member, drawn: Design) -> Bool {
  size = member.design
  (shape, constraints) = (size.bottle, constraints_of(drawn))
  (outside, cavity) = (shape.outside, shape.cavity.points)
  needed = with_headspace(size.label, drawn)
  space = space_of(shape, drawn)
  size == Design { ..drawn, label: size.label, bottle: shape }
    and outside == Outside { ..drawn.bottle.outside, outline: outside.outline }
    and (if drawn.keeps_base { has_scaled_base(shape, drawn) })
    and has_no_thin_wall(shape, drawn.min_wall)
    and has_fitted_walls(outside, cavity, constraints)
    and (space >= needed
      or (is_at_limit(outside.outline.points) and is_largest(outside, cavity, constraints)))
    and if member.is_oversized {
      space > needed and is_smallest(outside, cavity, constraints)
    } else {
      space <= needed or is_snug(shape, drawn.pump, needed)
    }
}

// One scale gives the body's widths and the base, unless the neck or the minimum wall needs more.
spec fn has_scaled_base(shape: Bottle, drawn: Design) -> Bool {
  any scale: Int { is_at_scale(shape, drawn, scale) }
}

pub spec fn is_at_scale(shape: Bottle, drawn: Design, scale: Int) -> Bool {
  base = drawn.bottle.cavity.points[0].height * scale / full_body_scale
  shape.cavity.points[0].height == max(base, drawn.min_wall)
    and has_scaled_widths(shape.outside, drawn.bottle.outside, scale)
}

pub spec fn has_scaled_widths(outside: Outside, drawn: Outside, scale: Int) -> Bool {
  around_neck = (drawn.neck.radius * 100).ceil_div(depth_of(drawn))
  outside.outline.points.size == drawn.outline.points.size
    and every i, point in drawn.outline.points {
      outside.outline.points[i].half_width
        == max(point.half_width * scale / full_body_scale, around_neck)
    }
}

spec fn is_at_limit(points: [Point]) -> Bool {
  any point in points { max(point.half_width, point.height) >= max_length - 5 }
}

// A size that's short says first by how much. A derived one that holds more than it needs is either
// snug, or says first how far over it is.
pub proof fn every_size_is_told_truly(drawn: Design, member: Member) {
  require drawn.flaw() is none
  claim if range.members(drawn) returns members
      and any each in members { identical(each, member) }
      and size_notes.cautions(member) returns cautions {
    is_cautioned_truly(member.design, cautions, drawn)
  }
}

spec fn is_cautioned_truly(size: Design, cautions: [Text], drawn: Design) -> Bool {
  needed = with_headspace(size.label, drawn)
  missing = needed - space_of(size.bottle, drawn)
  if missing > 0 {
    begins_with(cautions, "It's {rounded_up_text(missing)} ml short of ")
  } else {
    missing == 0
      or size.label == drawn.label
      or is_snug(size.bottle, drawn.pump, needed)
      or begins_with(cautions, "It's {rounded_up_text(-missing)} ml over ")
  }
}

spec fn begins_with(cautions: [Text], start: Str) -> Bool {
  cautions.size > 0 and cautions[0].starts_with(start)
}
