// What it means for a fit to keep its walls and waste nothing. Only claims use this, and it knows
// nothing of how a fit finds its cavity. Lengths are in hundredths of a millimetre.
import ./bottle { Bottle, Outside }
import ./design { Constraints }
import ./geometry { depth_of, square, squared_reach }
import ./lines { width_at }
import ./outline { Outline, Point }
import ./pump { Pump }
import ./pump_rule { end_of }
import ./wall_steps/rounded_outlines { is_clear, rounded_outlines_are_apart }

// A fit has more to spare than the minimum wall asks for, unless it has nothing to hollow.
// wall_steps/rounded_solids.stet proves what that comes to in three dimensions.
pub spec fn has_fitted_walls(outside: Outside, cavity: [Point], constraints: Constraints) -> Bool {
  rounded_outlines_are_apart(outside, cavity, constraints.wall)
    or is_bore_alone(outside, cavity, constraints)
}

// A fit has no larger cavity to give.
pub spec fn is_largest(outside: Outside, cavity: [Point], constraints: Constraints) -> Bool {
  fills_body(outside, cavity, constraints) or is_bore_alone(outside, cavity, constraints)
}

// The cavity is as tall as the minimum wall and a kept base allow, and at no height could it reach
// over 0.08 mm further out.
pub spec fn fills_body(outside: Outside, cavity: [Point], constraints: Constraints) -> Bool {
  (outer, wall) = (outside.outline.points, constraints.wall)
  cavity.size >= 2
    and (constraints.keeps_base or cavity[0].height == wall)
    and cavity[cavity.size - 1].height == outer[outer.size - 1].height - wall
    and every height in cavity[0].height..=cavity[cavity.size - 1].height {
      every half_width: Int {
        if half_width > width_at(cavity, height) + 8 {
          not is_clear(outside, half_width, height, wall)
        }
      }
    }
}

// The floor is kept, and is within one minimum wall of the top, where a fit hollows nothing. The
// cavity is 0.01 mm tall, and within the bore's circle.
pub spec fn is_bore_alone(outside: Outside, cavity: [Point], constraints: Constraints) -> Bool {
  outer = outside.outline.points
  constraints.keeps_base
    and cavity.size == 2
    and cavity[0].height >= outer[outer.size - 1].height - constraints.wall
    and cavity[1].half_width == cavity[0].half_width
    and cavity[1].height == cavity[0].height + 1
    and squared_reach(outside, cavity[0].half_width) <= square(outside.neck.bore_radius)
}

// There's a cavity that's barely smaller than this bottle's, with which it would hold too little
// around the pump.
pub spec fn is_snug(shape: Bottle, pump: Pump, volume: Int) -> Bool {
  any smaller: Outline {
    is_barely_larger(shape.cavity.points, smaller.points)
      and pump.space_in(Bottle { outside: shape.outside, cavity: smaller }) < volume
  }
}

// The cavity goes at most 0.01 mm below and above the other, and at most 0.11 mm further out. Its
// ceiling may be 0.01 mm lower instead, which lengthens the bore.
pub spec fn is_barely_larger(cavity: [Point], other: [Point]) -> Bool {
  cavity.size >= 2
    and other.size >= 2
    and 0 <= other[0].height - cavity[0].height <= 1
    and -1 <= cavity[cavity.size - 1].height - other[other.size - 1].height <= 1
    and every height in other[0].height..=other[other.size - 1].height {
      width_at(cavity, height) <= width_at(other, height) + 11
    }
}

// The cavity reaches at most 0.03 mm further out than it takes to hold the bore, and its floor can
// go no higher. Either it's kept, or it's just 1 mm below the pump, or else the cavity is 0.01 mm
// tall and just one minimum wall below the top, so that the bore is as short as a fit can make it.
pub spec fn is_smallest(outside: Outside, cavity: [Point], constraints: Constraints) -> Bool {
  if cavity.size < 2 { return false }
  Constraints { wall, pump, keeps_base } = constraints
  outer = outside.outline.points
  (floor, ceiling) = (cavity[0].height, cavity[cavity.size - 1].height)
  (keeps_base
      or (pump.is_on and floor == end_of(pump, outside) - 100)
      or (ceiling == outer[outer.size - 1].height - wall and ceiling == floor + 1))
    and every height in floor..=ceiling {
      (width_at(cavity, height) - 3) * depth_of(outside) < max(outside.neck.bore_radius, 100) * 100
    }
}
