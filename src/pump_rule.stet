// What it means for a pump to go into a bottle. Only claims use this, and it calls none of the code
// that they're about. Its numbers are those in NOTES.md, in hundredths of a millimetre.
import ./bottle { Bottle, Outside }
import ./geometry { Place, depth_of, exact_edge, past_circle, past_line, square }
import ./lines { line_at, past_outline, spans }
import ./outline { Point }
import ./pump { Pump }

// Each of these rules holds of a pump that's off.
pub spec fn goes_in(pump: Pump, shape: Bottle, wall: Int) -> Bool {
  suits(pump, shape.outside, wall)
    and (if pump.is_on {
      end_of(pump, shape.outside) >= shape.cavity.points[0].height + 100
    })
    and touches_no_glass(pump, shape, depth_of(shape.outside))
}

// The part of the rule that no cavity can change. Both rods pass the bore.
pub spec fn suits(pump: Pump, outside: Outside, wall: Int) -> Bool {
  if pump.is_on {
    pump.tube_width <= pump.width
      and pump.width + 50 <= 2 * outside.neck.bore_radius
      and end_of(pump, outside) >= wall + 100
  }
}

// In a cavity that's `depth` percent as deep as it's wide.
pub spec fn touches_no_glass(pump: Pump, shape: Bottle, depth: Int) -> Bool {
  pump_is_clear(pump, shape, depth) and tube_is_clear(pump, shape, depth)
}

pub spec fn pump_is_clear(pump: Pump, shape: Bottle, depth: Int) -> Bool {
  end = end_of(pump, shape.outside)
  if pump.is_on {
    rod_is_clear(shape.cavity.points, depth, pump.width, end, end + pump.length)
  }
}

pub spec fn tube_is_clear(pump: Pump, shape: Bottle, depth: Int) -> Bool {
  (cavity, end) = (shape.cavity.points, end_of(pump, shape.outside))
  if pump.is_on {
    rod_is_clear(cavity, depth, pump.tube_width, cavity[0].height + 100, end)
  }
}

pub spec fn end_of(pump: Pump, outside: Outside) -> Int {
  outer = outside.outline.points
  outer[outer.size - 1].height + outside.neck.height - pump.length
}

pub spec fn rod_is_clear(cavity: [Point], depth: Int, width: Int, bottom: Int, top: Int) -> Bool {
  every i in 1..cavity.size {
    every height in cavity[i - 1].height..=cavity[i].height {
      if bottom <= height <= top { is_around(cavity[i - 1], cavity[i], height, depth, width) }
    }
  }
}

// Whether the cavity is deeper than the rod is wide, with no rounding. No section is narrower on
// any heading than it's deep.
pub spec fn is_around(low: Point, high: Point, height: Int, depth: Int, width: Int) -> Bool {
  2 * exact_edge(low, high, height) * depth > 100 * width * (high.height - low.height)
}

// Whatever the rule says of narrow sides, no place in either rod or on its surface may be glass.
pub proof fn no_rod_meets_glass(pump: Pump, shape: Bottle, wall: Int, place: Place) {
  require pump.is_on, goes_in(pump, shape, wall), is_in_a_rod(pump, shape, place)
  claim is_empty(shape, place)

  cavity = shape.cavity.points
  width = if place.up >= end_of(pump, shape.outside) { pump.width } else { pump.tube_width }
  geometry.squares_grow(width + 1, 2 * shape.outside.neck.bore_radius)
  if spans(cavity, place.up) {
    i = line_at(cavity, place.up)
    circle_is_inside(shape.outside, cavity[i - 1], cavity[i], width, place)
  }
}

spec fn is_in_a_rod(pump: Pump, shape: Bottle, place: Place) -> Bool {
  end = end_of(pump, shape.outside)
  width = if place.up >= end { pump.width } else { pump.tube_width }
  min(shape.cavity.points[0].height + 100, end) <= place.up <= end + pump.length
    and 4 * past_circle(0, place) <= square(width)
}

// The place is above the floor, and inside the cavity or the bore. Where they meet, it's inside
// both.
spec fn is_empty(shape: Bottle, place: Place) -> Bool {
  cavity = shape.cavity.points
  ceiling = cavity[cavity.size - 1].height
  place.up > cavity[0].height
    and (place.up > ceiling or past_outline(shape.outside, cavity, place) < 0)
    and (place.up < ceiling or past_circle(shape.outside.neck.bore_radius, place) < 0)
}

proof fn circle_is_inside(outside: Outside, low: Point, high: Point, width: Int, place: Place) {
  require low.height < high.height, width >= 0, 4 * past_circle(0, place) <= square(width)
  require is_around(low, high, place.up, depth_of(outside), width)
  claim past_line(outside, low, high, place) < 0

  (rise, edge, depth) =
    (high.height - low.height, exact_edge(low, high, place.up), depth_of(outside))
  (across, forward) = (place.across * rise, place.forward * rise)
  mul_monotonic(4 * past_circle(0, place), square(width), square(rise))
  prove 4 * (square(across) + square(forward)) <= square(width * rise)
  geometry.squares_grow(50 * width * rise + 1, edge * depth)
  prove 10_000 * (square(across) + square(forward)) < square(edge * depth)
  geometry.flattening_shortens(across, depth)
  if outside.section is :square {
    if across.abs() >= edge { geometry.squares_grow(edge, across) }
    if forward.abs() >= edge { geometry.squares_grow(edge, forward) }
  }
}
