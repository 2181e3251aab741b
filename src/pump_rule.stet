// What it means for a pump to go into a bottle. Only claims use this, and it calls none of the code
// that they're about. Its numbers are those in NOTES.md, in hundredths of a millimetre.
import ./bottle { Bottle, Outside }
import ./bottle_rule { exact_edge }
import ./outline { Point }
import ./pump { Pump }
import ./wall_rule { depth_of }

// Each of these rules holds of a pump that's off.
pub spec fn goes_in(pump: Pump, shape: Bottle, wall: Int) -> Bool {
  suits(pump, shape.outside, wall)
    and (if pump.is_on {
      end_of(pump, shape.outside) >= shape.cavity.points[0].height + 100
    })
    and touches_no_glass(pump, shape, depth_of(shape.outside))
}

// The part of the rule that no cavity can change. Both rods pass the bore.
pub spec fn suits(pump: Pump, outside: Outside, wall: Int) -> Bool {
  if pump.is_on {
    pump.tube_width <= pump.width
      and pump.width + 50 <= 2 * outside.neck.bore_radius
      and end_of(pump, outside) >= wall + 100
  }
}

// In a cavity that's `depth` percent as deep as it's wide.
pub spec fn touches_no_glass(pump: Pump, shape: Bottle, depth: Int) -> Bool {
  pump_is_clear(pump, shape, depth) and tube_is_clear(pump, shape, depth)
}

pub spec fn pump_is_clear(pump: Pump, shape: Bottle, depth: Int) -> Bool {
  end = end_of(pump, shape.outside)
  if pump.is_on {
    rod_is_clear(shape.cavity.points, depth, pump.width, end, end + pump.length)
  }
}

pub spec fn tube_is_clear(pump: Pump, shape: Bottle, depth: Int) -> Bool {
  (cavity, end) = (shape.cavity.points, end_of(pump, shape.outside))
  if pump.is_on {
    rod_is_clear(cavity, depth, pump.tube_width, cavity[0].height + 100, end)
  }
}

pub spec fn end_of(pump: Pump, outside: Outside) -> Int {
  outer = outside.outline.points
  outer[outer.size - 1].height + outside.neck.height - pump.length
}

pub spec fn rod_is_clear(cavity: [Point], depth: Int, width: Int, bottom: Int, top: Int) -> Bool {
  every i in 1..cavity.size {
    every height in cavity[i - 1].height..=cavity[i].height {
      if bottom <= height <= top { is_around(cavity[i - 1], cavity[i], height, depth, width) }
    }
  }
}

// Whether the cavity is deeper than the rod is wide, with no rounding. No section is narrower on
// any heading than it's deep.
pub spec fn is_around(low: Point, high: Point, height: Int, depth: Int, width: Int) -> Bool {
  2 * exact_edge(low, high, height) * depth > 100 * width * (high.height - low.height)
}

pub proof fn around_between(
  low: Point,
  high: Point,
  from: Int,
  to: Int,
  height: Int,
  depth: Int,
  width: Int,
) {
  require from <= height <= to, depth >= 0
  require is_around(low, high, from, depth, width), is_around(low, high, to, depth, width)
  claim is_around(low, high, height, depth, width)

  narrowest = if low.half_width <= high.half_width { from } else { to }
  prove exact_edge(low, high, height) - exact_edge(low, high, narrowest)
    == (high.half_width - low.half_width) * (height - narrowest)
  prove exact_edge(low, high, narrowest) <= exact_edge(low, high, height)
  mul_monotonic(exact_edge(low, high, narrowest), exact_edge(low, high, height), depth)
}

pub proof fn deeper_is_clear(pump: Pump, shape: Bottle, depth: Int, deeper: Int) {
  require 0 <= depth <= deeper
  claim if touches_no_glass(pump, shape, depth) { touches_no_glass(pump, shape, deeper) }

  cavity = shape.cavity.points
  prove every i in 1..cavity.size {
    every height in cavity[i - 1].height..=cavity[i].height {
      edge = exact_edge(cavity[i - 1], cavity[i], height)
      2 * edge * depth <= 2 * edge * deeper
    }
  } by {
    mul_monotonic(depth, deeper, exact_edge(cavity[i - 1], cavity[i], height))
  }
}
