// A drawn cavity's step toward min_wall_rule.stet, which gauge.stet checks. Only claims use this.
//
// It compares the outlines at whole heights, as rounded_outlines.stet does, but it rounds nothing
// and allows no slack. So a bottle that breaks this rule really has two places that are too near
// each other.
import ../bottle { Bottle, Outside }
import ../geometry { depth_of, exact_edge, roots_fit, square, squared_reach }
import ../outline { Point }

pub spec fn exact_outlines_are_apart(shape: Bottle, wall: Int) -> Bool {
  opaque

  (outside, outer, cavity) = (shape.outside, shape.outside.outline.points, shape.cavity.points)
  cavity[0].height >= wall and every i in 1..cavity.size {
    every height in cavity[i - 1].height..=cavity[i].height {
      clears_top(outside, cavity[i - 1], cavity[i], height, wall) and every j in 1..outer.size {
        every other in outer[j - 1].height..=outer[j].height {
          clears_side(
            outer[j - 1],
            outer[j],
            other,
            cavity[i - 1],
            cavity[i],
            height,
            depth_of(outside),
            wall,
          )
        }
      }
    }
  }
}

// Whether the line from c to d at `height` is a wall inside the one from a to b at `other`, on the
// body's narrow side. This is Pythagoras, times 100 and the heights of both lines.
pub spec fn clears_side(
  a: Point,
  b: Point,
  other: Int,
  c: Point,
  d: Point,
  height: Int,
  depth: Int,
  wall: Int,
) -> Bool {
  opaque

  (outer_rise, inner_rise) = (b.height - a.height, d.height - c.height)
  across = (exact_edge(a, b, other) * inner_rise - exact_edge(c, d, height) * outer_rise) * depth
  (other - height).abs() >= wall
    or (across >= 0
      and square(across)
        >= (square(wall) - square(other - height)) * square(100 * inner_rise * outer_rise))
}

// Whether a line of the cavity is a wall away from the ledge around the neck, and from the lip.
// They're nearest where it reaches furthest from the axis, which in a square bottle is at a corner.
pub spec fn clears_top(outside: Outside, low: Point, high: Point, height: Int, wall: Int) -> Bool {
  opaque

  (outer, neck, rise) = (outside.outline.points, outside.neck, high.height - low.height)
  below = outer[outer.size - 1].height - height
  reach = squared_reach(outside, exact_edge(low, high, height))
  (below >= wall
      or roots_fit(
        reach,
        (square(wall) - square(below)) * square(rise),
        square(neck.radius * rise),
      ))
    and (below + neck.height >= wall or reach <= square(neck.bore_radius * rise))
}
