// A fit's first step toward min_wall_rule.stet: its two outlines are a wall apart, even with each
// rounded toward the other. Only claims use this, and it calls none of the code that they're about.
//
// The cavity and the outside have the same cross section, so they're nearest each other on the
// body's narrow side. There a width counts for only `depth` percent of itself.
import ../bottle { Outside }
import ../geometry { depth_of, inner_edge, outer_edge }
import ../outline { Point }

// Whether no part of the cavity is nearer than `wall` to the base, the top or the side of the body.
pub spec fn rounded_outlines_are_apart(outside: Outside, cavity: [Point], wall: Int) -> Bool {
  outer = outside.outline.points
  cavity.size >= 2
    and cavity[0].height >= wall
    and cavity[cavity.size - 1].height <= outer[outer.size - 1].height - wall
    and every i in 1..cavity.size {
      every height in cavity[i - 1].height..=cavity[i].height {
        is_clear(outside, inner_edge(cavity[i - 1], cavity[i], height), height, wall)
      }
    }
}

// Whether this place is at least `wall` inside the side of the body, in every direction.
pub spec fn is_clear(outside: Outside, half_width: Int, height: Int, wall: Int) -> Bool {
  outer = outside.outline.points
  depth = depth_of(outside)
  every j in 1..outer.size {
    every other in outer[j - 1].height..=outer[j].height {
      is_apart(
        outer_edge(outer[j - 1], outer[j], other) - half_width,
        (other - height).abs(),
        wall,
        depth,
      )
    }
  }
}

// Pythagoras, with everything multiplied by 100 to keep the percentage whole. Outlines are compared
// at whole heights, and two places between those may each be a unit nearer to the other, so 2 units
// of `up` aren't counted.
pub spec fn is_apart(across: Int, up: Int, wall: Int, depth: Int) -> Bool {
  (deep, tall, least) = (across * depth, max(up - 2, 0) * 100, wall * 100)
  tall >= least or (deep >= 0 and deep * deep + tall * tall >= least * least)
}

// Whatever the rule says of slopes and ovals, a caliper held level must find the minimum of glass
// between the cavity and the outside, so the bottle can't leak.
pub proof fn level_wall_is_kept(
  outside: Outside,
  cavity: [Point],
  wall: Int,
  i: Int,
  j: Int,
  height: Int,
) {
  require rounded_outlines_are_apart(outside, cavity, wall), wall > 0
  require 1 <= i < cavity.size, cavity[i - 1].height <= height <= cavity[i].height
  require 1 <= j < outside.outline.points.size
  require outside.outline.points[j - 1].height <= height <= outside.outline.points[j].height
  claim outer_edge(outside.outline.points[j - 1], outside.outline.points[j], height)
    >= inner_edge(cavity[i - 1], cavity[i], height) + wall

  outer = outside.outline.points
  across = outer_edge(outer[j - 1], outer[j], height) - inner_edge(cavity[i - 1], cavity[i], height)
  level_gap(across, wall, depth_of(outside))
}

proof fn level_gap(across: Int, wall: Int, depth: Int) {
  require is_apart(across, 0, wall, depth), wall > 0, 0 < depth <= 100
  claim across >= wall
}
