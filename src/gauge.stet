// Whether a cavity keeps the minimum wall, in whole numbers and with no rounding. wall.stet
// measures how thick a wall is, in floats, and no proof can rest on that.
import ./bottle { Bottle, DepthPercent, Outside }
import ./design { MinWall }
import ./geometry { exact_edge, square }
import ./outline { Point }
import ./wall_steps/exact_outlines { clears_side, clears_top, exact_outlines_are_apart }

pub fn passes(shape: Bottle, wall: MinWall) -> Bool {
  claim result == exact_outlines_are_apart(shape, wall)

  (outside, outer, cavity) = (shape.outside, shape.outside.outline.points, shape.cavity.points)
  depth = outside.depth_percent()
  if cavity[0].height < wall { return false }
  for i in 1..cavity.size {
    if not passes_top(outside, cavity[i - 1], cavity[i], wall) { return false }
    for j in 1..outer.size {
      if not passes_side(outer[j - 1], outer[j], cavity[i - 1], cavity[i], depth, wall) {
        return false
      }
    }
  }

  true
}

// The line from a to b is the outside's, and the one from c to d is the cavity's. Only heights that
// are within a wall of each other can be too near.
fn passes_side(a: Point, b: Point, c: Point, d: Point, depth: DepthPercent, wall: MinWall) -> Bool {
  claim result == every height in c.height..=d.height {
    every other in a.height..=b.height { clears_side(a, b, other, c, d, height, depth, wall) }
  }

  for height in max(c.height, a.height - wall + 1)..min(d.height + 1, b.height + wall) {
    for other in max(a.height, height - wall + 1)..min(b.height + 1, height + wall) {
      invariant every done in a.height..min(other, b.height + 1) {
        clears_side(a, b, done, c, d, height, depth, wall)
      }

      if not passes_side_at(a, b, other, c, d, height, depth, wall) { return false }
    }
  }

  true
}

fn passes_side_at(
  a: Point,
  b: Point,
  other: Int,
  c: Point,
  d: Point,
  height: Int,
  depth: DepthPercent,
  wall: MinWall,
) -> Bool {
  claim if (other - height).abs() < wall {
    result == clears_side(a, b, other, c, d, height, depth, wall)
  }

  (outer_rise, inner_rise) = (b.height - a.height, d.height - c.height)
  across = (edge(a, b, other) * inner_rise - edge(c, d, height) * outer_rise) * depth
  across >= 0
    and squared(across)
      >= (squared(wall) - squared(other - height)) * squared(100 * inner_rise * outer_rise)
}

// Only what's within a wall of the body's top can be too near the ledge or the lip.
fn passes_top(outside: Outside, low: Point, high: Point, wall: MinWall) -> Bool {
  claim result
    == every height in low.height..=high.height { clears_top(outside, low, high, height, wall) }

  every height in max(low.height, outside.outline.top().height - wall + 1)..high.height + 1 {
    passes_top_at(outside, low, high, height, wall)
  }
}

fn passes_top_at(outside: Outside, low: Point, high: Point, height: Int, wall: MinWall) -> Bool {
  claim if outside.outline.top().height - height < wall {
    result == clears_top(outside, low, high, height, wall)
  }

  // These are squares, so the roots of `reach` and `margin` have to fit within the neck's radius.
  (below, neck, rise) =
    (outside.outline.top().height - height, outside.neck, high.height - low.height)
  reach = squared(edge(low, high, height)) * if outside.section is :square { 2 } else { 1 }
  margin = (squared(wall) - squared(below)) * squared(rise)
  spare = squared(neck.radius * rise) - reach - margin
  spare >= 0
    and 4 * reach * margin <= spare * spare
    and (below + neck.height >= wall or reach <= squared(neck.bore_radius * rise))
}

// A line's half width at a height, times the line's own height.
fn edge(low: Point, high: Point, height: Int) -> Int {
  claim result == exact_edge(low, high, height)

  low.half_width * (high.height - height) + high.half_width * (height - low.height)
}

fn squared(n: Int) -> i128 {
  claim result == square(n)

  i128(n) * n
}
