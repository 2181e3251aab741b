// What it means for a bottle to be one that could exist. Only claims use this, and it calls none of
// the code that they're about. Its numbers are those in NOTES.md.
import ./bottle { Bottle, Outside }
import ./geometry { depth_of, exact_edge, inner_edge, outer_edge }
import ./outline { Point }

pub spec fn could_exist(shape: Bottle, wall: Int) -> Bool {
  is_sound(shape.outside, wall)
    and is_open(shape.cavity.points)
    and is_enclosed(shape.outside.outline.points, shape.cavity.points)
}

// The body stands on the table, has room for a base and a top, and is nowhere narrower than the
// neck. The neck has a height, a bore and the minimum wall.
pub spec fn is_sound(outside: Outside, wall: Int) -> Bool {
  (outer, neck) = (outside.outline.points, outside.neck)
  outer[0].height == 0
    and outer[outer.size - 1].height > 2 * wall
    and neck.height > 0
    and 100 <= neck.bore_radius <= neck.radius - wall
    and every point in outer { point.half_width * depth_of(outside) >= neck.radius * 100 }
}

pub spec fn is_open(cavity: [Point]) -> Bool {
  every point in cavity { point.half_width >= 50 }
}

// The cavity touches the outside nowhere, with no rounding.
pub spec fn is_enclosed(outer: [Point], inner: [Point]) -> Bool {
  is_between_ends(outer, inner) and every i in 1..inner.size {
    every j in 1..outer.size {
      every height in inner[i - 1].height..=inner[i].height {
        if outer[j - 1].height <= height <= outer[j].height {
          gap(outer[j - 1], outer[j], inner[i - 1], inner[i], height) > 0
        }
      }
    }
  }
}

// The same, with a whole unit of glass between the two however they're rounded.
pub spec fn is_clearly_enclosed(outer: [Point], inner: [Point]) -> Bool {
  is_between_ends(outer, inner) and every i in 1..inner.size {
    every j in 1..outer.size {
      every height in inner[i - 1].height..=inner[i].height {
        if outer[j - 1].height <= height <= outer[j].height {
          inner_edge(inner[i - 1], inner[i], height) < outer_edge(outer[j - 1], outer[j], height)
        }
      }
    }
  }
}

pub spec fn is_between_ends(outer: [Point], inner: [Point]) -> Bool {
  outer.size >= 2
    and inner.size >= 2
    and outer[0].height < inner[0].height
    and inner[inner.size - 1].height < outer[outer.size - 1].height
}

// How far outside the line from c to d the one from a to b is, times the heights of both lines.
pub spec fn gap(a: Point, b: Point, c: Point, d: Point, height: Int) -> Int {
  exact_edge(a, b, height) * (d.height - c.height)
    - exact_edge(c, d, height) * (b.height - a.height)
}
