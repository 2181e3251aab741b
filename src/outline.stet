// One side of a bottle or of its cavity, as seen from the front. The other side is its mirror
// image.
import ./units { Length }

// `half_width` is measured from the bottle's axis, and `height` from the table that it stands on.
pub data Point { half_width: Length, height: Length }

// Points from the bottom up, joined by straight lines. Both ends are closed by a flat face.
pub type Outline { pub readonly points: List<Point> } where is_rising(points)

fn is_rising(points: [Point]) -> Bool {
  points.size >= 2 and every i in 1..points.size { points[i - 1].height < points[i].height }
}

// Returns none unless there are at least two points, each higher than the one before.
pub fn Outline.through(take points: List<Point>) -> Outline? {
  if is_rising(points) { Outline { points } } else { none }
}

// Builds an outline from (half width, height) pairs in whole millimetres.
pub fn Outline.in_mm(pairs: [(Int, Int)]) -> Outline {
  Outline {
    points: pairs.map(((half_width, height)) => Point {
      half_width: half_width * units.mm,
      height: height * units.mm,
    }),
  }
}

pub fn Outline.bottom(self) -> Point { @points[0] }

pub fn Outline.top(self) -> Point { @points[@points.size - 1] }

test "an outline's points have to rise" {
  (low, high) = (Point { half_width: 5, height: 0 }, Point { half_width: 5, height: 1 })
  expect Outline.through([low, high]) is not none
  expect Outline.through([high, low]) is none
  expect Outline.through([low, low]) is none
  expect Outline.through([low]) is none
}
