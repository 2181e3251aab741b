// One side of a bottle or of its cavity, as seen from the front. The other side is its mirror
// image.
import json { Json }
import ./bottle_rule { is_clearly_enclosed, is_enclosed }
import ./lines { spans, width_at }
import ./units { Length }

// `half_width` is measured from the bottle's axis, and `height` from the table that it stands on.
pub data Point { half_width: Length, height: Length }

// Points from the bottom up, joined by straight lines. Both ends are closed by a flat face.
pub type Outline { pub readonly points: List<Point> } where is_rising(points)

pub Outline is Json

fn is_rising(points: [Point]) -> Bool {
  points.size >= 2 and every i in 1..points.size { points[i - 1].height < points[i].height }
}

// Returns none unless there are at least two points, each higher than the one before.
pub fn Outline.through(take points: List<Point>) -> Outline? {
  if is_rising(points) { Outline { points } } else { none }
}

// Builds an outline from (half width, height) pairs in whole millimetres.
pub fn Outline.in_mm(pairs: [(Int, Int)]) -> Outline {
  Outline {
    points: pairs.map(((half_width, height)) => Point {
      half_width: half_width * units.mm,
      height: height * units.mm,
    }),
  }
}

pub fn Outline.bottom(self) -> Point { @points[0] }

pub fn Outline.top(self) -> Point { @points[@points.size - 1] }

// Returns the half width of the straight line between two points, rounded down.
pub fn half_width_between(low: Point, high: Point, height: Int) -> Int {
  require low.height <= height <= high.height and low.height < high.height

  widening = (high.half_width - low.half_width) * (height - low.height)
  low.half_width + widening.floor_div(high.height - low.height)
}

// Rounded down.
pub fn Outline.half_width_at(self, height: Int) -> Int {
  require @bottom().height <= height <= @top().height
  claim result == width_at(@points, height)

  above = 1 + @points[1..].partition_point(point => point.height < height)
  proof lines.width_on_line(@points, above, height)
  half_width_between(@points[above - 1], @points[above], height)
}

// Returns whether `inner` is inside this outline and touches it nowhere.
pub fn Outline.encloses(self, inner: Outline) -> Bool {
  claim if result { is_enclosed(@points, inner.points) }
  claim if is_clearly_enclosed(@points, inner.points) { result }

  (floor, ceiling) = (inner.bottom().height, inner.top().height)
  if floor <= @bottom().height or ceiling >= @top().height { return false }

  // Both are straight between their points, so they can only cross if they do at one.
  corners = (@points + inner.points).filter(point => floor <= point.height <= ceiling)
  is_inside =
    corners.all(corner => inner.half_width_at(corner.height) < @half_width_at(corner.height))
  prove every i in 0..inner.points.size { spans(inner.points, inner.points[i].height) } by {
    lines.later_is_higher(inner.points, 0, i)
  }

  prove if is_inside { is_enclosed(@points, inner.points) } by {
    lines.enclosed_by_corners(@points, inner.points)
  }

  prove every corner in corners {
    if is_clearly_enclosed(@points, inner.points) {
      width_at(inner.points, corner.height) < width_at(@points, corner.height)
    }
  } by {
    lines.clearly_enclosed_at(@points, inner.points, corner.height)
  }

  is_inside
}

test "the half width follows the line between two points" {
  waisted = Outline.in_mm([(20, 0), (10, 30), (15, 40)])
  heights = [0, 1, 1500, 3000, 3500, 4000]
  expect heights.map(height => waisted.half_width_at(height))
    == [2000, 1999, 1500, 1000, 1250, 1500]
}

test "an outline's points have to rise" {
  (low, high) = (Point { half_width: 5, height: 0 }, Point { half_width: 5, height: 1 })
  expect Outline.through([low, high]) is not none
  expect Outline.through([high, low]) is none
  expect Outline.through([low, low]) is none
  expect Outline.through([low]) is none
}
