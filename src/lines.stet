// Facts about outlines and their straight lines, which several proofs use.
import ./bottle { Outside }
import ./bottle_rule { gap, is_between_ends, is_clearly_enclosed, is_enclosed }
import ./geometry { Place, exact_edge, inner_edge, outer_edge, past_line }
import ./outline { Point }

pub spec fn rises(points: [Point]) -> Bool {
  points.size >= 2 and every i in 1..points.size { points[i - 1].height < points[i].height }
}

pub spec fn spans(points: [Point], height: Int) -> Bool {
  points.size >= 2 and points[0].height <= height <= points[points.size - 1].height
}

// Whether the line that ends at point `i` passes this height.
pub spec fn passes(points: [Point], i: Int, height: Int) -> Bool {
  1 <= i < points.size and points[i - 1].height <= height <= points[i].height
}

// The point that ends a line which passes this height.
pub spec fn line_at(points: [Point], height: Int) -> Int {
  claim if spans(points, height) { passes(points, result, height) }

  if points.size <= 2 { return 1 }
  if points[points.size - 2].height <= height { return points.size - 1 }
  line_at(points[..points.size - 1], height)
}

// Rounded down, and 0 above or below the outline.
pub spec fn width_at(points: [Point], height: Int) -> Int {
  opaque

  if not spans(points, height) { return 0 }
  i = line_at(points, height)
  outer_edge(points[i - 1], points[i], height)
}

// Below 0 inside the outline, 0 on it and above 0 outside it.
pub spec fn past_outline(outside: Outside, points: [Point], place: Place) -> Int {
  if not spans(points, place.up) { return 0 }
  i = line_at(points, place.up)
  past_line(outside, points[i - 1], points[i], place)
}

pub proof fn later_is_higher(points: [Point], i: Int, j: Int) {
  require rises(points), 0 <= i <= j < points.size
  claim points[j].height - points[i].height >= j - i
  decreases j - i

  if i < j { later_is_higher(points, i, j - 1) }
}

// Every line that passes a height gives the same width there.
pub proof fn width_on_line(points: [Point], i: Int, height: Int) {
  require rises(points), passes(points, i, height)
  claim spans(points, height)
  claim width_at(points, height) == outer_edge(points[i - 1], points[i], height)

  k = line_at(points, height)
  if k < i { later_is_higher(points, k, i - 1) }
  edge_bounds(points[i - 1], points[i], height)
}

pub proof fn width_at_point(points: [Point], i: Int) {
  require rises(points), 0 <= i < points.size
  claim spans(points, points[i].height)
    and width_at(points, points[i].height) == points[i].half_width

  width_on_line(points, max(i, 1), points[i].height)
  edge_bounds(points[max(i, 1) - 1], points[max(i, 1)], points[i].height)
}

pub proof fn edge_bounds(low: Point, high: Point, height: Int) {
  require low.height <= height <= high.height, low.height < high.height
  claim min(low.half_width, high.half_width) <= outer_edge(low, high, height)
  claim 0 <= inner_edge(low, high, height) - outer_edge(low, high, height) <= 1
  claim inner_edge(low, high, height) <= max(low.half_width, high.half_width)
  claim if height == low.height { outer_edge(low, high, height) == low.half_width }
  claim if height == high.height { outer_edge(low, high, height) == high.half_width }
}

// If neither end of a line is more than `most` outside another's, then nor is any part of it.
pub proof fn shifted_edge(a: Point, b: Point, c: Point, d: Point, most: Int, height: Int) {
  require a.height == c.height,
    b.height == d.height,
    a.height < b.height,
    a.height <= height <= b.height
  require a.half_width <= c.half_width + most, b.half_width <= d.half_width + most
  claim outer_edge(a, b, height) <= outer_edge(c, d, height) + most
  claim inner_edge(a, b, height) <= inner_edge(c, d, height) + most

  mul_monotonic(a.half_width, c.half_width + most, b.height - height)
  mul_monotonic(b.half_width, d.half_width + most, height - a.height)
}

pub spec fn have_same_heights(points: [Point], others: [Point]) -> Bool {
  points.size == others.size and every i in 0..points.size { points[i].height == others[i].height }
}

pub proof fn shifted_width(points: [Point], others: [Point], most: Int, height: Int) {
  require rises(points), have_same_heights(points, others), spans(points, height)
  require every i in 0..points.size { points[i].half_width <= others[i].half_width + most }
  claim width_at(points, height) <= width_at(others, height) + most

  i = line_at(points, height)
  shifted_edge(points[i - 1], points[i], others[i - 1], others[i], most, height)
}

// A line lies between its ends.
pub proof fn width_between(points: [Point], least: Int, most: Int, height: Int) {
  require rises(points),
    spans(points, height),
    every point in points { least <= point.half_width <= most }
  claim least <= width_at(points, height) <= most
}

// Both are straight between their points, so they can only cross if they do at one.
pub proof fn enclosed_by_corners(outer: [Point], inner: [Point]) {
  require rises(outer), rises(inner), is_between_ends(outer, inner)
  require every point in inner {
    width_at(inner, point.height) < width_at(outer, point.height)
  }

  require every point in outer {
    if spans(inner, point.height) {
      width_at(inner, point.height) < width_at(outer, point.height)
    }
  }

  claim is_enclosed(outer, inner)

  prove every i in 1..inner.size {
    every j in 1..outer.size {
      every height in inner[i - 1].height..=inner[i].height {
        if outer[j - 1].height <= height <= outer[j].height {
          gap(outer[j - 1], outer[j], inner[i - 1], inner[i], height) > 0
        }
      }
    }
  } by {
    from = max(inner[i - 1].height, outer[j - 1].height)
    to = min(inner[i].height, outer[j].height)
    width_on_line(inner, i, to)
    gap_of_widths(outer, inner, j, i, from)
    gap_of_widths(outer, inner, j, i, to)
    gap_between(outer[j - 1], outer[j], inner[i - 1], inner[i], from, to, height)
  }
}

proof fn gap_of_widths(outer: [Point], inner: [Point], j: Int, i: Int, height: Int) {
  require rises(outer), rises(inner), passes(outer, j, height), passes(inner, i, height)
  require width_at(inner, height) < width_at(outer, height)
  claim gap(outer[j - 1], outer[j], inner[i - 1], inner[i], height) > 0

  width_on_line(outer, j, height)
  width_on_line(inner, i, height)
  (a, b, c, d) = (outer[j - 1], outer[j], inner[i - 1], inner[i])
  fractions_apart(
    exact_edge(a, b, height),
    b.height - a.height,
    exact_edge(c, d, height),
    d.height - c.height,
    outer_edge(a, b, height),
    outer_edge(c, d, height) + 1,
  )
}

proof fn fractions_apart(big: Int, over: Int, small: Int, under: Int, high: Int, low: Int) {
  require over > 0, under > 0, big >= high * over, small < low * under, low <= high
  claim big * under - small * over > 0
}

proof fn gap_between(a: Point, b: Point, c: Point, d: Point, from: Int, to: Int, height: Int) {
  require from <= height <= to, gap(a, b, c, d, from) > 0, gap(a, b, c, d, to) > 0
  claim gap(a, b, c, d, height) > 0

  slope = (b.half_width - a.half_width) * (d.height - c.height)
    - (d.half_width - c.half_width) * (b.height - a.height)
  prove gap(a, b, c, d, height) == gap(a, b, c, d, from) + slope * (height - from)
  prove gap(a, b, c, d, height) == gap(a, b, c, d, to) - slope * (to - height)
  if slope >= 0 {
    mul_nonnegative(slope, height - from)
  } else {
    mul_nonnegative(-slope, to - height)
  }
}

pub proof fn clearly_enclosed_at(outer: [Point], inner: [Point], height: Int) {
  require rises(outer), rises(inner), is_clearly_enclosed(outer, inner), spans(inner, height)
  claim width_at(inner, height) < width_at(outer, height)

  i = line_at(inner, height)
  edge_bounds(inner[i - 1], inner[i], height)
}
