// The room that the minimum wall leaves for a cavity.
import ./bottle { DepthPercent, Outside }
import ./bottle_rule { is_sound }
import ./design { MinWall }
import ./geometry { depth_of, inner_edge, outer_edge }
import ./lines { line_at }
import ./outline { Outline, Point, half_width_between }
import ./units
import ./wall_steps/rounded_outlines { is_apart, is_clear }

// Outlines are compared at whole heights. Two places between those may each be up to a unit nearer
// to the other, so this much of the distance up or down is never counted as wall.
const slack = 2

// How far outside its room a line may be when it's given to `pull_in`.
pub const most_excess = 3

// `pull_in` narrows a point once for each of its two lines.
pub const most_pulled_in = 2 * most_excess

// Returns the largest half width that a cavity can have at each height of the body's side.
pub fn room(outside: Outside, wall: MinWall) -> List<Int> {
  require outside.outline.bottom().height == 0
  claim never panics
  claim result.size == outside.outline.top().height + 1
    and every widest in result { widest <= units.max_length }
  claim every height, widest in result {
    every half_width: Int {
      if half_width <= widest { is_clear(outside, half_width, height, wall) }
    }
  }

  claim every height, widest in result {
    every half_width: Int {
      if half_width > widest { not is_clear(outside, half_width, height, wall) }
    }
  }

  // A body that can carry its neck has room for its bore all the way down.
  claim if is_sound(outside, wall) {
    every widest in result { widest >= bore_half_width(outside) >= 100 }
  }

  prove every height in 0..=outside.outline.top().height {
    if is_sound(outside, wall) { is_clear(outside, bore_half_width(outside), height, wall) }
  } by {
    bore_is_clear(outside, wall, height)
  }

  (outer, depth) = (half_widths(outside.outline), outside.depth_percent())
  margins = List.filled_by(wall + slack, up => margin(up, wall, depth))
  prove every height in 0..outer.size {
    every half_width: Int {
      if is_clear(outside, half_width, height, wall) {
        half_width <= units.max_length and is_within_margins(outer, margins, height, half_width)
      }
    }
  } by {
    prove every other in 0..outer.size {
      is_apart(outer[other] - half_width, (other - height).abs(), wall, depth)
        and outer[other] <= units.max_length
    } by {
      j = line_at(outside.outline.points, other)
      lines.edge_bounds(outside.outline.points[j - 1], outside.outline.points[j], other)
    }

    prove half_width <= outer[height] - margins[0]
  }

  prove every height in 0..outer.size {
    every half_width: Int {
      if is_within_margins(outer, margins, height, half_width) {
        is_clear(outside, half_width, height, wall)
      }
    }
  }

  List.filled_by(outer.size, height => room_at(outer, margins, height))
}

// The half width at which the cross section is as deep as the bore, rounded down.
pub spec fn bore_half_width(outside: Outside) -> Int {
  claim result >= outside.neck.bore_radius
  claim 0 <= outside.neck.bore_radius * 100 - result * depth_of(outside) < depth_of(outside)

  outside.neck.bore_radius * 100 / depth_of(outside)
}

proof fn bore_is_clear(outside: Outside, wall: MinWall, height: Int) {
  require is_sound(outside, wall)
  claim is_clear(outside, bore_half_width(outside), height, wall)

  (outer, depth, bore) = (outside.outline.points, depth_of(outside), bore_half_width(outside))
  prove every j in 1..outer.size {
    every other in outer[j - 1].height..=outer[j].height {
      is_apart(
        outer_edge(outer[j - 1], outer[j], other) - bore,
        (other - height).abs(),
        wall,
        depth,
      )
    }
  } by {
    edge = outer_edge(outer[j - 1], outer[j], other)
    wider_is_apart(edge - bore, edge - bore, wall * 100, (other - height).abs(), wall, depth)
  }
}

spec fn follows(widths: [Int], low: Point, high: Point) -> Bool {
  high.height < widths.size
    and every height in low.height..=high.height { widths[height] == outer_edge(low, high, height) }
}

// Returns the half width at each height, rounded down.
fn half_widths(profile: Outline) -> List<Int> {
  require profile.bottom().height == 0
  claim result.size == profile.top().height + 1
  claim every half_width in result { 0 <= half_width <= units.max_length }
  claim every j in 1..profile.points.size {
    follows(result, profile.points[j - 1], profile.points[j])
  }

  var widths: List<Int> = [profile.bottom().half_width]
  for i in 1..profile.points.size {
    invariant widths.size == profile.points[i - 1].height + 1
    invariant widths[widths.size - 1] == profile.points[i - 1].half_width

    // The lines that are done are never touched again.
    invariant every j in 1..i { follows(widths, profile.points[j - 1], profile.points[j]) }

    widths.append(half_widths_above(profile.points[i - 1], profile.points[i]))
  }

  widths
}

// Leaves out the height of `low`, which ends the line before.
fn half_widths_above(low: Point, high: Point) -> List<Int> {
  require low.height < high.height
  claim result.size == high.height - low.height and result[result.size - 1] == high.half_width
  claim every i, half_width in result { half_width == outer_edge(low, high, low.height + 1 + i) }

  List.filled_by(high.height - low.height, i => half_width_between(low, high, low.height + 1 + i))
}

// Returns how far in from the outside the cavity has to stay, at this distance above or below it.
fn margin(up: Int, wall: MinWall, depth: DepthPercent) -> Int {
  require 0 <= up < wall + slack
  claim every across: Int {
    if across >= result { is_apart(across, up, wall, depth) }
  }

  claim 0 <= result <= 100 * wall
  claim every across: Int {
    if across < result { not is_apart(across, up, wall, depth) }
  }

  counted = max(up - slack, 0)
  square = 10_000 * (wall * wall - counted * counted)
  root = (square - 1).isqrt() + 1  // Rounded up.
  least = root.ceil_div(depth)
  prove every across: Int {
    if across >= least { is_apart(across, up, wall, depth) }
  } by {
    wider_is_apart(across, least, root, up, wall, depth)
  }

  prove every across: Int {
    if across < least { not is_apart(across, up, wall, depth) }
  } by {
    narrower_is_not_apart(across, least, root, up, wall, depth)
  }

  least
}

proof fn narrower_is_not_apart(across: Int, least: Int, root: Int, up: Int, wall: Int, depth: Int) {
  require across < least, (least - 1) * depth < root, depth > 0, max(up - 2, 0) < wall
  require (root - 1) * (root - 1) < 10_000 * (wall * wall - max(up - 2, 0) * max(up - 2, 0))
  claim not is_apart(across, up, wall, depth)

  mul_monotonic(across, least - 1, depth)
}

proof fn wider_is_apart(across: Int, least: Int, root: Int, up: Int, wall: Int, depth: Int) {
  require across >= least, least * depth >= root, root >= 0, depth > 0
  require root * root >= 10_000 * (wall * wall - max(up - 2, 0) * max(up - 2, 0))
  claim is_apart(across, up, wall, depth)

  mul_monotonic(least, across, depth)
}

spec fn is_within_margins(outer: [Int], margins: [Int], height: Int, half_width: Int) -> Bool {
  every other in 0..outer.size {
    if (other - height).abs() < margins.size {
      half_width <= outer[other] - margins[(other - height).abs()]
    }
  }
}

fn room_at(outer: [Int], margins: [Int], height: Int) -> Int {
  claim result <= units.max_length and is_within_margins(outer, margins, height, result)
  claim result == units.max_length or not is_within_margins(outer, margins, height, result + 1)

  var widest = units.max_length
  for other in max(height - margins.size + 1, 0)..min(height + margins.size, outer.size) {
    widest = min(widest, outer[other] - margins[(other - height).abs()])
  }

  widest
}

pub spec fn is_within(low: Point, high: Point, widest: [Int], excess: Int) -> Bool {
  every height in low.height..=high.height {
    height < widest.size and inner_edge(low, high, height) <= widest[height] + excess
  }
}

pub spec fn is_nearly_within(points: [Point], widest: [Int]) -> Bool {
  every i in 1..points.size { is_within(points[i - 1], points[i], widest, most_excess) }
}

// Narrows each line of a proposed cavity by as much as it strays outside the room that it has. This
// is only for small errors.
pub fn pull_in(proposed: Outline, widest: [Int]) -> Outline {
  proved require is_nearly_within(proposed.points, widest),
    every point in proposed.points { point.half_width >= most_pulled_in }
  proved require every each in widest { 0 <= each <= units.max_length }
  claim never panics
  claim terminates
  claim every i in 1..result.points.size {
    is_within(result.points[i - 1], result.points[i], widest, 0)
  }

  claim result.points.size == proposed.points.size
  claim every i, point in result.points { point.height == proposed.points[i].height }

  // A small error costs little.
  claim every i, point in result.points {
    0 <= proposed.points[i].half_width - point.half_width <= most_pulled_in
  }

  var points = proposed.points
  for i in 1..points.size {
    invariant every k in 0..points.size {
      most = if k >= i { 0 } else if k == i - 1 { most_excess } else { most_pulled_in }
      0 <= proposed.points[k].half_width - points[k].half_width <= most
    }

    // The line was nearly within its room, and has only been narrowed since.
    spec first = proposed.points
    prove every height in points[i - 1].height..=points[i].height {
      inner_edge(points[i - 1], points[i], height) <= inner_edge(first[i - 1], first[i], height)
    } by {
      lines.shifted_edge(points[i - 1], points[i], first[i - 1], first[i], 0, height)
    }

    // So neither end has to come in by more than that.
    prove is_within(points[i - 1], points[i], widest, most_excess)
    excess = excess_between(points[i - 1], points[i], widest)
    points[i - 1].half_width -= excess
    points[i].half_width -= excess
  }

  Outline.through(points) else panic("no height has changed")
}

fn excess_between(low: Point, high: Point, widest: [Int]) -> Int {
  require low.height < high.height
  claim result >= 0 and is_within(low, high, widest, result)
  claim if is_within(low, high, widest, most_excess) { result <= most_excess }

  var excess = 0
  for height in low.height..high.height + 1 {
    widening = (high.half_width - low.half_width) * (height - low.height)
    half_width = low.half_width + widening.ceil_div(high.height - low.height)
    prove half_width == inner_edge(low, high, height)
    excess = max(excess, half_width - widest[height])
  }

  excess
}
