// The room that the minimum wall leaves for a cavity.
//
// The cavity and the outside have the same cross section, so they're nearest each other on the
// body's narrow side. There a width counts for only `depth` percent of itself.
import ./bottle { DepthPercent, Outside }
import ./design { MinWall }
import ./outline { Outline, Point, half_width_between }
import ./units

// Outlines are compared at whole heights. Two places between those may each be up to a unit nearer
// to the other, so this much of the distance up or down is never counted as wall.
const slack = 2

// Returns the largest half width that a cavity can have at each height of the body's side.
pub fn room(outside: Outside, wall: MinWall) -> List<Int> {
  outer = half_widths(outside.outline)
  margins =
    List.filled_by(wall + slack, up => margin(max(up - slack, 0), wall, outside.depth_percent()))
  List.filled_by(outer.size, height => room_at(outer, margins, height))
}

// Returns the half width at each height, rounded down.
fn half_widths(profile: Outline) -> List<Int> {
  var widths = List.filled(profile.top().height + 1, 0)
  for i in 1..profile.points.size {
    (low, high) = (profile.points[i - 1], profile.points[i])
    for height in low.height..high.height + 1 {
      widths[height] = half_width_between(low, high, height)
    }
  }

  widths
}

// Returns how far in from the outside the cavity has to stay, at this distance above or below it.
fn margin(up: Int, wall: MinWall, depth: DepthPercent) -> Int {
  require 0 <= up < wall

  square = 10_000 * (wall * wall - up * up)
  root = (square - 1).isqrt() + 1  // Rounded up.
  root.ceil_div(depth)
}

fn room_at(outer: [Int], margins: [Int], height: Int) -> Int {
  var widest = units.max_length
  for other in max(height - margins.size + 1, 0)..min(height + margins.size, outer.size) {
    widest = min(widest, outer[other] - margins[(other - height).abs()])
  }

  widest
}

// Narrows each line of a proposed cavity by as much as it strays outside the room that it has. This
// is meant for small errors, and panics if a point would have to pass the axis.
pub fn pull_in(proposed: Outline, widest: [Int]) -> Outline {
  var points = proposed.points
  for i in 1..points.size {
    excess = excess_between(points[i - 1], points[i], widest)
    points[i - 1].half_width -= excess
    points[i].half_width -= excess
  }

  Outline.through(points) else panic("no height has changed")
}

fn excess_between(low: Point, high: Point, widest: [Int]) -> Int {
  var excess = 0
  for height in low.height..high.height + 1 {
    widening = (high.half_width - low.half_width) * (height - low.height)
    half_width = low.half_width + widening.ceil_div(high.height - low.height)
    excess = max(excess, half_width - widest[height])
  }

  excess
}
