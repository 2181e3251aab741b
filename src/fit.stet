// Fits a cavity to a volume.
//
// The cavities that are tried form one sequence, from the smallest to the largest. First the bore
// grows down to the drawn ceiling, and a shaft as narrow goes on to the drawn floor. Then the drawn
// outline widens in proportion, and stops wherever it meets the minimum wall. Only when it can't
// widen does it grow down and up, so a thick base is the last thing to go.
//
// A pump that's on goes into every one of them. The sequence then starts from the highest floor
// that the pump allows, and each cavity is widened wherever it would touch a rod.
//
// If the base is kept, they all have the same floor, so the sequence only widens and then grows up.
// A floor that's too high for any of them gets the bore alone, in place of the sequence.
part proofs/fit

import ./bottle { Bottle, Outside }
import ./bottle_rule { is_clearly_enclosed, is_open, is_sound }
import ./clearance { most_excess, most_pulled_in }
import ./design { Constraints, MinWall, min_bore_radius, outside_flaw }
import ./fit_rule {
  fills_body, has_fitted_walls, is_barely_larger, is_bore_alone, is_largest, is_smallest, is_snug,
}
import ./geometry { depth_of, exact_edge, inner_edge, outer_edge, square, squared_reach }
import ./lines { have_same_heights, rises, width_at }
import ./min_wall_rule { has_no_thin_wall }
import ./outline { Outline, Point, half_width_between }
import ./pump { Pump }
import ./pump_rule { end_of, goes_in, is_around, suits }
import ./search
import ./units { Volume, max_length }
import ./wall_steps/rounded_outlines { is_clear, rounded_outlines_are_apart }
import ./wall_steps/rounded_solids

// `short` holds what the largest cavity lacks, and `oversized` what the smallest has to spare.
pub type Outcome = fitted | short(Volume) | oversized(Volume)

// A scale of this much leaves the drawn cavity as it is. The largest takes any half width to the
// greatest that there can be.
const full_cavity_scale = 100_000
const max_scale = max_length / min_bore_radius * full_cavity_scale

// A fitted outline gets another point where a straight line would stray by more than this. The line
// is rounded down here and up in `pull_in`, which can then find it a unit further out.
const tolerance = most_excess - 1

// With what `pull_in` takes off, a fitted outline can be this much narrower than was wanted.
const most_lost = tolerance + most_pulled_in

// One cavity of the sequence.
data Plan { scale: Int, floor: Int, ceiling: Int }

// `floor` and `ceiling` are the drawn cavity's, moved to between `lowest` and `highest`.
type Sequence {
  drawn: Bottle,
  pump: Pump,
  room: List<Int>,
  lowest: Int,
  highest: Int,
  highest_floor: Int,
  floor: Int,
  ceiling: Int,
}
  claim 0 < @lowest <= @floor < @ceiling <= @highest < @room.size <= max_length + 1
  claim @floor <= @highest_floor < @highest
  claim every widest in @room { min_bore_radius <= widest <= max_length }

// What a fit has to choose from.
type Candidates = sequence(Sequence) | only(Bottle)

// Gives the bottle a cavity with which it holds `volume` around the pump, or as near to that as it
// can. The old cavity is only a guide, and may be anywhere unless its base is to be kept.
pub fn fit(edit shape: Bottle, volume: Volume, constraints: Constraints) -> Outcome {
  spec wall = constraints.wall
  spec pump = constraints.pump
  spec keeps_base = constraints.keeps_base
  require 0 <= volume <= 1 << 60
  proved require is_sound(shape.outside, wall), suits(pump, shape.outside, wall)
  proved require if keeps_base { can_keep_base(shape, pump) }
  claim never panics
  claim terminates
  claim shape.outside == old shape.outside
  claim if keeps_base { shape.base() == max(old shape.base(), wall) }
  claim has_no_thin_wall(shape, wall)
  claim has_fitted_walls(shape.outside, shape.cavity.points, constraints)

  // The cavity is neither pinched shut nor through the glass, so the design has no flaw.
  claim is_open(shape.cavity.points)
  claim is_clearly_enclosed(shape.outside.outline.points, shape.cavity.points)
  claim goes_in(pump, shape, wall)
  claim match result {
    :fitted => pump.space_in(shape) >= volume
    :short(missing) => missing > 0 and pump.space_in(shape) + missing == volume
    :oversized(spare) => spare > 0 and pump.space_in(shape) - spare == volume
  }

  claim if result is :short(_) {
    pump.space_in(shape) == largest_space(old shape, constraints)
  }

  // A shortfall is real, and so is an excess.
  claim if result is :short(_) { is_largest(shape.outside, shape.cavity.points, constraints) }

  claim if result is :oversized(_) { is_smallest(shape.outside, shape.cavity.points, constraints) }

  // A bottle holds more than was asked only if one that's barely smaller would hold too little.
  claim if result is :fitted and pump.space_in(shape) > volume { is_snug(shape, pump, volume) }

  cavities = match Candidates.of(shape, constraints) {
    :sequence(cavities) => cavities
    :only(bore) => {
      shape = bore
      proof bore_alone_is_sound(shape, constraints)
      return outcome_of(constraints.pump.space_in(shape), volume, is_least: true)
    }
  }

  position = search.first(0, cavities.last(), tried => cavities.shortfall_at(tried, volume) is none)

  shape.cavity = cavities.at(position)

  proof {
    // Every cavity of the sequence stays within the room, and the other rules follow from that.
    room_keeps_outlines_apart(cavities, wall, shape.cavity.points)
    rounded_solids.outlines_keep_solids_apart(shape, wall)
    min_wall_rule.rounded_solids_leave_no_thin_wall(shape, wall)
    wall_encloses(shape.outside, shape.cavity.points, wall)
    stays_open(cavities, cavities.plan(position), shape.cavity.points)
    pump_goes_in(cavities, cavities.plan(position), wall, shape)
    if position == cavities.last() { last_fills_body(cavities, constraints, shape.cavity.points) }

    if position == 0 {
      first_is_smallest(cavities, constraints, shape.cavity.points)
    }

    if position > 0 {
      smaller = cavities.at(position - 1)
      steps_are_small(cavities, position, shape.cavity.points, smaller.points)
    }
  }

  outcome_of(constraints.pump.space_in(shape), volume, is_least: position == 0)
}

// `is_least` is whether a fit has no smaller cavity to give.
fn outcome_of(space: Volume, volume: Volume, is_least: Bool) -> Outcome {
  if space < volume { return :short(volume - space) }
  if space > volume and is_least { :oversized(space - volume) } else { :fitted }
}

// Whether nothing stops a fit from raising the floor until only the bore is left.
pub fn shrinks_to_bore(constraints: Constraints) -> Bool {
  not constraints.pump.is_on and not constraints.keeps_base
}

// Whether the cavity's floor is low enough for the pump, and for some cavity below the body's top.
pub fn can_keep_base(shape: Bottle, pump: Pump) -> Bool {
  pump.allows_floor(shape.outside, shape.base())
    and shape.base() + 1 < shape.outside.outline.top().height
}

// The most that a fit can make this bottle hold around the pump.
pub fn largest_space(shape: Bottle, constraints: Constraints) -> Volume {
  require outside_flaw(shape.outside, constraints.wall) is none
  require constraints.pump.allows_floor(shape.outside, constraints.wall)
  require not constraints.keeps_base or can_keep_base(shape, constraints.pump)
  claim never panics
  claim terminates

  match Candidates.of(shape, constraints) {
    :sequence(cavities) => cavities.space_at(cavities.last())
    :only(bore) => constraints.pump.space_in(bore)
  }
}

fn Candidates.of(drawn: Bottle, constraints: Constraints) -> Candidates {
  // Every cavity of the sequence stays a minimum wall below the top, so none has a floor this high.
  is_in_top_wall = drawn.base() >= drawn.outside.outline.top().height - constraints.wall
  if constraints.keeps_base and is_in_top_wall { return :only(bore_alone(drawn)) }
  :sequence(Sequence.of(drawn, constraints))
}

// The bore has the minimum wall at any height, so it can end on any floor. The cavity lies within
// its circle, even at a square's corners.
fn bore_alone(take shape: Bottle) -> Bottle {
  claim squared_reach(result.outside, result.cavity.bottom().half_width)
    <= square(result.outside.neck.bore_radius)

  bore = shape.outside.neck.bore_radius
  half_width = if shape.outside.section is :square { bore * 7 / 10 } else { bore }
  floor = Point { half_width, height: shape.base() }
  shape.cavity =
    Outline.through([floor, Point { ..floor, height: floor.height + 1 }]) else panic("it rises")
  shape
}

fn Sequence.of(drawn: Bottle, constraints: Constraints) -> Sequence {
  require outside_flaw(drawn.outside, constraints.wall) is none
  require constraints.pump.allows_floor(drawn.outside, constraints.wall)
  claim never panics
  claim terminates

  Constraints { wall, pump, keeps_base } = constraints
  highest = drawn.outside.outline.top().height - wall
  allowed = if pump.is_on {
    min(pump.highest_floor(drawn.outside), highest - 1)
  } else {
    highest - 1
  }

  floor = drawn.base().clamp(wall, allowed)
  (lowest, highest_floor) = if keeps_base { (floor, floor) } else { (wall, allowed) }
  ceiling = drawn.cavity.top().height.clamp(floor + 1, highest)
  room = clearance.room(drawn.outside, wall)
  Sequence { drawn, pump, room, lowest, highest, highest_floor, floor, ceiling }
}

// How many cavities come before the first that has the drawn floor.
fn Sequence.shaft_steps(self) -> Int { @highest_floor - @floor }

fn Sequence.last(self) -> Int { @shaft_steps() + max_scale + (@highest - @lowest) }

fn Sequence.plan(self, position: Int) -> Plan {
  scale = position - @shaft_steps()
  if scale < 0 {
    floor = @floor - scale
    return Plan { scale: 0, floor, ceiling: max(@ceiling, floor + 1) }
  }

  if scale <= max_scale { return Plan { scale, floor: @floor, ceiling: @ceiling } }

  growth = scale - max_scale
  Plan {
    scale: max_scale,
    floor: max(@floor - growth, @lowest),
    ceiling: min(@ceiling + growth, @highest),
  }
}

// The proposal needn't be exact, since it's `pull_in` that keeps the wall.
fn Sequence.at(self, position: Int) -> Outline {
  require 0 <= position <= @last()
  claim never panics
  claim terminates
  claim @follows(@plan(position), result.points)
  claim every i in 1..result.points.size {
    clearance.is_within(result.points[i - 1], result.points[i], @room, 0)
  }

  plan = @plan(position)
  proposed = @proposal(plan)
  prove every i in 0..proposed.points.size { proposed.points[i].half_width >= most_pulled_in } by {
    lines.width_at_point(proposed.points, i)
    wanted_between(self, plan.scale, min_bore_radius, max_length, proposed.points[i].height)
  }

  prove every i in 1..proposed.points.size {
    clearance.is_within(proposed.points[i - 1], proposed.points[i], @room, most_excess)
  } by {
    prove every height in proposed.points[i - 1].height..=proposed.points[i].height {
      height < @room.size
        and inner_edge(proposed.points[i - 1], proposed.points[i], height)
          <= @room[height] + most_excess
    } by {
      lines.width_on_line(proposed.points, i, height)
    }
  }

  cavity = clearance.pull_in(proposed, @room)
  prove every height in plan.floor..=plan.ceiling {
    -most_lost <= width_at(cavity.points, height) - @wanted(plan.scale, height) <= tolerance
  } by {
    lines.shifted_width(cavity.points, proposed.points, 0, height)
    lines.shifted_width(proposed.points, cavity.points, most_pulled_in, height)
  }

  cavity
}

fn Sequence.space_at(self, position: Int) -> Volume {
  require 0 <= position <= @last()
  claim never panics
  claim terminates
  claim result == @pump.space_in(Bottle { outside: @drawn.outside, cavity: @at(position) })

  @pump.space_in(Bottle { outside: @drawn.outside, cavity: @at(position) })
}

fn Sequence.shortfall_at(self, position: Int, volume: Volume) -> Volume? {
  space = @space_at(position)
  if space < volume { volume - space } else { none }
}

// The half width to ask for at this height, so that the cavity still clears the rods.
fn Sequence.around_rods(self, height: Int) -> Int {
  claim 0 <= result <= max_length

  if @pump.is_on { @pump.half_width_around(@drawn.outside, height) + most_lost } else { 0 }
}

// Follows the scaled outline, or else the rods or the minimum wall where those are in its way.
fn Sequence.proposal(self, plan: Plan) -> Outline {
  proved require 0 <= plan.floor < plan.ceiling < @room.size, 0 <= plan.scale <= max_scale
  claim never panics
  claim terminates
  claim result.bottom().height == plan.floor and result.top().height == plan.ceiling
  claim every height in plan.floor..=plan.ceiling {
    (width_at(result.points, height) - @wanted(plan.scale, height)).abs() <= tolerance
  }

  scaled = scaled_cavity(@drawn, plan.scale)
  proof lines.later_is_higher(scaled.points, 0, scaled.points.size - 1)
  wanted = List.filled_by(plan.ceiling + 1, height => {
    nearest = height.clamp(scaled.bottom().height, scaled.top().height)
    min(max(scaled.half_width_at(nearest), @around_rods(height)), @room[height])
  })

  // The designer's own points stay, unless the wall has cut them off.
  kept = scaled.points.filter(point => {
    plan.floor < point.height < plan.ceiling and point.half_width <= @room[point.height]
  })

  prove every height in 0..=plan.ceiling { wanted[height] == @wanted(plan.scale, height) }
  prove every height in 0..=plan.ceiling { 0 <= wanted[height] <= max_length } by {
    wanted_between(self, plan.scale, 0, max_length, height)
  }

  prove every j in 0..scaled.points.size {
    every i in 0..j { scaled.points[i].height < scaled.points[j].height }
  } by {
    lines.later_is_higher(scaled.points, i, j)
  }

  prove every j in 0..kept.size {
    every i in 0..j { kept[i].height < kept[j].height }
  }

  var points: List<Point> = [Point { half_width: wanted[plan.floor], height: plan.floor }]
  for i, corner in kept {
    invariant points.size > 0 and traces(points, wanted) and points[0].height == plan.floor
    invariant points[points.size - 1].height == if i == 0 { plan.floor } else { kept[i - 1].height }

    extend_to(edit points, corner.height, wanted)
  }

  extend_to(edit points, plan.ceiling, wanted)
  traced = Outline.through(points) else panic("each point is added above the last")
  prove every height in plan.floor..=plan.ceiling {
    (width_at(traced.points, height) - wanted[height]).abs() <= tolerance
  } by {
    line = lines.line_at(traced.points, height)
    lines.width_on_line(traced.points, line, height)
    lines.edge_bounds(traced.points[line - 1], traced.points[line], height)
  }

  traced
}

fn scaled_cavity(drawn: Bottle, scale: Int) -> Outline {
  proved require 0 <= scale <= max_scale
  claim never panics
  claim terminates
  claim result.points == scaled_points(drawn, scale)

  points = drawn.cavity.points.map(point => {
    scaled = max(point.half_width, min_bore_radius) * scale / full_cavity_scale
    Point { ..point, half_width: min(max(scaled, narrowest(drawn.outside, point)), max_length) }
  })

  Outline.through(points) else panic("no height has changed")
}

// A dip tube has to pass, so a point isn't narrowed below the bore, unless it was drawn that
// way.
pub fn narrowest(outside: Outside, point: Point) -> Int {
  max(min(point.half_width, outside.half_width_around(outside.neck.bore_radius)), min_bore_radius)
}

// Adds points up to this height, splitting each line where it strays furthest from `wanted`.
fn extend_to(edit points: List<Point>, end: Int, wanted: [Int]) {
  require points.size > 0
  proved require traces(points, wanted),
    points[points.size - 1].height < end < wanted.size <= max_length + 1
  proved require every half_width in wanted { 0 <= half_width <= max_length }
  claim never panics
  claim terminates
  claim points.size > 0 and points[0] == (old points)[0] and points[points.size - 1].height == end
  claim traces(points, wanted)

  var pending: List<Int> = [end]
  while pending.last() is some(height) {
    invariant if pending.is_empty() {
      points[points.size - 1].height == end
    } else {
      pending[0] == end
    }

    invariant every j in 0..pending.size {
      every i in 0..j { pending[j] < pending[i] }
    }

    invariant every each in pending { points[points.size - 1].height < each <= end }
    decreases (end - points[points.size - 1].height, pending.last() else 0)

    (low, high) = (points[points.size - 1], Point { half_width: wanted[height], height })
    if furthest_stray(low, high, wanted) is some(split) {
      pending.push(split)
    } else {
      points.push(high)
      _ = pending.pop()
    }
  }
}

fn furthest_stray(low: Point, high: Point, wanted: [Int]) -> Int? {
  claim if result is some(height) { low.height < height < high.height }
  claim if result is none { stays_near(low, high, wanted) }

  var furthest: Int? = none, distance = tolerance
  for height in low.height + 1..high.height {
    invariant if furthest is none {
      distance == tolerance and every below in low.height + 1..height {
        below < wanted.size and (outer_edge(low, high, below) - wanted[below]).abs() <= tolerance
      }
    }

    stray = (half_width_between(low, high, height) - wanted[height]).abs()
    if stray > distance { (furthest, distance) = (height, stray) }
  }

  furthest
}
