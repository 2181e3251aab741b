// Fits a cavity to a volume.
//
// The cavities that are tried form one sequence, from the smallest to the largest. First a tube as
// narrow as the bore grows down from the ceiling to the drawn floor. Then the drawn outline widens
// in proportion, and stops wherever it meets the minimum wall. Only when it can't widen does it
// grow down and up, so a thick base is the last thing to go.
import ./bottle { Bottle, Outside }
import ./clearance
import ./design { MinWall, min_bore_radius }
import ./outline { Outline, Point, half_width_between }
import ./search
import ./units { Volume, max_length }
import ./wall_rule { keeps_wall }

// `short` holds what the largest cavity lacks, and `oversized` what the smallest has to spare.
pub type Outcome = fitted | short(Volume) | oversized(Volume)

// A scale of this much leaves the drawn outline as it is. The largest takes any half width to the
// greatest that there can be.
const full_scale = 100_000
const max_scale = max_length / min_bore_radius * full_scale

// A fitted outline gets another point where a straight line would stray by more than this.
const tolerance = 2

// One cavity of the sequence.
data Plan { scale: Int, floor: Int, ceiling: Int }

// `floor` and `ceiling` are the drawn cavity's, moved to between `lowest` and `highest`.
data Sequence {
  drawn: Bottle,
  room: List<Int>,
  lowest: Int,
  highest: Int,
  floor: Int,
  ceiling: Int,
}

// Gives the bottle a cavity with which its capacity is `volume`, or as near to that as it can be.
// The old cavity is only a guide, and may be anywhere.
pub fn fit(edit shape: Bottle, wall: MinWall, volume: Volume) -> Outcome {
  require shape.outside.outline.top().height > 2 * wall
  claim shape.outside == old shape.outside
  claim keeps_wall(shape.outside, shape.cavity.points, wall)
  claim match result {
    :fitted => shape.capacity() >= volume
    :short(missing) => missing > 0 and shape.capacity() + missing == volume
    :oversized(spare) => spare > 0 and shape.capacity() - spare == volume
  }

  claim if result is :short(_) { shape.capacity() == largest_capacity(old shape, wall) }

  cavities = Sequence.of(shape, wall)
  position = search.first(0, cavities.last(), tried => cavities.capacity_at(tried) >= volume)

  shape.cavity = cavities.at(position)

  capacity = shape.capacity()
  if capacity < volume { return :short(volume - capacity) }
  if capacity > volume and position == 0 { :oversized(capacity - volume) } else { :fitted }
}

// The most that a fit can make this bottle hold.
pub fn largest_capacity(shape: Bottle, wall: MinWall) -> Volume {
  claim result == Sequence.of(shape, wall).capacity_at(Sequence.of(shape, wall).last())

  cavities = Sequence.of(shape, wall)
  cavities.capacity_at(cavities.last())
}

fn Sequence.of(drawn: Bottle, wall: MinWall) -> Sequence {
  (lowest, highest) = (wall, drawn.outside.outline.top().height - wall)
  floor = drawn.cavity.bottom().height.clamp(lowest, highest - 1)
  ceiling = drawn.cavity.top().height.clamp(floor + 1, highest)
  Sequence { drawn, room: clearance.room(drawn.outside, wall), lowest, highest, floor, ceiling }
}

fn Sequence.tube_steps(self) -> Int { @ceiling - 1 - @floor }

fn Sequence.last(self) -> Int { @tube_steps() + max_scale + (@highest - @lowest) }

fn Sequence.plan(self, position: Int) -> Plan {
  scale = position - @tube_steps()
  if scale < 0 {
    return Plan { scale: 0, floor: @floor - scale, ceiling: @ceiling }
  }

  if scale <= max_scale { return Plan { scale, floor: @floor, ceiling: @ceiling } }

  growth = scale - max_scale
  Plan {
    scale: max_scale,
    floor: max(@floor - growth, @lowest),
    ceiling: min(@ceiling + growth, @highest),
  }
}

// The proposal needn't be exact, since it's `pull_in` that keeps the wall.
fn Sequence.at(self, position: Int) -> Outline {
  clearance.pull_in(@proposal(@plan(position)), @room)
}

fn Sequence.capacity_at(self, position: Int) -> Volume {
  claim result == Bottle { outside: @drawn.outside, cavity: @at(position) }.capacity()

  Bottle { outside: @drawn.outside, cavity: @at(position) }.capacity()
}

// Follows the scaled outline where it has room, and the minimum wall where it hasn't.
fn Sequence.proposal(self, plan: Plan) -> Outline {
  claim result.bottom().height == plan.floor and result.top().height == plan.ceiling

  scaled = scaled_cavity(@drawn, plan.scale)
  wanted = List.filled_by(plan.ceiling + 1, height => {
    min(
      scaled.half_width_at(height.clamp(scaled.bottom().height, scaled.top().height)),
      @room[height],
    )
  })

  // The designer's own points stay, unless the wall has cut them off.
  kept = scaled.points.filter(point => {
    plan.floor < point.height < plan.ceiling and point.half_width <= @room[point.height]
  })

  var points: List<Point> = [Point { half_width: wanted[plan.floor], height: plan.floor }]
  for corner in kept { extend_to(edit points, corner.height, wanted) }
  extend_to(edit points, plan.ceiling, wanted)
  Outline.through(points) else panic("each point is added above the last")
}

fn scaled_cavity(drawn: Bottle, scale: Int) -> Outline {
  points = drawn.cavity.points.map(point => {
    scaled = max(point.half_width, min_bore_radius) * scale / full_scale
    Point { ..point, half_width: min(max(scaled, narrowest(drawn.outside, point)), max_length) }
  })

  Outline.through(points) else panic("no height has changed")
}

// A pump's tube has to pass, so a point isn't narrowed below the bore, unless it was drawn that
// way.
pub fn narrowest(outside: Outside, point: Point) -> Int {
  max(min(point.half_width, outside.half_width_around(outside.neck.bore_radius)), min_bore_radius)
}

// Adds points up to this height, splitting each line where it strays furthest from `wanted`.
fn extend_to(edit points: List<Point>, end: Int, wanted: [Int]) {
  require points.size > 0
  claim points.size > 0 and points[0] == (old points)[0] and points[points.size - 1].height == end

  var pending: List<Int> = [end]
  while pending.last() is some(height) {
    invariant if pending.is_empty() {
      points[points.size - 1].height == end
    } else {
      pending[0] == end
    }

    (low, high) = (points[points.size - 1], Point { half_width: wanted[height], height })
    if furthest_stray(low, high, wanted) is some(split) {
      pending.push(split)
    } else {
      points.push(high)
      _ = pending.pop()
    }
  }
}

fn furthest_stray(low: Point, high: Point, wanted: [Int]) -> Int? {
  var furthest: Int? = none, distance = tolerance
  for height in low.height + 1..high.height {
    stray = (half_width_between(low, high, height) - wanted[height]).abs()
    if stray > distance { (furthest, distance) = (height, stray) }
  }

  furthest
}
