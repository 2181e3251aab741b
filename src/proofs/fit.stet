// Why the cavities of the sequence keep the rules that `fit` claims.
part of fit

// The half width that a plan asks for at a height.
spec fn Sequence.wanted(self, scale: Int, height: Int) -> Int {
  opaque

  claim if 0 <= height < @room.size { result <= @room[height] }

  drawn = @drawn.cavity.points
  nearest = min(max(height, drawn[0].height), drawn[drawn.size - 1].height)
  scaled = width_at(scaled_points(@drawn, scale), nearest)
  min(max(scaled, @around_rods(height)), @room.get(height) else 0)
}

spec fn scaled_points(drawn: Bottle, scale: Int) -> [Point] {
  drawn.cavity.points.map(point => Point {
    ..point,
    half_width: scaled_width(drawn.outside, point, scale),
  })
}

spec fn scaled_width(outside: Outside, point: Point, scale: Int) -> Int {
  claim 100 <= result <= max_length

  scaled = max(point.half_width, min_bore_radius) * scale / full_cavity_scale
  min(max(scaled, narrowest(outside, point)), max_length)
}

// A cavity has its plan's floor and ceiling, and stays near the half widths that it asks for.
spec fn Sequence.follows(self, plan: Plan, cavity: [Point]) -> Bool {
  rises(cavity)
    and cavity[0].height == plan.floor
    and cavity[cavity.size - 1].height == plan.ceiling
    and every height in plan.floor..=plan.ceiling {
      -most_lost <= width_at(cavity, height) - @wanted(plan.scale, height) <= tolerance
    }
}

spec fn stays_near(low: Point, high: Point, wanted: [Int]) -> Bool {
  every height in low.height + 1..high.height {
    height < wanted.size and (outer_edge(low, high, height) - wanted[height]).abs() <= tolerance
  }
}

// Each point is where it's wanted, and each line rises and stays near.
spec fn traces(points: [Point], wanted: [Int]) -> Bool {
  (every point in points { wanted.get(point.height) == point.half_width })
    and every i in 1..points.size {
      points[i - 1].height < points[i].height and stays_near(points[i - 1], points[i], wanted)
    }
}

proof fn scaled_points_rise(drawn: Bottle, scale: Int) {
  claim rises(scaled_points(drawn, scale))
    and have_same_heights(scaled_points(drawn, scale), drawn.cavity.points)
  claim every i, point in scaled_points(drawn, scale) {
    point.half_width == scaled_width(drawn.outside, drawn.cavity.points[i], scale)
  }
}

// What's wanted lies between the least and the most that any point is scaled to, if there's room
// and no rod needs more.
proof fn wanted_between(cavities: Sequence, scale: Int, least: Int, most: Int, height: Int) {
  require 0 <= height < cavities.room.size
  require every point in cavities.drawn.cavity.points {
    least <= scaled_width(cavities.drawn.outside, point, scale) <= most
  }

  claim min(least, cavities.room[height])
    <= cavities.wanted(scale, height)
    <= max(most, cavities.around_rods(height))

  drawn = cavities.drawn.cavity.points
  lines.width_between(
    scaled_points(cavities.drawn, scale),
    least,
    most,
    min(max(height, drawn[0].height), drawn[drawn.size - 1].height),
  )
}

proof fn room_keeps_outlines_apart(cavities: Sequence, wall: MinWall, cavity: [Point]) {
  require cavity.size >= 2,
    cavity[0].height >= wall,
    cavity[cavity.size - 1].height <= cavities.drawn.outside.outline.top().height - wall
  require every i in 1..cavity.size {
    clearance.is_within(cavity[i - 1], cavity[i], cavities.room, 0)
  }

  require every height, widest in cavities.room {
    every half_width: Int {
      if half_width <= widest { is_clear(cavities.drawn.outside, half_width, height, wall) }
    }
  }

  claim rounded_outlines_are_apart(cavities.drawn.outside, cavity, wall)
}

proof fn last_fills_body(cavities: Sequence, constraints: Constraints, cavity: [Point]) {
  spec wall = constraints.wall

  require cavities.follows(cavities.plan(cavities.last()), cavity)
  require constraints.keeps_base or cavities.lowest == wall,
    cavities.highest == cavities.drawn.outside.outline.top().height - wall
  require every height, widest in cavities.room {
    widest <= max_length and every half_width: Int {
      if half_width > widest {
        not is_clear(cavities.drawn.outside, half_width, height, wall)
      }
    }
  }

  claim fills_body(cavities.drawn.outside, cavity, constraints)

  prove every height in cavities.lowest..=cavities.highest {
    width_at(cavity, height) + most_lost >= cavities.room[height]
  } by {
    wanted_between(cavities, max_scale, max_length, max_length, height)
  }
}

proof fn first_is_smallest(cavities: Sequence, constraints: Constraints, cavity: [Point]) {
  spec wall = constraints.wall

  require cavities.follows(cavities.plan(0), cavity), cavities.pump == constraints.pump
  require cavities.highest == cavities.drawn.outside.outline.top().height - wall
  require suits(cavities.pump, cavities.drawn.outside, wall)
  require constraints.keeps_base
    or cavities.highest_floor == cavities.highest - 1
    or (cavities.pump.is_on
      and cavities.highest_floor == end_of(cavities.pump, cavities.drawn.outside) - 100)

  claim is_smallest(cavities.drawn.outside, cavity, constraints)

  outside = cavities.drawn.outside
  around = max(outside.half_width_around(outside.neck.bore_radius), 100)
  prove every height in cavities.plan(0).floor..=cavities.plan(0).ceiling {
    (width_at(cavity, height) - 3) * depth_of(outside) < max(outside.neck.bore_radius, 100) * 100
  } by {
    wanted_between(cavities, 0, 0, around, height)
    rods_are_within_bore(cavities, wall, height)
  }
}

// The bore is 0.5 mm wider than the pump, which is more than the tracing needs to spare.
proof fn rods_are_within_bore(cavities: Sequence, wall: MinWall, height: Int) {
  require suits(cavities.pump, cavities.drawn.outside, wall)
  claim cavities.around_rods(height) <= clearance.bore_half_width(cavities.drawn.outside)
}

// There's room for the bore all the way down, so the wall never cuts off what the rods need.
proof fn pump_goes_in(cavities: Sequence, plan: Plan, wall: MinWall, shape: Bottle) {
  require shape.outside == cavities.drawn.outside, suits(cavities.pump, shape.outside, wall)
  require cavities.follows(plan, shape.cavity.points),
    0 <= plan.floor,
    plan.ceiling < cavities.room.size
  require cavities.pump.allows_floor(shape.outside, plan.floor)
  require every widest in cavities.room { widest >= clearance.bore_half_width(shape.outside) }
  claim goes_in(cavities.pump, shape, wall)

  (pump, cavity, depth) = (cavities.pump, shape.cavity.points, depth_of(shape.outside))
  if pump.is_on {
    prove every i in 1..cavity.size {
      every height in cavity[i - 1].height..=cavity[i].height {
        is_around(cavity[i - 1], cavity[i], height, depth, pump.tube_width)
          and if height >= end_of(pump, shape.outside) {
            is_around(cavity[i - 1], cavity[i], height, depth, pump.width)
          }
      }
    } by {
      lines.width_on_line(cavity, i, height)
      rods_are_within_bore(cavities, wall, height)
      prove outer_edge(cavity[i - 1], cavity[i], height)
        >= pump.half_width_around(shape.outside, height)
      width = if height >= end_of(pump, shape.outside) { pump.width } else { pump.tube_width }
      wide_line_is_around(cavity[i - 1], cavity[i], height, depth, width, pump.tube_width)
    }
  }
}

proof fn wide_line_is_around(
  low: Point,
  high: Point,
  height: Int,
  depth: Int,
  width: Int,
  narrower: Int,
) {
  require low.height < high.height, depth > 0, 0 <= narrower <= width
  require outer_edge(low, high, height) > 50 * width / depth
  claim is_around(low, high, height, depth, width) and is_around(low, high, height, depth, narrower)

  (edge, rise) = (outer_edge(low, high, height), high.height - low.height)
  mul_monotonic(edge * rise, exact_edge(low, high, height), depth)
}

proof fn stays_open(cavities: Sequence, plan: Plan, cavity: [Point]) {
  require cavities.follows(plan, cavity), plan.ceiling < cavities.room.size
  claim is_open(cavity)

  prove every i in 0..cavity.size { cavity[i].half_width >= 50 } by {
    lines.width_at_point(cavity, i)
    wanted_between(cavities, plan.scale, min_bore_radius, max_length, cavity[i].height)
  }
}

proof fn wall_encloses(outside: Outside, cavity: [Point], wall: MinWall) {
  require rounded_outlines_are_apart(outside, cavity, wall), outside.outline.points[0].height == 0
  claim is_clearly_enclosed(outside.outline.points, cavity)

  outer = outside.outline.points
  prove every i in 1..cavity.size {
    every j in 1..outer.size {
      every height in cavity[i - 1].height..=cavity[i].height {
        if outer[j - 1].height <= height <= outer[j].height {
          inner_edge(cavity[i - 1], cavity[i], height) < outer_edge(outer[j - 1], outer[j], height)
        }
      }
    }
  } by {
    rounded_outlines.level_wall_is_kept(outside, cavity, wall, i, j, height)
  }
}

proof fn steps_are_small(cavities: Sequence, position: Int, cavity: [Point], before: [Point]) {
  require 0 < position <= cavities.last()
  require cavities.follows(cavities.plan(position), cavity),
    cavities.follows(cavities.plan(position - 1), before)
  claim is_barely_larger(cavity, before)

  (plan, earlier, drawn) =
    (cavities.plan(position), cavities.plan(position - 1), cavities.drawn.cavity.points)
  scaled_points_rise(cavities.drawn, plan.scale)

  prove every height in earlier.floor..=earlier.ceiling {
    cavities.wanted(plan.scale, height) <= cavities.wanted(earlier.scale, height) + 1
  } by {
    lines.shifted_width(
      scaled_points(cavities.drawn, plan.scale),
      scaled_points(cavities.drawn, earlier.scale),
      1,
      min(max(height, drawn[0].height), drawn[drawn.size - 1].height),
    )
  }
}

proof fn bore_alone_is_sound(shape: Bottle, constraints: Constraints) {
  spec wall = constraints.wall

  require is_sound(shape.outside, wall)
  require is_bore_alone(shape.outside, shape.cavity.points, constraints)
  require shape.cavity.top().height < shape.outside.outline.top().height
  require shape.cavity.bottom().half_width <= shape.outside.neck.bore_radius

  claim has_no_thin_wall(shape, wall)
  claim is_clearly_enclosed(shape.outside.outline.points, shape.cavity.points)
  claim every height in shape.cavity.bottom().height..=shape.cavity.top().height {
    width_at(shape.cavity.points, height) == shape.cavity.bottom().half_width
  }

  min_wall_rule.bore_alone_leaves_no_thin_wall(shape, constraints)
  outer = shape.outside.outline.points
  prove every j in 1..outer.size {
    every height in outer[j - 1].height..=outer[j].height {
      outer_edge(outer[j - 1], outer[j], height) >= shape.outside.neck.radius
    }
  }
}
