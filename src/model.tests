// The measurements worked out a second way, slowly, from a bottle's points alone. This has to stay
// apart from solid.stet and balance.stet, or one slip would change both answers.
import math { pi }
import ./bottle { Bottle, Outside }
import ./cap { Cap }
import ./outline { Point }
import ./pump { Pump }
import ./samples

// A stretch of a body, a cavity, a neck or a bore, in millimetres. `depth` is a share of the width.
data Piece { bottom: F64, top: F64, lower: F64, upper: F64, depth: F64, is_square: Bool }

// Some liquid, and its volume times how far its centre is out from the axis, and up from the base.
data Pool { volume: F64 = 0.0, out: F64 = 0.0, up: F64 = 0.0 }

// In degrees. A heading of 0 is toward the front, and one of 90 toward the side.
pub data Lean { angle: F64, heading: F64 = 0.0 }

// A level surface in a leaning bottle. `level` is its height above the centre of the base.
data Surface { sine: F64, cosine: F64, heading: F64, level: F64 = 0.0 }

fn millimetres(length: Int) -> F64 { F64(length) * 0.01 }

fn depth_of(outside: Outside) -> F64 {
  if outside.section is :oval { F64(outside.oval_depth) * 0.01 } else { 1.0 }
}

fn lip_of(outside: Outside) -> F64 {
  millimetres(outside.outline.top().height + outside.neck.height)
}

fn pieces(outside: Outside, points: [Point], radius: Int) -> List<Piece> {
  body = List.filled_by(points.size - 1, i => Piece {
    bottom: millimetres(points[i].height),
    top: millimetres(points[i + 1].height),
    lower: millimetres(points[i].half_width),
    upper: millimetres(points[i + 1].half_width),
    depth: depth_of(outside),
    is_square: outside.section is :square,
  })

  column = Piece {
    bottom: body[body.size - 1].top,
    top: lip_of(outside),
    lower: millimetres(radius),
    upper: millimetres(radius),
    depth: 1.0,
    is_square: false,
  }

  body + [column]
}

fn whole(shape: Bottle) -> List<Piece> {
  pieces(shape.outside, shape.outside.outline.points, shape.outside.neck.radius)
}

fn hollow(shape: Bottle) -> List<Piece> {
  pieces(shape.outside, shape.cavity.points, shape.outside.neck.bore_radius)
}

fn Piece.half_width(self, up: F64) -> F64 {
  (@lower * (@top - up) + @upper * (up - @bottom)) / (@top - @bottom)
}

fn Piece.area(self, up: F64) -> F64 {
  (wide, deep) = (2.0 * @half_width(up), 2.0 * @half_width(up) * @depth)
  if @is_square { wide * deep } else { wide * deep * pi / 4.0 }
}

// How far the cross section reaches from the axis on this heading, which is in radians.
fn Piece.reach(self, up: F64, heading: F64) -> F64 {
  (forward, sideways) = (heading.cos().abs() * @depth, heading.sin().abs())
  @half_width(up) * if @is_square { forward + sideways } else { forward.hypot(sideways) }
}

// The share of a square's area for each unit of its reach, this far out.
fn square_density(out: F64, heading: F64) -> F64 {
  (a, b) = (heading.cos().abs(), heading.sin().abs())
  (a + b) * min(0.5 / max(a, b), (a + b) * (1.0 - out.abs()) / (4.0 * a * b + 1e-30))
}

// Simpson's rule, which is exact for an area, and for an area times its height.
fn integral(from: F64, to: F64, f: fn(F64) -> F64) -> F64 {
  if to <= from {
    0.0
  } else {
    (to - from) * (f(from) + 4.0 * f((from + to) / 2.0) + f(to)) / 6.0
  }
}

// In cubic millimetres.
pub fn held_below(shape: Bottle, level: F64) -> F64 {
  hollow(shape).sum(piece => integral(piece.bottom, min(piece.top, level), up => piece.area(up)))
}

pub fn held(shape: Bottle) -> F64 { held_below(shape, F64.infinity()) }

// Adds up `f` of the height over all of the glass, weighted in grams.
fn over_glass(shape: Bottle, f: fn(F64) -> F64) -> F64 {
  totals = [whole(shape), hollow(shape)].map(stack => {
    stack.sum(piece => integral(piece.bottom, piece.top, up => piece.area(up) * f(up)))
  })

  (totals[0] - totals[1]) * 2.5 / 1000.0
}

pub fn glass_grams(shape: Bottle) -> F64 { over_glass(shape, _ => 1.0) }

// The two places at which Gauss's rule samples each of so many equal steps from 0 to 1.
fn sample_places(steps: Int) -> List<F64> {
  List.filled_by(2 * steps, i => {
    (F64(i / 2) + 0.5 + (F64(i % 2) - 0.5) / F64(3).sqrt()) / F64(steps)
  })
}

const layers: List<F64> = sample_places(10)
const strips: List<F64> = sample_places(4)

// Adds what's under the surface in one layer of a piece, a strip at a time.
fn Pool.add_layer(edit self, piece: Piece, surface: Surface, up: F64, thickness: F64) {
  reach = piece.reach(up, surface.heading)
  shore = ((up * surface.cosine - surface.level) / (surface.sine * reach)).clamp(-1.0, 1.0)
  if shore == 1.0 { return }

  // A square's strips are spaced evenly, and an ellipse's by their angle.
  (from, to) = if piece.is_square { (shore, 1.0) } else { (shore.asin(), pi / 2.0) }
  for place in strips {
    at = from + (to - from) * place
    (out, density) = if piece.is_square {
      (at, square_density(at, surface.heading))
    } else {
      (at.sin(), at.cos().powi(2) * 2.0 / pi)
    }

    volume = piece.area(up) * thickness * density * (to - from) / F64(strips.size)
    @volume += volume
    @out += volume * out * reach
    @up += volume * up
  }
}

// Returns the height at which the surface meets a piece's near side (1) or its far side (-1).
fn Piece.meets(self, surface: Surface, side: F64) -> F64 {
  above = [@bottom, @top].map(up => {
    up * surface.cosine - side * @reach(up, surface.heading) * surface.sine - surface.level
  })

  if above[0] * above[1] >= 0.0 { return @bottom }
  @bottom + (@top - @bottom) * above[0] / (above[0] - above[1])
}

// A piece is divided where the surface meets its sides, so that a thin wedge gets layers of its
// own.
fn pool_under(stack: [Piece], surface: Surface) -> Pool {
  var pool = Pool {}
  for piece in stack {
    ends = [
      piece.bottom,
      piece.meets(surface, 1.0),
      piece.meets(surface, -1.0),
      piece.top,
    ].sorted_by(up => up)
    for i in 1..ends.size {
      height = ends[i] - ends[i - 1]
      if height == 0.0 { continue }
      for place in layers {
        pool.add_layer(piece, surface, ends[i - 1] + height * place, height / F64(layers.size))
      }
    }
  }

  pool
}

fn pool_of(shape: Bottle, liquid: F64, lean: Lean) -> Pool {
  if liquid == 0.0 { return Pool {} }
  (stack, angle) = (hollow(shape), lean.angle.to_radians())
  surface = Surface { sine: angle.sin(), cosine: angle.cos(), heading: lean.heading.to_radians() }
  var low = -2000.0, high = 2000.0
  for _ in 0..36 {
    level = (low + high) / 2.0
    is_enough = pool_under(stack, Surface { ..surface, level }).volume >= liquid
    if is_enough { high = level } else { low = level }
  }

  pool_under(stack, Surface { ..surface, level: high })
}

// How far the centre of mass is past the edge that the bottle stands on, measured along the table.
// The bottle comes back if it's negative. The edge is the one that's lowest at `resting` degrees.
pub fn overhang(
  shape: Bottle,
  liquid: Int,
  lean: Lean,
  resting: F64,
  cap: Cap = Cap {},
  pump: Pump = Pump {},
) -> F64 {
  require lean.angle > 0.0

  (sine, cosine) = (lean.angle.to_radians().sin(), lean.angle.to_radians().cos())
  kept = if pump.is_on { min(F64(liquid), held(shape) - taken(shape, pump)) } else { F64(liquid) }
  (pool, grams_per_volume) = (pool_of(shape, kept, lean), 0.85 / 1000.0)
  cap_grams = F64(cap.weight) / 1000.0
  cap_up = lip_of(shape.outside) + millimetres(cap.height) * 0.5
  grams = glass_grams(shape) + cap_grams + pool.volume * grams_per_volume
  along = over_glass(shape, up => up * sine)
    + cap_grams * cap_up * sine
    + (pool.out * cosine + pool.up * sine) * grams_per_volume

  edges = whole(shape).flat_map(piece => {
    [piece.bottom, piece.top].map(up => (piece.reach(up, lean.heading.to_radians()), up))
  })

  rest = resting.to_radians()
  edge = edges.min_by(((out, up)) => up * rest.cos() - out * rest.sin()) else panic("it has edges")
  along / grams - (edge.0 * cosine + edge.1 * sine)
}

// The tube and the pump, if that's on.
fn rods(shape: Bottle, pump: Pump) -> List<Piece> {
  if not pump.is_on { return [] }
  lip = shape.outside.outline.top().height + shape.outside.neck.height
  joint = lip - pump.length
  ends = [(shape.cavity.points[0].height + 100, joint, pump.tube_width), (joint, lip, pump.width)]
  ends.map(((bottom, top, width)) => Piece {
    bottom: millimetres(bottom),
    top: millimetres(top),
    lower: millimetres(width) / 2.0,
    upper: millimetres(width) / 2.0,
    depth: 1.0,
    is_square: false,
  })
}

// In cubic millimetres.
pub fn taken_below(shape: Bottle, pump: Pump, level: F64) -> F64 {
  rods(shape, pump).sum(rod => integral(rod.bottom, min(rod.top, level), up => rod.area(up)))
}

pub fn taken(shape: Bottle, pump: Pump) -> F64 { taken_below(shape, pump, F64.infinity()) }

// Whether the pump goes in. A gap of less than a float's error counts as touching.
pub fn takes(shape: Bottle, pump: Pump, wall: Int) -> Bool {
  [tube, body] = rods(shape, pump) else return true
  (stack, error) = (hollow(shape), 1e-11)
  stack[stack.size - 1].lower - body.lower > 0.25 - error
    and body.bottom > max(stack[0].bottom, millimetres(wall)) + 1.0 - error
    and [tube, body].all(rod => stack.all(piece => {
      (from, to) = (max(rod.bottom, piece.bottom), min(rod.top, piece.top))
      from > to or List
        .filled_by(11, i => from + (to - from) * F64(i) / 10.0)
        .all(up => { piece.reach(up, 0.0) > rod.lower + error })
    }))
}

// In millimetres from the centre of the base.
pub data Spot { across: F64, forward: F64, up: F64 }

// `bearing` is in radians, from the side toward the front.
fn Piece.spot(self, up: F64, bearing: F64) -> Spot {
  (cosine, sine) = (bearing.cos(), bearing.sin())
  out = @half_width(up) / if @is_square { max(cosine, sine) } else { 1.0 }
  Spot { across: out * cosine, forward: out * sine * @depth, up }
}

fn Piece.has(self, spot: Spot) -> Bool {
  (across, forward) = (spot.across.abs(), spot.forward.abs() / @depth)
  out = if @is_square { max(across, forward) } else { across.hypot(forward) }
  @bottom <= spot.up <= @top and out <= @half_width(spot.up)
}

// Returns a spot on the inner surface from which a step this long leaves the bottle, if it finds
// one. From within the bore's circle the way up is open, so a step past the lip doesn't count
// there.
pub fn way_out(shape: Bottle, length: F64) -> Spot? {
  stack = whole(shape)
  endless = stack + [Piece { ..stack[stack.size - 1], top: 10_000.0 }]
  for piece in hollow(shape) {
    for share in [0.0, 0.25, 0.5, 0.75, 1.0] {
      for bearing in [0.0, pi / 4.0, pi / 2.0] {
        from = piece.spot(piece.bottom + (piece.top - piece.bottom) * share, bearing)
        out = from.across.hypot(from.forward)
        is_covered = out > millimetres(shape.outside.neck.bore_radius) + 0.000001
        for turn in 0..32 {
          angle = F64(turn) * pi / 16.0
          stretch = 1.0 + length * angle.cos() / out
          to = Spot {
            across: from.across * stretch,
            forward: from.forward * stretch,
            up: from.up + length * angle.sin(),
          }

          if not (if is_covered { stack } else { endless }).any(part => part.has(to)) {
            return from
          }
        }
      }
    }
  }

  none
}

// The oval's wall is 2.5 mm thick at the front, and the others are thinnest at the neck.
test "the model finds a way out once a step is longer than the thinnest wall" {
  (section, wall) = each((bottle.Section.oval, 2.5), (:round, 4.0), (:square, 4.0))
  expect way_out(samples.straight(section), wall - 0.001) is none
  expect way_out(samples.straight(section), wall + 0.001) is not none
}

test "the model gives the figures that were worked out by hand" {
  tank = samples.straight(:square)
  expect samples.is_near(held(tank), 72_753.982) and held_below(tank, 40.0) == 48_000.0
  expect samples.is_near(glass_grams(samples.straight(:oval)), 79.718)
  angle = F64(25).atan2(28.3076).to_degrees()
  expect samples.is_near(overhang(tank, 0, Lean { angle }, angle), 0.0)
}

// Leaned until its tangent is 1/2, the surface runs from the floor's far edge to 20 mm up the near
// side. Such a wedge holds half of a cylinder that tall, and is centred a quarter of a radius out.
test "the model's liquid lies in a wedge as the textbook's does" {
  lean = Lean { angle: F64(0.5).atan().to_degrees() }
  pool = pool_of(samples.straight(:round), 12_566.0, lean)  // 400π × 10
  expect samples.is_near(pool.out / pool.volume, 5.0, 0.002)
  expect samples.is_near(pool.up / pool.volume, 16.25, 0.002)  // 10 + 20 × 5 / 16
}
