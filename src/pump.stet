// The spray pump and its dip tube, which are solid round rods on the axis. The pump hangs from the
// lip, and the tube goes on from its end toward the cavity's floor.
import ./bottle { Bottle, Outside }
import ./outline { Outline, Point }
import ./pump_rule { is_around, pump_is_clear, touches_no_glass, tube_is_clear }
import ./search
import ./solid { Band, Solid }
import ./units { Volume, in_mm, max_length, mm }

pub type PumpWidth = Int where 2 * mm <= it <= 50 * mm
pub type PumpLength = Int where 1 * mm <= it <= 200 * mm
pub type TubeWidth = Int where mm / 2 <= it <= 50 * mm

// How far above the floor the rods end, and how much wider than the pump the bore has to be.
const floor_gap = 1 * mm
const bore_gap = mm / 2

// The sizes are kept while it's off.
pub data Pump {
  is_on: Bool = false,
  width: PumpWidth = 6 * mm,
  length: PumpLength = 20 * mm,
  tube_width: TubeWidth = 150,
}

// The height at which the pump ends and its tube begins.
pub fn Pump.end(self, outside: Outside) -> Int { outside.height() - @length }

// Over a floor this high, the tube has no length.
pub fn Pump.highest_floor(self, outside: Outside) -> Int { @end(outside) - floor_gap }

pub fn Pump.tube_length(self, shape: Bottle) -> Int {
  @highest_floor(shape.outside) - shape.cavity.bottom().height
}

// The tube and the pump. There's neither while the pump is off.
pub fn Pump.rods(self, shape: Bottle) -> Solid {
  claim never panics
  claim terminates
  claim result.is_bounded()

  if not @is_on { return Solid { bands: [] } }
  (end, tube_length) = (@end(shape.outside), @tube_length(shape))
  body = rod(@width, end, end + @length)
  Solid {
    bands: if tube_length > 0 { [rod(@tube_width, end - tube_length, end), body] } else { [body] },
  }
}

fn rod(width: Int, bottom: Int, top: Int) -> Band {
  radius = in_mm(width) / 2.0
  Band {
    cut: solid.circle,
    bottom: in_mm(bottom),
    top: in_mm(top),
    bottom_half_width: radius,
    top_half_width: radius,
  }
}

// What the rods take from this bottle, rounded up.
pub fn Pump.volume_in(self, shape: Bottle) -> Volume {
  claim never panics
  claim terminates
  claim result.abs() <= 20_000_000_000_000_000
  claim if not @is_on { result == 0 }

  if not @is_on { return 0 }
  @rods(shape).volume().ceil().to_int() else panic("a pump's lengths are limited")
}

// What this bottle holds with the rods in place.
pub fn Pump.space_in(self, shape: Bottle) -> Volume { shape.capacity() - @volume_in(shape) }

// The smallest half width at which the cross section doesn't touch the rod that's at this height.
// Below the tube's end it's still the tube's, so that the liquid can get there.
pub fn Pump.half_width_around(self, outside: Outside, height: Int) -> Int {
  width = if height >= @end(outside) { @width } else { @tube_width }
  50 * width / outside.depth_percent() + 1
}

// A pump that's off passes each of these four checks.
pub fn Pump.passes_bore(self, outside: Outside) -> Bool {
  not @is_on or @width + bore_gap <= 2 * outside.neck.bore_radius
}

pub fn Pump.allows_floor(self, outside: Outside, floor: Int) -> Bool {
  not @is_on or floor <= @highest_floor(outside)
}

// `depth` is the cavity's, as a percentage of its width.
pub fn Pump.clears_glass(self, shape: Bottle, depth: Int) -> Bool {
  require 0 <= depth <= 100
  claim never panics
  claim terminates
  claim result == pump_is_clear(self, shape, depth)

  not @is_on or rod_passes(shape.cavity, depth, @width, @end(shape.outside), shape.outside.height())
}

pub fn Pump.tube_clears_glass(self, shape: Bottle, depth: Int) -> Bool {
  require 0 <= depth <= 100
  claim never panics
  claim terminates
  claim result == tube_is_clear(self, shape, depth)

  bottom = shape.cavity.bottom().height + floor_gap
  not @is_on or rod_passes(shape.cavity, depth, @tube_width, bottom, @end(shape.outside))
}

// The least depth, as a percentage, at which an oval would touch neither rod. It's 0 if the pump is
// off, and 101 if no depth would do.
pub fn Pump.least_oval_depth(self, shape: Bottle) -> Int {
  claim 0 <= result <= 101
  claim every depth in 0..=100 { touches_no_glass(self, shape, depth) == (depth >= result) }

  search.first(0, 101, depth => @clears_glass(shape, depth) and @tube_clears_glass(shape, depth))
}

// A line is straight, so it's nearest to a rod at one end of the stretch that they share.
fn rod_passes(cavity: Outline, depth: Int, width: Int, bottom: Int, top: Int) -> Bool {
  require 0 <= depth <= 100, 0 <= width <= max_length
  claim never panics
  claim terminates
  claim result == pump_rule.rod_is_clear(cavity.points, depth, width, bottom, top)

  for i in 1..cavity.points.size {
    (low, high) = (cavity.points[i - 1], cavity.points[i])
    (from, to) = (max(low.height, bottom), min(high.height, top))
    if from > to { continue }
    if not passes_at(low, high, from, depth, width) { return false }
    if not passes_at(low, high, to, depth, width) { return false }
    prove every height in from..=to { is_around(low, high, height, depth, width) }
  }

  true
}

// Both sides are multiplied by the line's height, so that nothing is rounded.
fn passes_at(low: Point, high: Point, height: Int, depth: Int, width: Int) -> Bool {
  claim result == is_around(low, high, height, depth, width)

  rise = high.height - low.height
  edge = low.half_width * rise + (high.half_width - low.half_width) * (height - low.height)
  edge * depth > 50 * width * rise
}
