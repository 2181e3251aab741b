// A bottle together with what the designer asks of it, and the ways in which it could be
// impossible.
import json { Json }
import ./bottle { Bottle, Outside }
import ./bottle_rule { could_exist, is_clearly_enclosed, is_open, is_sound }
import ./cap { Cap }
import ./pump { Pump }
import ./pump_rule { goes_in }
import ./units { Volume, ml, mm }

pub const min_label = 1 * ml
pub const max_label = 5000 * ml
pub type Label = Int where min_label <= it <= max_label

// The air to leave above the liquid, as a percentage of the label's volume.
pub type Headspace = Int where 0 <= it <= 100

pub type MinWall = Int where mm / 2 <= it <= 10 * mm

// The smallest radius of a bore, and the smallest half width of a cavity.
pub const min_bore_radius = 1 * mm
const min_cavity_half_width = mm / 2

pub data Design {
  bottle: Bottle,
  label: Label,
  headspace: Headspace,
  min_wall: MinWall,
  // The labels of the bottles to derive from this one, in any order.
  sizes: List<Label>,
  pump: Pump = Pump {},
  cap: Cap = Cap {},
  // Whether a fit has to leave the cavity's floor where it was drawn.
  keeps_base: Bool = false,
}

pub Design is Json { is_saved = true }

// What a fit has to respect, whatever volume it's asked for.
pub data Constraints { wall: MinWall, pump: Pump, keeps_base: Bool }

pub table Flaw       | message: Str {
  out_of_range       | "A point has to be 0 to 500 mm from the table and from the axis."
  out_of_order       | "Each point has to be higher than the one before it."
  too_few_points     | "An outline needs two points."
  off_the_table      | "The base has to stand on the table."
  no_neck            | "The neck has to have some height."
  bore_too_narrow    | "The bore has to be at least 2 mm across."
  neck_wall_too_thin | "The neck's wall can't be under the minimum. Widen the neck, or narrow its bore."
  narrower_than_neck | "The body can't be narrower than the neck."
  too_short          | "The body has to be taller than two minimum walls."
  cavity_pinched     | "The cavity has to be at least 1 mm wide."
  breaks_through     | "The cavity would break through the glass."
  tube_too_wide      | "The tube can't be wider than the pump."
  pump_too_wide      | "The bore has to be at least 0.5 mm wider than the pump."
  pump_near_floor    | "The pump has to end at least 1 mm above the cavity's floor."
  pump_near_table    | "The pump has to end at least the minimum wall plus 1 mm above the table."
  pump_touches       | "The pump would touch the glass."
  tube_touches       | "The pump's tube would touch the glass."
}

pub fn Design.starter() -> Design {
  claim result.flaw() is none

  Design {
    bottle: Bottle.starter(),
    label: 50 * ml,
    headspace: 8,
    min_wall: 2 * mm,
    sizes: [15 * ml, 30 * ml, 50 * ml, 100 * ml, 200 * ml],
  }
}

// Each label in the range once, from the smallest up. The design's own is always one of them.
pub fn Design.labels(self) -> List<Label> {
  claim every label: Label { result.has(label) == (label == @label or @sizes.has(label)) }
  claim every i in 1..result.size { result[i - 1] < result[i] }

  var labels = @sizes
  labels.push(@label)
  labels.sort()
  labels.dedup()
  labels
}

pub fn Design.constraints(self) -> Constraints {
  Constraints { wall: @min_wall, pump: @pump, keeps_base: @keeps_base }
}

// The label's volume and the headspace.
pub fn Design.needed_space(self) -> Volume { (@label * (100 + @headspace)).ceil_div(100) }

// The capacity that holds those and the pump, whose tube is as long as this cavity makes it.
pub fn Design.needed_capacity(self) -> Volume { @needed_space() + @pump.volume_in(@bottle) }

// Returns why there can be no such bottle. A wall of the body that's under the minimum isn't a
// flaw, since the designer may pass through that on the way to a shape, and a fit mends it.
pub fn Design.flaw(self) -> Flaw? {
  // No impossible bottle gets through, and a possible one is only refused if its glass is under
  // 0.02 mm thick somewhere.
  claim if result is none { could_exist(@bottle, @min_wall) and @takes_its_pump() }
  claim if is_sound(@bottle.outside, @min_wall)
      and is_open(@bottle.cavity.points)
      and is_clearly_enclosed(@bottle.outside.outline.points, @bottle.cavity.points)
      and @takes_its_pump() {
    result is none
  }

  (outside, cavity) = (@bottle.outside, @bottle.cavity)
  if outside_flaw(outside, @min_wall) is some(flaw) { return flaw }
  if cavity.points.any(point => point.half_width < min_cavity_half_width) { return :cavity_pinched }
  if not outside.outline.encloses(cavity) { return :breaks_through }
  @pump_flaw()
}

pub spec fn Design.takes_its_pump(self) -> Bool {
  @pump.tube_width <= @pump.width and goes_in(@pump, @bottle, @min_wall)
}

fn Design.pump_flaw(self) -> Flaw? {
  claim never panics
  claim terminates
  claim (result is none) == @takes_its_pump()

  (outside, depth) = (@bottle.outside, @bottle.outside.depth_percent())
  if @pump.tube_width > @pump.width { return :tube_too_wide }
  if not @pump.passes_bore(outside) { return :pump_too_wide }
  if not @pump.allows_floor(outside, @bottle.cavity.bottom().height) { return :pump_near_floor }
  if not @pump.allows_floor(outside, @min_wall) { return :pump_near_table }
  if not @pump.clears_glass(@bottle, depth) { return :pump_touches }
  if not @pump.tube_clears_glass(@bottle, depth) { return :tube_touches }
  none
}

// Returns why no cavity would make this into a bottle.
pub fn outside_flaw(outside: Outside, wall: MinWall) -> Flaw? {
  claim (result is none) == is_sound(outside, wall)

  neck = outside.neck
  narrowest = outside.half_width_around(neck.radius)
  if outside.outline.bottom().height != 0 { return :off_the_table }
  if neck.height == 0 { return :no_neck }
  if neck.bore_radius < min_bore_radius { return :bore_too_narrow }
  if neck.radius - neck.bore_radius < wall { return :neck_wall_too_thin }
  if outside.outline.points.any(point => point.half_width < narrowest) {
    return :narrower_than_neck
  }

  if outside.outline.top().height <= 2 * wall { return :too_short }
  none
}
