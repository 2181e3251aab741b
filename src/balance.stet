// How far a bottle can lean and still come back upright.
//
// It's leaned the way that it falls most easily. That's usually toward the front, where its base is
// narrowest, but on another heading its liquid has further to run, and may bring it down sooner.
// Angles are in radians until the last step.
import math { pi }
import ./bottle { Bottle, glass_density }
import ./cap { Cap }
import ./pump { Pump }
import ./search
import ./solid { Cut, Heading, Solid }
import ./units { Volume, in_mm }

// Perfume is mostly alcohol. In grams per cubic millimetre.
const perfume_density = 0.00085

// The hollow is cut into at least this many slices to find where a tilted liquid lies.
const slice_count = 200.0
const layers_per_reach = 16.0

// So many headings are tried between the front and the side, and then others at half the distance
// from the easiest, so many times over.
const heading_count = 18
const heading_halvings = 6

// A lean at which the bottle falls, and how far round from the front it's leaned.
data Fall { turn: F64, lean: F64 }

// A place in the upright bottle. `out` is measured from the axis, in the direction of the lean.
data Place { out: F64, up: F64 }

// An amount of solid or liquid, and the sums of its parts' places, each weighted by its amount.
data Moments { amount: F64 = 0.0, out: F64 = 0.0, up: F64 = 0.0 }

// A slice of the hollow, with upright sides that are `reach` from the axis on the lean's heading.
data Slab { cut: Cut, bottom: F64, top: F64, reach: F64, area: F64 }

// `liquid` is in cubic millimetres. `rigid` is the glass and the cap, in grams.
data Load { toward: Heading, rigid: Moments, slices: List<Slab>, liquid: F64 }

// Returns the lean, in degrees, past which the bottle falls with this much perfume in it. It's 90
// for a bottle that would get up even from its side. What spills doesn't count, but what stays in
// lies as if the pump weren't there.
pub fn tipping_angle(
  shape: Bottle,
  poured: Volume,
  cap: Cap = Cap {},
  pump: Pump = Pump {},
) -> F64 {
  require poured >= 0

  liquid = min(F64(poured), shape.hollow().volume() - pump.rods(shape).volume())
  var rigid = glass_of(shape)
  rigid.amount += cap.grams()
  rigid.up += cap.grams() * cap.centre_on(shape.outside)

  var easiest = Fall { turn: 0.0, lean: angle_toward(Heading(0.0), shape, rigid, liquid, pi / 2.0) }
  if poured == 0 or shape.outside.section is :round { return easiest.lean.to_degrees() }

  var step = pi / 2.0 / F64(heading_count)
  for i in 1..=heading_count { easiest.try_turn(F64(i) * step, shape, rigid, liquid) }
  for _ in 0..heading_halvings {
    step /= 2.0
    for turn in [easiest.turn - step, easiest.turn + step] {
      easiest.try_turn(turn, shape, rigid, liquid)
    }
  }

  easiest.lean.to_degrees()
}

// Becomes the fall on this heading, if that comes sooner.
fn Fall.try_turn(edit self, turn: F64, shape: Bottle, rigid: Moments, liquid: F64) {
  lean = angle_toward(Heading(turn), shape, rigid, liquid, @lean)
  if lean < @lean { self = Fall { turn, lean } }
}

// Returns `limit` if the bottle still comes back from that lean.
fn angle_toward(toward: Heading, shape: Bottle, rigid: Moments, liquid: F64, limit: F64) -> F64 {
  load = Load { toward, rigid, slices: slices_of(shape.hollow(), toward), liquid }
  edges = shape.outside.outline.points.map(point => Place {
    out: shape.outside.cut().reach(in_mm(point.half_width), toward),
    up: in_mm(point.height),
  })

  // The bottle turns on the edge of its base until a wider edge reaches the table and takes over.
  var pivot = edges[0], from = 0.0
  loop {
    next = next_pivot(edges, pivot)
    until = if next is some(edge) { min(landing_angle(pivot, edge), limit) } else { limit }
    if load.falls_over(pivot, until) {
      return search.threshold(from, until, lean => load.falls_over(pivot, lean))
    }

    if until == limit { return limit }
    pivot = next else panic("a lean stops short of the limit only at an edge")
    from = until
  }
}

fn next_pivot(edges: [Place], pivot: Place) -> Place? {
  wider = edges.filter(edge => edge.up > pivot.up and edge.out > pivot.out)
  wider.min_by(edge => landing_angle(pivot, edge))
}

fn landing_angle(pivot: Place, edge: Place) -> F64 {
  (edge.up - pivot.up).atan2(edge.out - pivot.out)
}

// Returns whether the centre of mass has passed over the pivot.
fn Load.falls_over(self, pivot: Place, lean: F64) -> Bool {
  perfume = @liquid_at(lean)
  weight = @rigid.amount + perfume.amount * perfume_density
  out = perfume.out * perfume_density / weight
  up = (@rigid.up + perfume.up * perfume_density) / weight
  (out - pivot.out) * lean.cos() + (up - pivot.up) * lean.sin() > 0.0
}

// The liquid's surface stays level, so it runs toward the low side and helps the bottle over.
fn Load.liquid_at(self, lean: F64) -> Moments {
  if @liquid == 0.0 { return Moments {} }

  // No part of a bottle is this far from the centre of its base.
  reach = 3.0 * in_mm(units.max_length)
  level = search.threshold(-reach, reach, tried => @part_below(tried, lean).amount >= @liquid)
  @part_below(level, lean)
}

// `level` is measured straight up from the centre of the leaning base.
fn Load.part_below(self, level: F64, lean: F64) -> Moments {
  (middle, slope) = (level / lean.cos(), lean.tan())  // The surface, in the bottle's own terms.
  var total = Moments {}
  for slice in @slices {
    (reach, area) = (slice.reach, slice.area)

    // The slice is all liquid below `wet`, and all air above `dry`.
    wet = (middle - reach * slope).clamp(slice.bottom, slice.top)
    dry = (middle + reach * slope).clamp(slice.bottom, slice.top)
    total.amount += area * (wet - slice.bottom)
    total.up += area * (wet - slice.bottom) * (wet + slice.bottom) / 2.0
    if wet == dry { continue }

    // At a slight lean the surface crosses much of a slice, which then needs several layers.
    crossed = (dry - wet) / (reach * slope)
    layers = (crossed * layers_per_reach).ceil().to_int() else panic("a lean is above zero")
    thickness = (dry - wet) / F64(layers)
    for i in 0..layers {
      up = wet + thickness * (F64(i) + 0.5)
      (share, moment) = slice.cut.part_beyond((up - middle) / (reach * slope), @toward)
      volume = area * thickness
      total.amount += volume * share
      total.out += volume * moment * reach
      total.up += volume * share * up
    }
  }

  total
}

fn glass_of(shape: Bottle) -> Moments {
  up = shape.envelope().moment() - shape.hollow().moment()
  Moments { amount: shape.glass_weight(), up: up * glass_density }
}

// A low band can hold most of the liquid, so each gets at least an equal share of the slices.
fn slices_of(hollow: Solid, toward: Heading) -> List<Slab> {
  thickness = (hollow.top() - hollow.bottom()) / slice_count
  fewest = slice_count / F64(hollow.bands.size)
  bands =
    hollow.bands.flat_map(band => band.slices(min(thickness, (band.top - band.bottom) / fewest)))
  bands.map(band => Slab {
    cut: band.cut,
    bottom: band.bottom,
    top: band.top,
    reach: band.cut.reach(band.half_width_at((band.bottom + band.top) / 2.0), toward),
    area: band.volume() / (band.top - band.bottom),
  })
}
