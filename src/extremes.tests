// Generated designs that reach every limit in NOTES.md, which a Sketch stays far from.
import ./bottle { Bottle, DepthPercent, Neck, Outside, Section }
import ./design { Design, Headspace }
import ./outline { Outline, Point }
import ./pump { Pump }
import ./units { max_length }

// A number by where it lies between two limits, so that both ends are common, and so is every
// order of magnitude.
pub type Span = least | little(u8) | some_way(SomeWay) | share(u8) | nearly(u8) | most
pub type SomeWay = Int where 0 <= it <= 5000

fn Span.between(self, low: Int, high: Int) -> Int {
  match self {
    :least => low
    :little(more) => min(low + more, high)
    :some_way(more) => min(low + more, high)
    :share(part) => low + (high - low) * part / 255
    :nearly(less) => max(high - less, low)
    :most => high
  }
}

pub data Corner { half_width: Span, height: Span }
pub type Corners = List<Corner> where it.size <= 4

// An outline by its two ends and any corners between them.
pub data Profile { bottom: Corner, middle: Corners, top: Corner }

pub data Extreme {
  section: Section,
  oval_depth: DepthPercent,
  min_wall: Span,
  neck_radius: Span,
  bore_radius: Span,
  neck_height: Span,
  outer: Profile,
  inner: Profile,
  label: Span,
  headspace: Headspace,
}

// The design has no flaw, but its walls may be as thin as 0.01 mm.
pub fn Extreme.design(self) -> Design {
  min_wall = @min_wall.between(50, 1000)
  depth = if @section is :oval { @oval_depth } else { 100 }
  radius = @neck_radius.between(100 + min_wall, max_length * depth / 100)
  neck = Neck {
    radius,
    bore_radius: @bore_radius.between(100, radius - min_wall),
    height: @neck_height.between(1, max_length),
  }

  top = @outer.top.height.between(2 * min_wall + 1, max_length)
  body = joined(@outer.corners(0, top).map(((height, span)) => Point {
    half_width: span.between((radius * 100).ceil_div(depth), max_length),
    height,
  }))

  Design {
    bottle: Bottle {
      outside: Outside { outline: body, section: @section, oval_depth: @oval_depth, neck },
      cavity: @inner.cavity_in(body),
    },
    label: @label.between(1000, 5_000_000),
    headspace: @headspace,
    min_wall,
    sizes: [],
  }
}

// Returns the height of each corner, and how wide it is.
fn Profile.corners(self, bottom: Int, top: Int) -> List<(Int, Span)> {
  ends: List<(Int, Span)> = [(bottom, @bottom.half_width), (top, @top.half_width)]
  ends + @middle.map(corner => (corner.height.between(bottom, top), corner.half_width))
}

// The cavity gets a corner wherever the body has one, which keeps it inside.
fn Profile.cavity_in(self, body: Outline) -> Outline {
  floor = @bottom.height.between(1, body.top().height - 2)
  ceiling = @top.height.between(floor + 1, body.top().height - 1)
  bends = body.points.filter(point => floor < point.height < ceiling)
  corners = @corners(floor, ceiling) + bends.map(point => (point.height, @top.half_width))
  joined(corners.map(((height, span)) => Point {
    half_width: span.between(50, body.half_width_at(height) - 1),
    height,
  }))
}

// Of the points at one height, the first is kept.
fn joined(take points: List<Point>) -> Outline {
  points.sort_by(point => point.height)
  points.dedup_by(point => point.height)
  Outline.through(points) else panic("it has two ends")
}

pub data Sprayer { width: Span, length: Span, tube_width: Span }

// Gives the design a pump that passes its bore and stops short of its base, if there is one. The
// cavity may be in its way.
pub fn Sprayer.put_in(self, take drawn: Design) -> Design {
  outside = drawn.bottle.outside
  widest = min(2 * outside.neck.bore_radius - 50, 5000)
  longest = min(outside.height() - drawn.min_wall - 100, 20_000)
  if widest < 200 or longest < 100 { return drawn }

  (width, length) = (@width.between(200, widest), @length.between(100, longest))
  drawn.pump = Pump { is_on: true, width, length, tube_width: @tube_width.between(50, width) }
  drawn
}

// The design has no flaw, since a pump that doesn't go in is left off.
pub fn Extreme.design_with(self, sprayer: Sprayer?) -> Design {
  chosen = sprayer else return @design()
  var drawn = chosen.put_in(@design())
  if drawn.flaw() is not none { drawn.pump.is_on = false }
  drawn
}

// Runs the test on every combination of the least and the most of six things, since generated
// values seldom reach several limits at once. The body and the cavity are both widest halfway up.
pub fn each_limit() -> Design {
  ends = [Span.least, :most]
  belly = Corner { half_width: each(ends), height: :share(128) }
  base = Corner { half_width: :least, height: :least }
  top = Corner { half_width: :least, height: each(ends) }
  Extreme {
    section: each(Section.all),
    oval_depth: 20,
    min_wall: each(ends),
    neck_radius: each(ends),
    bore_radius: :least,
    neck_height: each(ends),
    outer: Profile { bottom: base, middle: [belly], top },
    inner: Profile {
      bottom: base,
      middle: [Corner { ..belly, half_width: :most }],
      top: Corner { half_width: :most, height: :most },
    },
    label: each(ends),
    headspace: 100,
  }.design()
}

test "an extreme design is one that a file could hold" (extreme: Extreme) {
  expect extreme.design().flaw() is none
}
