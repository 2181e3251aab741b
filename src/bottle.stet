// A bottle is a body with a flat base and a flat top, on which a round neck stands. The neck's bore
// runs down through the glass to the top of the cavity.
import ./lines
import ./outline { Outline }
import ./section_rule { carries_neck }
import ./solid { Band, Cut, Solid }
import ./units { Length, Volume, in_mm, mm }

// Soda-lime flint glass, in grams per cubic millimetre.
pub const glass_density = 0.0025

pub type Section = round | oval | square

// The section that's so many places further on, going round at the ends.
pub fn Section.after(self, places: Int) -> Section {
  Section.all[(Int(self) + places).floor_mod(Section.all.size)]
}

// A body's depth from front to back, as a percentage of its width.
pub type DepthPercent = Int where 20 <= it <= 100

// A neck is round whatever the body is, so that a pump fits it.
pub data Neck { radius: Length, bore_radius: Length, height: Length }

// Everything about a bottle but its cavity. `oval_depth` is kept while another section is chosen.
pub data Outside { outline: Outline, section: Section, oval_depth: DepthPercent, neck: Neck }

// The cavity has the same cross section as the outside.
pub data Bottle { outside: Outside, cavity: Outline }

// The bottle that a new design starts from, which has a thick base and sloping shoulders.
pub fn Bottle.starter() -> Bottle {
  Bottle {
    outside: Outside {
      outline: Outline.in_mm([(19, 0), (23, 6), (26, 34), (24, 50), (14, 60)]),
      section: :round,
      oval_depth: 60,
      neck: Neck { radius: 750, bore_radius: 4 * mm, height: 12 * mm },
    },
    cavity: Outline.in_mm([(12, 10), (18, 15), (22, 34), (20, 48), (10, 56)]),
  }
}

pub fn Outside.depth_percent(self) -> DepthPercent {
  match @section {
    :round | :square => 100
    :oval => @oval_depth
  }
}

// Returns the smallest half width at which the cross section holds a circle of this radius.
pub fn Outside.half_width_around(self, radius: Length) -> Int {
  (radius * 100).ceil_div(@depth_percent())
}

// The least depth, as a percentage, at which an oval would be nowhere narrower than the neck.
pub fn Outside.least_oval_depth(self) -> Int {
  claim carries_neck(self, result) and not carries_neck(self, result - 1)

  narrowest = @outline.points.min_by(point => point.half_width) else panic("an outline has points")
  (@neck.radius * 100).ceil_div(narrowest.half_width)
}

// The largest half width of the body.
pub fn Outside.widest(self) -> Length {
  @outline.points.map(point => point.half_width).max() else panic("an outline has points")
}

// From front to back, rounded to the nearest unit.
pub fn Outside.depth_at(self, half_width: Length) -> Int {
  (2 * half_width * @depth_percent() + 50) / 100
}

pub fn Outside.depth(self) -> Int { @depth_at(@widest()) }

// The height of the lip.
pub fn Outside.height(self) -> Int { @outline.top().height + @neck.height }

pub fn Outside.cut(self) -> Cut {
  match @section {
    :round | :oval => :ellipse(F64(@depth_percent()) / 100.0)
    :square => :square
  }
}

// Returns the solid inside `profile`, with a round column from its top up to the lip.
fn Outside.solid_of(self, profile: Outline, column_radius: Length) -> Solid {
  claim never panics
  claim terminates
  claim result.is_bounded()

  proof lines.later_is_higher(profile.points, 0, profile.points.size - 1)
  var bands = List.filled_by(profile.points.size - 1, i => {
    (low, high) = (profile.points[i], profile.points[i + 1])
    Band {
      cut: @cut(),
      bottom: in_mm(low.height),
      top: in_mm(high.height),
      bottom_half_width: in_mm(low.half_width),
      top_half_width: in_mm(high.half_width),
    }
  })

  bands.push(Band {
    cut: solid.circle,
    bottom: in_mm(profile.top().height),
    top: in_mm(@height()),
    bottom_half_width: in_mm(column_radius),
    top_half_width: in_mm(column_radius),
  })

  Solid { bands }
}

// The body and the neck, as if they weren't hollow.
pub fn Bottle.envelope(self) -> Solid { @outside.solid_of(@outside.outline, @outside.neck.radius) }

// The cavity and the bore.
pub fn Bottle.hollow(self) -> Solid { @outside.solid_of(@cavity, @outside.neck.bore_radius) }

// What the bottle holds when it's full to the lip, rounded down.
pub fn Bottle.capacity(self) -> Volume {
  claim never panics
  claim terminates
  claim result.abs() <= 20_000_000_000_000_000

  @hollow().volume().to_int() else panic("a bottle's lengths are limited")
}

// The thickness of the glass between the table and the cavity's floor.
pub fn Bottle.base(self) -> Length { @cavity.bottom().height }

// In grams.
pub fn Bottle.glass_weight(self) -> F64 {
  (@envelope().volume() - @hollow().volume()) * glass_density
}
