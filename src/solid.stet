// Solids that are stacks of tapering bands, all centred on one axis. Lengths are in millimetres.
import math { pi }
import ./search

// The shape of a level cut through a band. An ellipse's number is its depth divided by its width.
pub type Cut = ellipse(F64) | square

pub const circle: Cut = :ellipse(1.0)

// A level direction, by how much of it is toward the front and how much toward the side. Every cut
// is its own mirror image both ways, so neither is negative.
pub data Heading { forward: F64, sideways: F64 }

// `turn` is in radians from the front.
pub fn Heading.new(turn: F64) -> Heading {
  Heading { forward: turn.cos().abs(), sideways: turn.sin().abs() }
}

// The half width changes steadily from the bottom of a band to its top.
pub data Band { cut: Cut, bottom: F64, top: F64, bottom_half_width: F64, top_half_width: F64 }

// The bands are in order from the bottom up, and each starts where the one before ends.
pub data Solid { bands: List<Band> }

fn Cut.area(self, half_width: F64) -> F64 {
  match self {
    :ellipse(depth_ratio) => pi * depth_ratio * half_width * half_width
    :square => 4.0 * half_width * half_width
  }
}

pub fn Cut.half_depth(self, half_width: F64) -> F64 {
  match self {
    :ellipse(depth_ratio) => depth_ratio * half_width
    :square => half_width
  }
}

// How far the cut extends from the axis on this heading.
pub fn Cut.reach(self, half_width: F64, toward: Heading) -> F64 {
  match self {
    :ellipse(depth_ratio) => half_width * (depth_ratio * toward.forward).hypot(toward.sideways)
    :square => half_width * (toward.forward + toward.sideways)
  }
}

// Returns the share of the cut's area that lies beyond a line across this heading, and that share
// times how far out its centre is. The line and the centre are measured in reaches from the axis.
pub fn Cut.part_beyond(self, line: F64, toward: Heading) -> (F64, F64) {
  if line <= -1.0 { return (1.0, 0.0) }
  if line >= 1.0 { return (0.0, 0.0) }
  match self {
    :ellipse(_) => {
      half_chord = (1.0 - line * line).sqrt()
      ((line.acos() - line * half_chord) / pi, 2.0 * half_chord.powi(3) / (3.0 * pi))
    }
    :square => {
      (share, moment) = square_beyond(line.abs(), toward)
      (if line < 0.0 { 1.0 - share } else { share }, moment)
    }
  }
}

// A turned square is equally broad from the axis out to one corner, and from there it tapers to the
// furthest one.
fn square_beyond(line: F64, toward: Heading) -> (F64, F64) {
  corner = (toward.forward - toward.sideways).abs() / (toward.forward + toward.sideways)
  breadth = 1.0 / (1.0 + corner)
  tip = 1.0 - max(line, corner)
  tip_breadth = if line > corner { breadth * tip / (1.0 - corner) } else { breadth }
  tip_share = tip_breadth * tip / 2.0
  even_share = breadth * max(corner - line, 0.0)
  (tip_share + even_share, tip_share * (1.0 - tip * 2.0 / 3.0) + even_share * (line + corner) / 2.0)
}

// A band of a bottle is within a metre of the centre of its base, in each direction.
pub spec fn Band.is_bounded(self) -> Bool {
  -1001.0 <= @bottom <= 1001.0
    and -1001.0 <= @top <= 1001.0
    and 0.0 <= @bottom_half_width <= 1001.0
    and 0.0 <= @top_half_width <= 1001.0
    and if @cut is :ellipse(depth_ratio) { 0.0 <= depth_ratio <= 1.1 }
}

pub spec fn Solid.is_bounded(self) -> Bool {
  @bands.size <= 100_000 and every band in @bands { band.is_bounded() }
}

pub fn Band.volume(self) -> F64 {
  claim if @is_bounded() { result.abs() <= 1e10 }

  (a, b) = (@bottom_half_width, @top_half_width)
  @cut.area(1.0) * (@top - @bottom) * (a * a + a * b + b * b) / 3.0
}

pub fn Band.half_width_at(self, height: F64) -> F64 {
  share = (height - @bottom) / (@top - @bottom)
  @bottom_half_width + (@top_half_width - @bottom_half_width) * share
}

fn Band.volume_below(self, level: F64) -> F64 {
  if level <= @bottom { return 0.0 }
  if level >= @top { return @volume() }
  @part(@bottom, level).volume()
}

fn Band.part(self, bottom: F64, top: F64) -> Band {
  (bottom_half_width, top_half_width) = (@half_width_at(bottom), @half_width_at(top))
  Band { cut: @cut, bottom, top, bottom_half_width, top_half_width }
}

// Divides the band evenly into slices that are no thicker than this.
pub fn Band.slices(self, max_thickness: F64) -> List<Band> {
  count = ((@top - @bottom) / max_thickness).ceil().to_int() else panic("a slice has a thickness")
  thickness = (@top - @bottom) / F64(count)
  List.filled_by(count, i => @part(@bottom + F64(i) * thickness, @bottom + F64(i + 1) * thickness))
}

fn Band.moment(self) -> F64 {
  (a, b, height) = (@bottom_half_width, @top_half_width, @top - @bottom)
  about_bottom = @cut.area(1.0) * height * height * (a * a + 2.0 * a * b + 3.0 * b * b) / 12.0
  about_bottom + @volume() * @bottom
}

pub fn Solid.bottom(self) -> F64 { @bands[0].bottom }

pub fn Solid.top(self) -> F64 { @bands[@bands.size - 1].top }

pub fn Solid.volume(self) -> F64 {
  claim if @is_bounded() { result.abs() <= 1e16 }

  var total = 0.0
  for i, band in @bands {
    invariant if @is_bounded() { total.abs() <= F64(i) * 2e10 }

    total += band.volume()
  }

  total
}

// The volume times the height of its centre.
pub fn Solid.moment(self) -> F64 { @bands.sum(band => band.moment()) }

fn Solid.volume_below(self, level: F64) -> F64 { @bands.sum(band => band.volume_below(level)) }

// Returns the height that has this much of the solid below it, not counting what `sunk` takes up.
pub fn Solid.level_of(self, volume: F64, sunk: Solid) -> F64 {
  search.threshold(@bottom(), @top(), level => {
    @volume_below(level) - sunk.volume_below(level) >= volume
  })
}
