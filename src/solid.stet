// Solids that are stacks of tapering bands, all centred on one axis. Lengths are in millimetres.
import math { pi }
import ./search

// The shape of a level cut through a band. An ellipse's number is its depth divided by its width.
pub type Cut = ellipse(F64) | square

pub const circle: Cut = :ellipse(1.0)

// The half width changes steadily from the bottom of a band to its top.
pub data Band { cut: Cut, bottom: F64, top: F64, bottom_half_width: F64, top_half_width: F64 }

// The bands are in order from the bottom up, and each starts where the one before ends.
pub data Solid { bands: List<Band> }

pub fn Cut.area(self, half_width: F64) -> F64 {
  match self {
    :ellipse(depth_ratio) => pi * depth_ratio * half_width * half_width
    :square => 4.0 * half_width * half_width
  }
}

pub fn Band.volume(self) -> F64 {
  (a, b) = (@bottom_half_width, @top_half_width)
  @cut.area(1.0) * (@top - @bottom) * (a * a + a * b + b * b) / 3.0
}

pub fn Band.half_width_at(self, height: F64) -> F64 {
  share = (height - @bottom) / (@top - @bottom)
  @bottom_half_width + (@top_half_width - @bottom_half_width) * share
}

fn Band.volume_below(self, level: F64) -> F64 {
  if level <= @bottom { return 0.0 }
  if level >= @top { return @volume() }
  Band { ..self, top: level, top_half_width: @half_width_at(level) }.volume()
}

pub fn Solid.bottom(self) -> F64 { @bands[0].bottom }

pub fn Solid.top(self) -> F64 { @bands[@bands.size - 1].top }

pub fn Solid.volume(self) -> F64 { @bands.sum(band => band.volume()) }

// Returns the height that has this much of the solid below it.
pub fn Solid.level_of(self, volume: F64) -> F64 {
  search.threshold(@bottom(), @top(), level => {
    @bands.sum(band => band.volume_below(level)) >= volume
  })
}
