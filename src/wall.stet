// The thinnest wall of a bottle, which is the shortest way through the glass in any direction.
import ./bottle { Bottle }
import ./outline { Outline }
import ./units { Length, in_mm, length_text }

// `height` is where the wall is thinnest on its inner side. Both are in millimetres.
pub data Wall { thickness: F64, height: F64 }

// A place on an upright cut through the bottle's axis.
data Place { out: F64, up: F64 }

// The cavity has to be inside the outside, since crossing lines aren't noticed.
pub fn thinnest(shape: Bottle) -> Wall {
  // A side is thinnest where the body is narrowest. The ledge around the neck is thinnest where the
  // cavity reaches furthest under it, which in a square bottle is at a corner.
  narrowest = F64(shape.outside.depth_percent()) / 100.0
  widest = if shape.outside.section is :square { F64(2).sqrt() } else { 1.0 }
  walls = walls_in_cut(shape, narrowest) + walls_in_cut(shape, widest)
  walls.min_by(wall => wall.thickness) else panic("an outline has points")
}

pub fn Wall.is_under(self, minimum: Length) -> Bool { @rounded_down() < minimum }

pub fn Wall.text(self) -> Text { length_text(@rounded_down()) }

// A wall mustn't be shown as thicker than it is, but a float's error mustn't make it thinner.
fn Wall.rounded_down(self) -> Int {
  (@thickness * F64(units.mm) + 0.0001).to_int() else panic("a bottle's lengths are limited")
}

// Two lines that don't cross are closest at an end of one of them, so only corners are tried.
fn walls_in_cut(shape: Bottle, stretch: F64) -> List<Wall> {
  (neck, lip) = (shape.outside.neck, shape.outside.height())
  outer = surface(shape.outside.outline, stretch, neck.radius, lip)
  inner = surface(shape.cavity, stretch, neck.bore_radius, lip)
  from_inside = inner.map(corner => wall_between(corner, nearest(outer, corner)))
  from_outside = outer.map(corner => wall_between(nearest(inner, corner), corner))
  from_inside + from_outside + walls_under_lip(inner, in_mm(neck.bore_radius), in_mm(lip))
}

// The lip meets the bore, so its face is only a wall over places that are further out than that.
// The highest of those is where the inner surface comes in to the bore for the last time.
fn walls_under_lip(inner: [Place], bore_radius: F64, lip: F64) -> List<Wall> {
  last = inner.find_last_where(corner => corner.out > bore_radius) else return []
  (low, high) = (inner[last], inner[last + 1])
  height = low.up + (high.up - low.up) * (low.out - bore_radius) / (low.out - high.out)
  [Wall { thickness: lip - height, height }]
}

fn wall_between(inner: Place, outer: Place) -> Wall {
  Wall { thickness: inner.distance_to(outer), height: inner.up }
}

// The corners of a surface, from the middle of its bottom, around the outline and up to the lip.
fn surface(profile: Outline, stretch: F64, column_radius: Length, lip: Int) -> List<Place> {
  var corners: List<Place> = [Place { out: 0.0, up: in_mm(profile.bottom().height) }]
  for point in profile.points {
    corners.push(Place { out: in_mm(point.half_width) * stretch, up: in_mm(point.height) })
  }

  corners.push(Place { out: in_mm(column_radius), up: in_mm(profile.top().height) })
  corners.push(Place { out: in_mm(column_radius), up: in_mm(lip) })
  corners
}

fn nearest(corners: [Place], place: Place) -> Place {
  candidates = List.filled_by(corners.size - 1, i => place.nearest_on(corners[i], corners[i + 1]))
  candidates.min_by(candidate => place.distance_to(candidate)) else panic("a surface has lines")
}

fn Place.nearest_on(self, start: Place, end: Place) -> Place {
  if start == end { return start }
  (across, up) = (end.out - start.out, end.up - start.up)
  along = ((@out - start.out) * across + (@up - start.up) * up) / (across * across + up * up)
  share = along.clamp(0.0, 1.0)
  Place { out: start.out + across * share, up: start.up + up * share }
}

fn Place.distance_to(self, other: Place) -> F64 { (@out - other.out).hypot(@up - other.up) }
