// Changes to the points of a design's outlines. Each returns a new design or fails with a Flaw.
import ./design { Design, Flaw }
import ./outline { Outline, Point, half_width_between }
import ./units { Length }

pub type Surface = outer | inner

pub fn outline_of(drawn: Design, surface: Surface) -> read Outline {
  match surface {
    :outer => drawn.bottle.outside.outline
    :inner => drawn.bottle.cavity
  }
}

// Moves a point away from the axis and up.
pub fn move_point(drawn: Design, surface: Surface, index: Size, out: Int, up: Int) -> Design {
  var points = outline_of(drawn, surface).points
  points[index] = Point {
    half_width: Length.of(points[index].half_width + out) else fail Flaw.out_of_range,
    height: Length.of(points[index].height + up) else fail Flaw.out_of_range,
  }

  with_points(drawn, surface, points)
}

// Adds a point halfway between the one at `index` and the one below it.
pub fn add_point(drawn: Design, surface: Surface, index: Size) -> Design {
  var points = outline_of(drawn, surface).points
  (low, high) = (points[index - 1], points[index])
  height = (low.height + high.height) / 2
  points.insert(index, Point { half_width: half_width_between(low, high, height), height })
  with_points(drawn, surface, points)
}

pub fn remove_point(drawn: Design, surface: Surface, index: Size) -> Design {
  var points = outline_of(drawn, surface).points
  if points.size == 2 { fail Flaw.too_few_points }
  _ = points.remove(index)
  with_points(drawn, surface, points)
}

fn with_points(take drawn: Design, surface: Surface, take points: List<Point>) -> Design {
  changed = Outline.through(points) else fail Flaw.out_of_order
  match surface {
    :outer => drawn.bottle.outside.outline = changed
    :inner => drawn.bottle.cavity = changed
  }

  drawn
}
