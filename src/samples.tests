// Bottles and comparisons that the tests share.
import ./bottle { Bottle, DepthPercent, Neck, Outside, Section }
import ./design { Design, Headspace }
import ./fit
import ./outline { Outline, Point }

pub fn is_near(actual: F64, expected: F64, tolerance: F64 = 0.001) -> Bool {
  (actual - expected).abs() <= tolerance
}

// Builds an outline from (half width, height) pairs in hundredths of a millimetre.
pub fn exactly(pairs: [(Int, Int)]) -> Outline {
  Outline.through(pairs.map(((half_width, height)) => Point { half_width, height }))
    else panic("it rises")
}

// The points are (half width, height) in millimetres. The neck is 16 mm across and 10 mm tall, with
// an 8 mm bore, and an oval is half as deep as it's wide.
pub fn bottle_of(section: Section, outer: [(Int, Int)], inner: [(Int, Int)]) -> Bottle {
  Bottle {
    outside: Outside {
      outline: Outline.in_mm(outer),
      section,
      oval_depth: 50,
      neck: Neck { radius: 800, bore_radius: 400, height: 1000 },
    },
    cavity: Outline.in_mm(inner),
  }
}

// It's 50 mm wide and 60 mm tall.
pub const tall_body = [(25, 0), (25, 60)]

// That body, around a cavity 40 mm wide that runs from 10 mm up to 55 mm.
pub fn straight(section: Section) -> Bottle { bottle_of(section, tall_body, [(20, 10), (20, 55)]) }

// It's labelled 50 ml, and asks for 8% of headspace and walls of 2 mm.
pub fn design_of(shape: Bottle) -> Design { Design { ..Design.starter(), bottle: shape } }

// A new design with another shape and label. The points are in hundredths of a millimetre.
pub fn redrawn(section: Section, label: Int, outer: [(Int, Int)], inner: [(Int, Int)]) -> Design {
  var drawn = Design { ..Design.starter(), label }
  drawn.bottle.outside.section = section
  drawn.bottle.outside.outline = exactly(outer)
  drawn.bottle.cavity = exactly(inner)
  drawn
}

// A round travel vial, 18 mm wide under the first design's 15 mm neck.
pub fn vial() -> Design {
  redrawn(:round, 10_000, [(900, 0), (900, 8000)], [(650, 400), (650, 7700)])
}

// An oval 5 ml bottle, 30 mm wide, whose 10 mm base is kept.
pub fn slim_oval() -> Design {
  kept(redrawn(:oval, 5000, [(1500, 0), (1500, 8000)], [(1000, 1000), (1000, 7700)]))
}

// A square 100 ml bottle with a 12 mm base.
pub fn thick_square() -> Design {
  drawn = redrawn(:square, 100_000, [(2200, 0), (2200, 8600)], [(1950, 1200), (1950, 8350)])
  Design { ..drawn, sizes: [15_000, 30_000, 50_000, 200_000] }
}

// A round 30 ml bottle whose cavity ends in a throat 9 mm across.
pub fn throated() -> Design {
  inner = [(1600, 500), (1600, 4000), (450, 5000), (450, 5600)]
  redrawn(:round, 30_000, [(2000, 0), (2000, 6000)], inner)
}

// The cavity is drawn up into the root of a 30 mm neck, with 2 mm walls, and holds 94.62 ml. A fit
// stays below that root, and reaches 93.77 ml.
pub fn drawn_into_the_neck(label: Int) -> Design {
  var shape = straight(:round)
  shape.outside.neck = Neck { radius: 1500, bore_radius: 400, height: 1200 }
  shape.cavity = exactly([(2300, 200), (2300, 5790), (1300, 5800), (1300, 5990)])
  Design { ..design_of(shape), label, headspace: 0 }
}

// The same design with its pump switched on, and this long.
pub fn pumped(take drawn: Design, length: Int = 2000) -> Design {
  (drawn.pump.is_on, drawn.pump.length) = (true, length)
  drawn
}

// The same design with Keep base on.
pub fn kept(drawn: Design) -> Design { Design { ..drawn, keeps_base: true } }

// The same design with its cavity fitted, or as near to that as it can be.
pub fn fitted(take drawn: Design) -> Design {
  _ = fit.fit(edit drawn.bottle, drawn.needed_space(), drawn.constraints())
  drawn
}

// Parts from which a test builds a design. The lengths are in hundredths of a millimetre, and are
// kept to a hand's size so that many designs can be tried.
pub data Sketch {
  section: Section,
  oval_depth: DepthPercent,
  min_wall: SketchedWall,
  neck_spare: u8,
  bore_spare: u8,
  outer: Strokes,
  inner: Strokes,
  label_ml: u8,
  headspace: Headspace,
}

// The next point of an outline, by how much wider it is than it has to be, and how far it rises.
pub data Stroke { spare: StrokeLength, rise: StrokeLength }
pub type StrokeLength = Int where 0 <= it <= 3000
pub type Strokes = List<Stroke> where 2 <= it.size <= 7
pub type SketchedWall = Int where 50 <= it <= 400

// The design's outside has no flaw, but its cavity may be anywhere.
pub fn Sketch.design(self) -> Design {
  bore_radius = design.min_bore_radius + Int(@bore_spare)
  neck = Neck { radius: bore_radius + @min_wall + @neck_spare, bore_radius, height: 1000 }
  var outside = Outside { ..straight(@section).outside, oval_depth: @oval_depth, neck }
  var outer = stroked(@outer, outside.half_width_around(neck.radius))
  outer[0].height = 0
  edit top = outer[outer.size - 1]
  top.height = max(top.height, 2 * @min_wall + 1)
  outside.outline = Outline.through(outer) else panic("it rises")
  cavity = Outline.through(stroked(@inner, 50)) else panic("it rises")
  Design {
    ..design_of(Bottle { outside, cavity }),
    label: (Int(@label_ml) + 1) * 1000,
    headspace: @headspace,
    min_wall: @min_wall,
  }
}

fn stroked(strokes: [Stroke], narrowest: Int) -> List<Point> {
  var points = List<Point>(), height = 0
  for stroke in strokes {
    height += stroke.rise + 1
    points.push(Point { half_width: narrowest + stroke.spare, height })
  }

  points
}
