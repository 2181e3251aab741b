// Bottles and comparisons that the tests share.
import ./bottle { Bottle, Neck, Outside, Section }
import ./design { Design }
import ./outline { Outline }

pub fn is_near(actual: F64, expected: F64, tolerance: F64 = 0.001) -> Bool {
  (actual - expected).abs() <= tolerance
}

// The points are (half width, height) in millimetres. The neck is 16 mm across and 10 mm tall, with
// an 8 mm bore, and an oval is half as deep as it's wide.
pub fn bottle_of(section: Section, outer: [(Int, Int)], inner: [(Int, Int)]) -> Bottle {
  Bottle {
    outside: Outside {
      outline: Outline.in_mm(outer),
      section,
      oval_depth: 50,
      neck: Neck { radius: 800, bore_radius: 400, height: 1000 },
    },
    cavity: Outline.in_mm(inner),
  }
}

// A body 50 mm wide and 60 mm tall, around a cavity 40 mm wide that runs from 10 mm up to 55 mm.
pub fn straight(section: Section) -> Bottle {
  bottle_of(section, [(25, 0), (25, 60)], [(20, 10), (20, 55)])
}

// It's labelled 50 ml, and asks for 8% of headspace and walls of 2 mm.
pub fn design_of(shape: Bottle) -> Design { Design { ..Design.starter(), bottle: shape } }
