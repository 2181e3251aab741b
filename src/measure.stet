// The figures that a designer watches while shaping a bottle.
import ./balance { tipping_angle }
import ./bottle { Bottle }
import ./design { Design }
import ./pump { Pump }
import ./units { Volume, in_mm }
import ./wall { Wall }

// What happens when the label's volume is poured in, around the pump if that's on. An overflow
// holds the amount that spills.
pub type Fill = reaches(FillLine) | overflows(Volume)

// `height` is measured from the table and `gap` from the lip, in millimetres. `headspace` is the
// empty space between the two.
pub data FillLine { height: F64, gap: F64, headspace: Volume }

// The weight is in grams, and the tipping angles are in degrees.
pub data Measurements {
  capacity: Volume,
  fill: Fill,
  glass_weight: F64,
  tips_filled: F64,
  tips_empty: F64,
  thinnest: Wall,
}

pub fn Measurements.of(drawn: Design) -> Measurements {
  (bottle, label) = (drawn.bottle, drawn.label)
  Measurements {
    capacity: bottle.capacity(),
    fill: fill(bottle, label, drawn.pump),
    glass_weight: bottle.glass_weight(),
    tips_filled: tipping_angle(bottle, label, drawn.cap, drawn.pump),
    tips_empty: tipping_angle(bottle, 0, drawn.cap),
    thinnest: wall.thinnest(bottle),
  }
}

// The height that the liquid comes to, which is the lip if it overflows.
pub fn Measurements.level(self, drawn: Design) -> F64 {
  match @fill {
    :reaches(line) => line.height
    :overflows(_) => in_mm(drawn.bottle.outside.height())
  }
}

fn fill(bottle: Bottle, label: Volume, pump: Pump = Pump {}) -> Fill {
  space = pump.space_in(bottle)
  if label > space { return :overflows(label - space) }

  height = bottle.hollow().level_of(F64(label), pump.rods(bottle))
  gap = in_mm(bottle.outside.height()) - height
  :reaches(FillLine { height, gap, headspace: space - label })
}
