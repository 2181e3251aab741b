// The cap only counts as a weight above the lip. It never touches the table.
import ./bottle { Outside }
import ./units { gram, in_mm, mm }

pub type CapWeight = Int where 0 <= it <= 500 * gram
pub type CapHeight = Int where 0 <= it <= 200 * mm

// The weight includes the pump's, whether that's on or off.
pub data Cap { weight: CapWeight = 0, height: CapHeight = 20 * mm }

pub fn Cap.grams(self) -> F64 { F64(@weight) / F64(gram) }

// How far above the table its weight acts, in millimetres.
pub fn Cap.centre_on(self, outside: Outside) -> F64 {
  in_mm(outside.height()) + in_mm(@height) / 2.0
}
