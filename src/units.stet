// A design is stored in whole numbers, so that what's printed is exactly what was drawn. The
// glass's weight, levels and angles are worked out from it in floats, in millimetres, grams and
// degrees.

// Hundredths of a millimetre.
pub type Length = Int where 0 <= it <= max_length

// Microlitres, which are cubic millimetres.
pub type Volume = Int

pub const mm = 100
pub const ml = 1000
pub const gram = 1000  // A stored weight is in milligrams.
pub const max_length = 500 * mm

// How much one key changes a point, a length in the settings, a volume, a weight or a percentage.
pub table Step | length: Int | setting_length: Int | volume: Volume | weight: Int | percent: Int {
  normal       | 100         | 50                  | 5000           | 5000        | 1
  fine         | 10          | 10                  | 500            | 500         | 1
  coarse       | 500         | 200                 | 50_000         | 50_000      | 10
}

pub fn in_mm(length: Int) -> F64 {
  claim if 0 <= length <= 2 * max_length { 0.0 <= result <= 1001.0 }
  claim if -max_length <= length < 0 { -1001.0 <= result <= 0.0 }

  F64(length) / F64(mm)
}

pub fn length_text(length: Int) -> Text { in_mm(length).to_fixed(2) }

// Rounded down, so that a bottle never seems to hold more than it does.
pub fn volume_text(volume: Volume) -> Text { (F64(volume / 10) / 100.0).to_fixed(2) }

// For a volume that counts against the bottle, such as a shortfall, an excess, a spill or what the
// pump takes. It never seems less than it is, and so never reads as 0.00.
pub fn rounded_up_text(volume: Volume) -> Text { volume_text(volume.round_up(10)) }

// A volume as a label would give it, with no zeros at the end.
pub fn label_text(volume: Volume) -> Text { "{F64(volume) / F64(ml)}" }

expect label_text(50_000) == "50" and label_text(7500) == "7.5"
expect length_text(1205) == "12.05"
expect volume_text(54_016) == "54.01"
expect rounded_up_text(1) == "0.01" and rounded_up_text(20) == "0.02"
