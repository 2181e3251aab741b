// What a design asks of a bottle, in the words that the rules of f and of the range share. Only
// claims use this. It stays apart from `Design.needed_space` and `Design.constraints`, or one slip
// would change both.
import ./bottle { Bottle }
import ./design { Constraints, Design }

// A label's volume and the design's headspace above it, rounded up.
pub spec fn with_headspace(label: Int, drawn: Design) -> Int {
  (label * (100 + drawn.headspace)).ceil_div(100)
}

// The capacity, less what the design's pump takes in this bottle if it's on.
pub spec fn space_of(shape: Bottle, drawn: Design) -> Int {
  shape.capacity() - if drawn.pump.is_on { drawn.pump.volume_in(shape) } else { 0 }
}

pub spec fn constraints_of(drawn: Design) -> Constraints {
  Constraints { wall: drawn.min_wall, pump: drawn.pump, keeps_base: drawn.keeps_base }
}
