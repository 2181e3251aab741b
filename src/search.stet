// Finding where a condition starts to hold, by halving a range.

// Enough to find a height in the tallest bottle to a nanometre.
const halvings = 30

// Returns the number in `low..high` at which `is_past` turns from false to true.
pub fn threshold(low: F64, high: F64, is_past: fn(F64) -> Bool) -> F64 {
  var before = low, after = high
  for _ in 0..halvings {
    middle = (before + after) / 2.0
    if is_past(middle) { after = middle } else { before = middle }
  }

  (before + after) / 2.0
}

expect (threshold(0.0, 2.0, x => x * x >= 2.0) - 1.41421356).abs() < 0.00000001
