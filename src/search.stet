// Finding where a condition starts to hold, by halving a range.

// Enough to find a height in the tallest bottle to a nanometre.
const halvings = 30

// Returns the number in `low..high` at which `is_past` turns from false to true.
pub fn threshold(low: F64, high: F64, is_past: fn(F64) -> Bool) -> F64 {
  var before = low, after = high
  for _ in 0..halvings {
    middle = (before + after) / 2.0
    if is_past(middle) { after = middle } else { before = middle }
  }

  (before + after) / 2.0
}

// Returns a number in `low..=high` at which `is_past` holds, and doesn't for the number before. If
// the search finds none that holds, it returns `high` without trying it.
pub fn first(low: Int, high: Int, is_past: fn(Int) -> Bool) -> Int {
  require low <= high
  claim low <= result <= high
  claim result == high or is_past(result)
  claim result == low or not is_past(result - 1)

  var from = low, until = high
  while from < until {
    // The condition turns somewhere in `from..=until`.
    invariant until == high or is_past(until)
    invariant from == low or not is_past(from - 1)

    middle = from + (until - from) / 2
    if is_past(middle) { until = middle } else { from = middle + 1 }
  }

  until
}

expect [-5, 3, 9, 20].map(least => first(0, 9, n => n >= least)) == [0, 3, 9, 9]
expect (threshold(0.0, 2.0, x => x * x >= 2.0) - 1.41421356).abs() < 0.00000001
