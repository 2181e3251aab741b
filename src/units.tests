// The most that a bottle can hold is under 2,000 litres.
type Amount = Int where 0 <= it <= 2_000_000_000

// Reads a figure with two decimal places as a count of hundredths.
fn hundredths(text: Str) -> Int {
  (whole, some(places)) = text.cut('.') else panic("it has no point")
  expect places.size == 2
  "{whole}{places}".to_int() else panic("it isn't a number")
}

test "a volume is shown rounded down, or up if it counts against the bottle" (volume: Amount) {
  expect volume - 10 < 10 * hundredths(volume_text(volume)) <= volume
  expect volume <= 10 * hundredths(rounded_up_text(volume)) < volume + 10
}

test "every length is shown exactly" {
  expect every length in 0..=2 * max_length { hundredths(length_text(length)) == length }
}
