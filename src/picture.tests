import ./bottle
import ./samples { bottle_of, straight }

// At 5 mm to a dot, a cell is 10 mm wide and 20 mm tall.
fn lines_of(
  shape: Bottle,
  level: F64,
  seen_from: Side = :front,
  pump: Pump = Pump {},
) -> List<Text> {
  var frame = Frame.new((6, 4))
  draw(edit frame, Stand { axis: 3, table_row: 4, mm_per_dot: 5.0 }, shape, pump, level, seen_from)
  frame.text().lines().map(line => Text(line.trim_end()))
}

test "the glass is dotted, and the liquid is solid up to its level" {
  expect lines_of(straight(:round), 30.0) == ["  ⡄⢠", "⢸⠉⠁⠈⠉⡇", "⢸▄▄▄▄⡇", "⢸⣤⣤⣤⣤⡇"]
}

test "an oval is narrower from the side" {
  expect lines_of(straight(:oval), 30.0, :side) == ["  ⡄⢠", " ⢸⠁⠈⡇", " ⢸▄▄⡇", " ⢸⣤⣤⡇"]
}

// The pump comes down to 40 mm, and its tube to 11 mm.
test "the pump hangs from the lip, and its tube is drawn however thin it is" {
  var shape = straight(:round)
  shape.outside.neck = bottle.Neck { radius: 2000, bore_radius: 1500, height: 1000 }
  pump = Pump { is_on: true, width: 2000, length: 3000 }
  expect lines_of(shape, 0.0, each(Side.all), pump) == [" ⡄⣤⣤⢠", "⢸⠁⣿⣿⠈⡇", "⢸ ⢸⡇ ⡇", "⢸⣤⣼⣧⣤⡇"]
}

test "a wall that's thinner than a dot is still drawn" {
  thin = bottle_of(:round, [(25, 0), (25, 60)], [(24, 1), (24, 59)])
  expect lines_of(thin, 0.0) == ["  ⡄⢠", "⢸⠉  ⠉⡇", "⢸    ⡇", "⢸⣀⣀⣀⣀⡇"]
}

test "the scale fits the bottle in, and isn't much smaller than it has to be" (height: u8) {
  needed = (F64(height) + 20.0) / 80.0
  expect needed <= scale_to_fit(10.0, F64(height) + 20.0, 40, 20) * 1.000001 <= needed * 1.1
}
