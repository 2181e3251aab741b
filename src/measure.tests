import ./samples { bottle_of, is_near, straight }
import ./units { ml }

fn fill_line(bottle: Bottle, label: Volume) -> FillLine {
  :reaches(line) = fill(bottle, label) else panic("it overflows")
  line
}

test "the liquid rises from the cavity's floor" {
  line = fill_line(straight(:square), 48 * ml)  // 30 mm of 1600 mm²
  expect is_near(line.height, 40.0) and is_near(line.gap, 30.0)
  expect line.headspace == 24_753
}

test "the liquid rises more slowly as the cavity widens" {
  cone = bottle_of(:square, [(25, 0), (25, 60)], [(10, 10), (20, 40)])
  expect is_near(fill_line(cone, 9500).height, 25.0)  // 20 × (100 + 150 + 225)
}

test "the liquid goes on up the round bore of a square bottle" {
  expect is_near(fill_line(straight(:square), 72_500).height, 64.947)  // 55 + 500 / 16π
}

test "a bottle can be filled to the lip, and no further" {
  brim = fill_line(straight(:round), 57_302)
  expect brim.headspace == 0 and is_near(brim.gap, 0.0, 0.02)
  expect fill(straight(:round), 57_303) == :overflows(1)
  expect fill(straight(:round), 60 * ml) == :overflows(2698)
}
