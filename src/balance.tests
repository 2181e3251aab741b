import ./samples { bottle_of, is_near, straight }
import ./units { ml }

// The glass is 150,000 mm³ centred at 30 mm, with a neck of 640π at 65 mm, less a cavity of 72,000
// at 32.5 mm and a bore of 240π at 62.5 mm. So its centre is 28.3076 mm up.
test "an empty bottle falls when its centre of mass passes over the edge of its base" {
  expect is_near(tipping_angle(straight(:square), 0), F64(25).atan2(28.3076).to_degrees())
}

// 100 g at 85 mm and 198.142 g at 28.3076 mm are centred 47.3228 mm up.
test "a cap's weight acts half its height above the lip" {
  cap = Cap { weight: 100_000, height: 3000 }
  expect is_near(tipping_angle(straight(:square), 0, cap), F64(25).atan2(47.3228).to_degrees())
}

// 61.84 g of perfume, centred at 32.81 mm, joins the 198.14 g of glass.
test "a liquid that fills the bottle can't move, and only raises the centre of mass" {
  full = straight(:square)
  expect is_near(tipping_angle(full, full.capacity()), F64(25).atan2(29.3788).to_degrees(), 0.01)
}

// 32 ml stands 20 mm deep in a tank 40 mm wide. Tilted by an angle whose tangent is t, its centre
// moves out by 40²t / 240 and up by 40²t² / 480.
test "a liquid that runs to the low side brings the bottle down sooner" {
  angle = tipping_angle(straight(:square), 32 * ml)
  t = angle.to_radians().tan()
  (glass, perfume) = (198.142, 27.2)
  out = perfume * (1600.0 * t / 240.0) / (glass + perfume)
  up = (glass * 28.3076 + perfume * (20.0 + 1600.0 * t * t / 480.0)) / (glass + perfume)
  expect t < 1.0 and is_near(out + up * t, 25.0, 0.005)
}

// Its glass is centred 29.2217 mm up, and its base is 12.5 mm from the axis on the narrow side.
test "an oval falls toward its broad side" {
  expect is_near(tipping_angle(straight(:oval), 0), F64(12.5).atan2(29.2217).to_degrees(), 0.01)
}

fn empty_angle_over(shape: Bottle, out: F64, up: F64) -> F64 {
  glass = glass_of(shape)
  out.atan2(glass.up / glass.amount - up).to_degrees()
}

test "a shallow heel lands on the table and holds the bottle up, but a steep one comes too late" {
  inner = [(20, 20), (20, 55)]
  shallow = bottle_of(:round, [(15, 0), (25, 1), (25, 60)], inner)
  steep = bottle_of(:round, [(15, 0), (25, 15), (25, 60)], inner)
  expect is_near(tipping_angle(shallow, 0), empty_angle_over(shallow, 25.0, 1.0))
  expect is_near(tipping_angle(steep, 0), empty_angle_over(steep, 15.0, 0.0))
}

test "a shallow dish rights itself from any lean" {
  dish = bottle_of(:round, [(90, 0), (100, 10)], [(9, 6), (9, 8)])
  expect tipping_angle(dish, 0) == 90.0
}
