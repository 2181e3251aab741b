import ./samples { bottle_of, straight }

test "a straight side leaves exactly the wall, and an oval's leaves more across its width" {
  expect room(straight(:round).outside, 200).all(widest => widest == 2300)
  expect room(straight(:square).outside, 200).all(widest => widest == 2300)
  expect room(straight(:oval).outside, 200).all(widest => widest == 2100)
}

// The side is 30 mm out at this height. 3 mm straight through it is 5 mm across.
test "a sloping side leaves less room" {
  cone = bottle_of(:round, [(50, 0), (10, 30)], [(5, 5), (5, 10)])
  expect 2495 <= room(cone.outside, 300)[1500] <= 2500
}

test "a ledge keeps the cavity away from below it too" {
  stepped = bottle_of(:round, [(30, 0), (30, 30), (10, 31), (10, 60)], [(5, 5), (5, 10)])
  widest = room(stepped.outside, 300)
  expect widest[2690] == 2700 and widest[2790] < 1300 and widest[3100] == 700
}

test "only the lines that stray are pulled in" {
  var widest = List.filled(4001, 1000)
  widest[500] = 997
  proposed = Outline.in_mm([(10, 0), (10, 10), (10, 20), (10, 40)])
  expect pull_in(proposed, widest).points.map(point => point.half_width) == [997, 997, 1000, 1000]
}
