import ./samples { is_near }

test "a line through the middle of a circle leaves half of it, centred 4 / 3π out" {
  (share, moment) = circle.part_beyond(0.0, Heading(0.0))
  expect is_near(share, 0.5) and is_near(moment / share, 4.0 / (3.0 * pi))
}

test "a line halfway out cuts off a fifth of a circle, and a quarter of a square" {
  expect is_near(circle.part_beyond(0.5, Heading(0.0)).0, 0.1955)
  expect Cut.square.part_beyond(0.5, Heading(0.0)) == (0.25, 0.1875)
}

test "a line halfway to a square's corner cuts off an eighth, centred two thirds of the way out" {
  (share, moment) = Cut.square.part_beyond(0.5, Heading(pi / 4.0))
  expect is_near(share, 0.125) and is_near(moment / share, 2.0 / 3.0)
}

test "a cone's centre is a quarter of the way up" {
  cone = Band { cut: circle, bottom: 10.0, top: 50.0, bottom_half_width: 7.0, top_half_width: 0.0 }
  expect is_near(Solid { bands: [cone] }.moment() / cone.volume(), 20.0)
  expect is_near(cone.slices(3.0).sum(slice => slice.volume()), cone.volume())
}
