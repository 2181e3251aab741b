import ./samples { bottle_of, is_near, straight }

// The expected values were worked out by hand. The bore adds 15 mm of 16π mm², or 753.98 mm³.
test "the capacity is the cavity and the bore, for each cross section" {
  expect straight(:round).capacity() == 57_302   // 400π × 45
  expect straight(:oval).capacity() == 29_028    // 200π × 45
  expect straight(:square).capacity() == 72_753  // 1600 × 45
}

test "a tapering cavity holds what a cut-off cone does" {
  cone = bottle_of(:round, [(25, 0), (25, 60)], [(10, 10), (20, 55)])
  expect cone.capacity() == 33_740  // 15π × (100 + 200 + 400)
}

// The neck adds 10 mm of 64π mm², or 2010.62 mm³.
test "the glass weighs 2.5 g for each millilitre between the outside and the hollow" {
  expect is_near(straight(:round).glass_weight(), 156.294)
  expect is_near(straight(:oval).glass_weight(), 79.718)
  expect is_near(straight(:square).glass_weight(), 198.142)
}
