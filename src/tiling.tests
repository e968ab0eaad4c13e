import ./samples

expect find(samples.tilted_square())?.size == 20
expect find(samples.star())?.size == 36
expect find(samples.sliced("hexagon AB1/2-CD1/2 AB1/2-EF1/2 CD1/2-EF1/2"))?.size == 24
expect find(samples.diamond())?.size == 8

expect plain_grid(samples.sliced("hexagon A-D"))?.size == 6
expect plain_grid(samples.sliced("hexagon A-D BC1/2-FA1/2"))?.size == 24
expect plain_grid(samples.sliced("hexagon A-D BC2/3-FA1/3"))?.size == 54

test "a figure has no plain grid if a cut leaves it, even though the areas fit" {
  line = each("hexagon A-C", "hexagon AB1/3-DE1/3", "square A-C")
  expect plain_grid(samples.sliced(line)) is none
}

test "regions that share no triangle have no tiling" {
  expect find(samples.sliced("square A-BC1/3 A-CD2/3 AB1/2-DA1/2")) is none
}

test "a tiling's triangles are identical, and fill each region" (pie: Pie, ends: List<(u8, u8)>) {
  sliced = samples.arbitrary(pie, ends.first_items(3)) else return
  triangles = find(sliced) else return
  expect triangles.all(triangle => tile_of(pie, triangle) == tile_of(pie, triangles[0]))
  expect triangles[0].corners.size == 3 and triangles.size <= 54
  for region in sliced.regions {
    expect triangles.count(triangle => region.covers(triangle)) * triangles[0].area()
      == region.area()
  }
}
