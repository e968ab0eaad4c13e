import ./samples

expect find(samples.tilted_square())?.size == 20
expect find(samples.star())?.size == 36
expect find(samples.sliced(:hexagon, [(6, 30), (30, 54), (54, 6)]))?.size == 24
expect find(samples.sliced(:square, [(6, 18), (18, 30), (30, 42), (42, 6)]))?.size == 8

test "regions that share no triangle have no tiling" {
  expect find(samples.sliced(:square, [(0, 16), (0, 32), (6, 42)])) is none
}

test "a tiling's triangles are identical, and fill each region" (pie: Pie, ends: List<(u8, u8)>) {
  sliced = samples.arbitrary(pie, ends.first_items(3)) else return
  triangles = find(sliced) else return
  expect triangles.all(triangle => tile_of(pie, triangle) == tile_of(pie, triangles[0]))
  expect triangles[0].corners.size == 3 and triangles.size <= 54
  for region in sliced.regions {
    expect triangles.count(triangle => region.covers(triangle)) * triangles[0].area()
      == region.area()
  }
}
