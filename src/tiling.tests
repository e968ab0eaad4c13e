import ./samples

expect find(samples.tilted_square())?.size == 20
expect find(samples.star())?.size == 36
expect find(samples.sliced(:hexagon, [(6, 30), (30, 54), (54, 6)]))?.size == 24
expect find(samples.sliced(:square, [(6, 18), (18, 30), (30, 42), (42, 6)]))?.size == 8

expect plain_grid(samples.sliced(:hexagon, [(0, 36)]))?.size == 6
expect plain_grid(samples.sliced(:hexagon, [(0, 36), (18, 66)]))?.size == 24
expect plain_grid(samples.sliced(:hexagon, [(0, 36), (20, 64)]))?.size == 54

test "a figure has no plain grid if a cut leaves it, even though the areas fit" {
  (pie, cut) = each((Pie.hexagon, (0, 24)), (Pie.hexagon, (4, 40)), (Pie.square, (0, 24)))
  expect plain_grid(samples.sliced(pie, [cut])) is none
}

test "regions that share no triangle have no tiling" {
  expect find(samples.sliced(:square, [(0, 16), (0, 32), (6, 42)])) is none
}

test "a tiling's triangles are identical, and fill each region" (pie: Pie, ends: List<(u8, u8)>) {
  sliced = samples.arbitrary(pie, ends.first_items(3)) else return
  triangles = find(sliced) else return
  expect triangles.all(triangle => tile_of(pie, triangle) == tile_of(pie, triangles[0]))
  expect triangles[0].corners.size == 3 and triangles.size <= 54
  for region in sliced.regions {
    expect triangles.count(triangle => region.covers(triangle)) * triangles[0].area()
      == region.area()
  }
}
