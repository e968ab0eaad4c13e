import ../samples
import ./drafter { draft_tiling }

expect draft_tiling(samples.tilted_square())?.size == 20
expect draft_tiling(samples.star())?.size == 36
expect draft_tiling(samples.sliced("hexagon AB1/2-CD1/2 AB1/2-EF1/2 CD1/2-EF1/2"))?.size == 24
expect draft_tiling(samples.diamond())?.size == 8

test "regions that share no triangle have no tiling" {
  expect draft_tiling(samples.sliced("square A-BC1/3 A-CD2/3 AB1/2-DA1/2")) is none
}

test "a tiling's triangles are identical, and fill each region" (pie: Pie, ends: List<(u8, u8)>) {
  sliced = samples.arbitrary(pie, ends.first_items(3)) else return
  triangles = draft_tiling(sliced) else return
  expect triangles.all(triangle => tile_of(pie, triangle) == tile_of(pie, triangles[0]))
  expect triangles[0].corners.size == 3 and triangles.size <= 54
  for region in sliced.regions {
    expect triangles.count(triangle => region.covers(triangle)) * triangles[0].area()
      == region.area()
  }
}
