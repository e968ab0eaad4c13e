import ./pieces
import ./samples

fn explained(sliced: SlicedPie, shaded: RegionSet, max_steps: Int) -> Explanation {
  Explainer(sliced, max_steps).explain(shaded) else panic("no explanation")
}

test "the tilted square is explained by counting, which takes two steps" {
  tilted = samples.tilted_square()
  middle = samples.middle(tilted)
  expect Explainer(tilted, 1).explain(middle) is none
  explanation = explained(tilted, middle, 2)
  expect explanation is :by_triangles(_) and explanation.shows(tilted, middle, Fraction(1, 5))
  expect not explanation.shows(tilted, middle, Fraction(1, 4))
}

test "the check refuses triangles that are missing, doubled, unequal or across a cut" {
  tilted = samples.tilted_square()
  triangles = tiling.find(tilted) else panic("no tiling")
  expect is_tiling(triangles, tilted)
  expect not is_tiling([], tilted)
  expect not is_tiling(triangles[1..], tilted)
  expect not is_tiling(triangles[1..] + [triangles[1]], tilted)
  expect not is_tiling(triangles, samples.pink_triangle())

  // These four are triangles with the same area, but they have two shapes.
  fan = samples.sliced(:square, [(0, 18), (0, 24), (0, 30)])
  expect not is_tiling(fan.regions, fan)
}

test "the check refuses a plan with a wrong measure, a wrong move or a wrong end" {
  pink = samples.pink_triangle()
  bottom = samples.bottom(pink)
  third = Fraction(1, 3)
  plan = Planner(pink, 2).plan_for(bottom) else panic("no plan")
  shows = Explanation.by_pieces(plan).shows(pink, bottom, third)
  expect shows and not Explanation.by_pieces(plan).shows(pink, pink.everything() ^ bottom, third)

  var mismeasured = copy plan
  mismeasured.moves[0].group.measure = :half
  expect not Explanation.by_pieces(mismeasured).shows(pink, bottom, Fraction(1, 2))

  thrice = Plan { moves: plan.moves + plan.moves + plan.moves }
  expect not Explanation.by_pieces(thrice).shows(pink, bottom, Fraction(1, 1))
}

test "the check refuses wrong measures that have the right product" {
  sliced = samples.sliced(:square, [(0, 18)])
  bottom = samples.bottom(sliced)
  quarter = Fraction(1, 4)
  var plan = Planner(sliced, 1).plan_for(bottom) else panic("no plan")
  expect Explanation.by_pieces(plan).shows(sliced, bottom, quarter)

  plan.moves[0].group.measure = :triangle(Fraction(1, 2), Fraction(1, 1))
  expect plan.moves[0].group.share(:square) == quarter
  expect not Explanation.by_pieces(plan).shows(sliced, bottom, quarter)
}

test "the check refuses a plan whose pieces aren't the regions that it counts" {
  diamond = samples.sliced(:square, [(6, 18), (18, 30), (30, 42), (42, 6)])
  middle = samples.middle(diamond)
  half = Fraction(1, 2)
  plan = Planner(diamond, 1).plan_for(middle) else panic("no plan")
  corners = plan.moves[0].group.pieces
  expect Explanation.by_pieces(plan).shows(diamond, middle, half)
  expect not Explanation.by_pieces(plan).shows(diamond, middle, Fraction(1, 3))

  var doubled = copy plan
  doubled.moves[0].group.pieces = corners[..3] + [corners[0]]
  doubled.moves[0].group.regions ^= corners[3].regions
  expect not Explanation.by_pieces(doubled).shows(diamond, middle | corners[3].regions, half)

  var short = copy plan
  short.moves[0].group.pieces = corners[..3]
  expect not Explanation.by_pieces(short).shows(diamond, middle, Fraction(5, 8))
}

test "the check refuses a piece that has its measures, but isn't cut out" {
  found = pieces.find(samples.sliced(:square, [(12, 42)]))
  piece =
    found.first_where(each_piece => each_piece.measure is :triangle(_, _)) else panic("no triangle")
  uncut = samples.sliced(:square, [(0, 18), (30, 42)])
  inside = uncut.regions_inside(piece.shape)
  group = plans.Group { measure: piece.measure, pieces: [piece], regions: inside }
  expect ruler.confirms(uncut.figure, piece, piece.measure)
  expect not is_fair(Move { group, is_removal: false }, 0, uncut)
}

test "the shortest explanation is given, and counting wins a tie" {
  diamond = samples.sliced(:square, [(6, 18), (18, 30), (30, 42), (42, 6)])
  expect tiling.find(diamond) is not none
  expect explained(diamond, samples.middle(diamond), 6).step_count() == 1

  // A half less a corner takes two steps, as counting does.
  sliced = samples.sliced(:square, [(0, 24), (6, 18)])
  band = sliced.regions.find_where(region => region.area() * 8 == sliced.figure.pie.area() * 3)
  shaded = regions.only(band else panic("no band"))
  expect Planner(sliced, 6).plan_for(shaded)?.step_count() == 2
  expect explained(sliced, shaded, 6) is :by_triangles(_)
}
