import ./frozen/drafter { draft_planner, draft_tiling }
import ./frozen/piece_finder
import ./pieces { Measure }
import ./plans { Group, Plan }
import ./samples

test "the check refuses triangles that are missing, doubled, unequal or across a cut" {
  tilted = samples.tilted_square()
  triangles = draft_tiling(tilted) else panic("no tiling")
  expect is_tiling(triangles, tilted)
  expect not is_tiling([], tilted)
  expect not is_tiling(triangles[1..], tilted)
  expect not is_tiling(triangles[1..] + [triangles[1]], tilted)
  expect not is_tiling(triangles, samples.pink_triangle())

  // These four are triangles with the same area, but they have two shapes.
  fan = samples.sliced("square A-BC1/2 A-C A-CD1/2")
  expect not is_tiling(fan.regions, fan)
}

test "the check refuses a plan with a wrong measure, a wrong move or a wrong end" {
  pink = samples.pink_triangle()
  bottom = samples.bottom(pink)
  third = Fraction(1, 3)
  plan = draft_planner(pink, 2).plan_for(bottom) else panic("no plan")
  expect shows(:by_pieces(plan), pink, bottom, third)
  expect not shows(:by_pieces(plan), pink, pink.everything() ^ bottom, third)

  var mismeasured = copy plan
  mismeasured.moves[0].group.measure = :half
  expect not shows(:by_pieces(mismeasured), pink, bottom, Fraction(1, 2))

  thrice = Plan { moves: plan.moves + plan.moves + plan.moves }
  expect not shows(:by_pieces(thrice), pink, bottom, Fraction(1, 1))
}

test "the check refuses wrong measures that have the right product" {
  sliced = samples.sliced("square A-BC1/2")
  bottom = samples.bottom(sliced)
  quarter = Fraction(1, 4)
  var plan = draft_planner(sliced, 1).plan_for(bottom) else panic("no plan")
  expect shows(:by_pieces(plan), sliced, bottom, quarter)

  plan.moves[0].group.measure = :triangle(Fraction(1, 2), Fraction(1, 1))
  expect plan.moves[0].group.share(:square) == quarter
  expect not shows(:by_pieces(plan), sliced, bottom, quarter)

  // It doesn't help if the piece agrees with its group.
  edit group = plan.moves[0].group
  group.pieces[0].form = :marked(group.pieces[0].shape(), group.measure)
  expect not shows(:by_pieces(plan), sliced, bottom, quarter)
}

test "the check refuses a plan whose pieces aren't the regions that it counts" {
  diamond = samples.diamond()
  middle = samples.middle(diamond)
  half = Fraction(1, 2)
  plan = draft_planner(diamond, 1).plan_for(middle) else panic("no plan")
  corners = plan.moves[0].group.pieces
  expect shows(:by_pieces(plan), diamond, middle, half)
  expect not shows(:by_pieces(plan), diamond, middle, Fraction(1, 3))

  var doubled = copy plan
  doubled.moves[0].group.pieces = corners[..3] + [corners[0]]
  doubled.moves[0].group.regions ^= corners[3].regions
  expect not shows(:by_pieces(doubled), diamond, middle | corners[3].regions, half)

  var short = copy plan
  short.moves[0].group.pieces = corners[..3]
  expect not shows(:by_pieces(short), diamond, middle, Fraction(5, 8))
}

test "the check refuses a piece that has its measures, but isn't cut out" {
  found = piece_finder.find(samples.sliced("square B-DA1/2"))
  piece = found.first_where(each_piece => each_piece.measure() is :triangle(_, _))
    else panic("no triangle")
  uncut = samples.sliced("square A-BC1/2 CD1/2-DA1/2")
  inside = uncut.regions_inside(piece.shape())
  group = Group { measure: piece.measure(), pieces: [piece], regions: inside }
  expect ruler.confirms(uncut.figure, piece)
  expect not is_fair(Move { group, is_removal: false }, 0, uncut)
}

test "the check lets a marked triangle join a bow tie, but only after its height is found" {
  sliced = samples.sliced("square AB1/2-BC1/2 AB1/2-DA1/2 BC1/2-D C-DA1/2")
  measure = Measure.triangle(Fraction(1, 2), Fraction(1, 2))
  alike = piece_finder.find(sliced).filter(piece => piece.measure() == measure)
  tied = alike.first_where(piece => piece.bow_tie() is not none) else panic("no bow tie")
  marked = alike.first_where(piece => piece.bow_tie() is none) else panic("no marked triangle")

  // Wherever the bow tie is in the group, its height gets a step.
  is_tied_first = each(true, false)
  group = Group {
    measure,
    pieces: if is_tied_first { [tied, marked] } else { [marked, tied] },
    regions: tied.regions | marked.regions,
  }

  move = Move { group, is_removal: false }
  expect is_fair(move, 0, sliced)
  expect Plan { moves: [move] }.step_count() == 2 and group.bow_tie() == tied.bow_tie()

  // It can't skip that step by passing for a marked triangle.
  var skipping = copy move
  skipping.group.pieces[if is_tied_first { 0 } else { 1 }].form = :marked(tied.shape(), measure)
  expect not is_fair(skipping, 0, sliced)
}
