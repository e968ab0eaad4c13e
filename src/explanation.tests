import ./figure { Cut, Figure }
import ./pie { Pie }
import ./pieces { Piece }
import ./samples

fn explained(sliced: SlicedPie, shaded: RegionSet) -> Explanation {
  Explainer(sliced).explain(shaded) else panic("no explanation")
}

test "the tilted square is explained by counting, which takes two steps" {
  tilted = samples.tilted_square()
  middle = samples.middle(tilted)
  expect Drafter(tilted, 1).draft(middle) is none
  explanation = explained(tilted, middle)
  expect Drafter(tilted, 2).draft(middle) == explanation
  expect explanation is :by_triangles(_) and explanation.shows(tilted, middle, Fraction(1, 5))
  expect not explanation.shows(tilted, middle, Fraction(1, 4))
}

test "the check refuses triangles that are missing, doubled, unequal or across a cut" {
  tilted = samples.tilted_square()
  triangles = tiling.find(tilted) else panic("no tiling")
  expect is_tiling(triangles, tilted)
  expect not is_tiling([], tilted)
  expect not is_tiling(triangles[1..], tilted)
  expect not is_tiling(triangles[1..] + [triangles[1]], tilted)
  expect not is_tiling(triangles, samples.pink_triangle())

  // These four are triangles with the same area, but they have two shapes.
  fan = samples.sliced("square A-BC1/2 A-C A-CD1/2")
  expect not is_tiling(fan.regions, fan)
}

test "the check refuses a plan with a wrong measure, a wrong move or a wrong end" {
  pink = samples.pink_triangle()
  bottom = samples.bottom(pink)
  third = Fraction(1, 3)
  plan = Planner(pink, 2).plan_for(bottom) else panic("no plan")
  shows = Explanation.by_pieces(plan).shows(pink, bottom, third)
  expect shows and not Explanation.by_pieces(plan).shows(pink, pink.everything() ^ bottom, third)

  var mismeasured = copy plan
  mismeasured.moves[0].group.measure = :half
  expect not Explanation.by_pieces(mismeasured).shows(pink, bottom, Fraction(1, 2))

  thrice = Plan { moves: plan.moves + plan.moves + plan.moves }
  expect not Explanation.by_pieces(thrice).shows(pink, bottom, Fraction(1, 1))
}

test "the check refuses wrong measures that have the right product" {
  sliced = samples.sliced("square A-BC1/2")
  bottom = samples.bottom(sliced)
  quarter = Fraction(1, 4)
  var plan = Planner(sliced, 1).plan_for(bottom) else panic("no plan")
  expect Explanation.by_pieces(plan).shows(sliced, bottom, quarter)

  plan.moves[0].group.measure = :triangle(Fraction(1, 2), Fraction(1, 1))
  expect plan.moves[0].group.share(:square) == quarter
  expect not Explanation.by_pieces(plan).shows(sliced, bottom, quarter)
}

test "the check refuses a plan whose pieces aren't the regions that it counts" {
  diamond = samples.diamond()
  middle = samples.middle(diamond)
  half = Fraction(1, 2)
  plan = Planner(diamond, 1).plan_for(middle) else panic("no plan")
  corners = plan.moves[0].group.pieces
  expect Explanation.by_pieces(plan).shows(diamond, middle, half)
  expect not Explanation.by_pieces(plan).shows(diamond, middle, Fraction(1, 3))

  var doubled = copy plan
  doubled.moves[0].group.pieces = corners[..3] + [corners[0]]
  doubled.moves[0].group.regions ^= corners[3].regions
  expect not Explanation.by_pieces(doubled).shows(diamond, middle | corners[3].regions, half)

  var short = copy plan
  short.moves[0].group.pieces = corners[..3]
  expect not Explanation.by_pieces(short).shows(diamond, middle, Fraction(5, 8))
}

test "the check refuses a piece that has its measures, but isn't cut out" {
  found = pieces.find(samples.sliced("square B-DA1/2"))
  piece =
    found.first_where(each_piece => each_piece.measure is :triangle(_, _)) else panic("no triangle")
  uncut = samples.sliced("square A-BC1/2 CD1/2-DA1/2")
  inside = uncut.regions_inside(piece.shape)
  group = plans.Group { measure: piece.measure, pieces: [piece], regions: inside }
  expect ruler.confirms(uncut.figure, piece, piece.measure)
  expect not is_fair(Move { group, is_removal: false }, 0, uncut)
}

test "the check lets a marked triangle join a bow tie, but only after its height is found" {
  sliced = samples.sliced("square AB1/2-BC1/2 AB1/2-DA1/2 BC1/2-D C-DA1/2")
  half = Fraction(1, 2)
  easy = pieces.find(sliced)
  tied = easy.first_where(piece => piece.measure == :bow_tie(half, half)) else panic("no bow tie")
  marked =
    easy.first_where(piece => piece.measure == :triangle(half, half)) else panic("no triangle")
  group = plans.Group {
    measure: tied.measure,
    pieces: [tied, marked],
    regions: tied.regions | marked.regions,
  }

  expect is_fair(Move { group, is_removal: false }, 0, sliced)
  wrong = each(
    plans.Group { ..group, pieces: [marked, tied] },
    plans.Group { ..group, pieces: [marked, tied], measure: marked.measure },
  )

  expect not is_fair(Move { group: wrong, is_removal: false }, 0, sliced)
}

test "the shortest explanation is given, and counting wins a tie" {
  diamond = samples.diamond()
  expect tiling.find(diamond) is not none
  expect explained(diamond, samples.middle(diamond)).step_count() == 1

  // A half less a corner takes two steps, as counting does.
  sliced = samples.sliced("square A-C AB1/2-BC1/2")
  band = sliced.regions.find_where(region => region.area() * 8 == sliced.figure.pie.area() * 3)
  shaded = regions.only(band else panic("no band"))
  expect Planner(sliced, 6).plan_for(shaded)?.step_count() == 2
  expect explained(sliced, shaded) is :by_triangles(_)
}

// How a piece is described on a card.
fn in_words(piece: Piece) -> Text {
  match piece.measure {
    :half => "half"
    :triangle(base, height) => "triangle {base} {height}"
    :bow_tie(base, twin_base) => "triangle {base} {pieces.bow_tie_height(base, twin_base)}"
    :strip(base, top) => "strip {base} {top}"
  }
}

// The two bases that have to be compared before a piece can be used, in either order.
fn bases_of(piece: Piece) -> Text? {
  :bow_tie(base, twin_base) = piece.measure else return none
  min("{base} {twin_base}", "{twin_base} {base}")
}

// Where a class has got to: the regions that it holds, and the bases that it has compared.
data Progress { held: RegionSet, compared: List<Text> }

// A step compares two bases, or else adds or takes away any pieces that are described alike.
fn next_steps(easy: [Piece], now: Progress) -> List<Progress> {
  var next = List<Progress>(), ready = Map<Text, List<RegionSet>>()
  for piece in easy {
    if bases_of(piece) is some(bases) and not now.compared.has(bases) {
      next.push(Progress { held: now.held, compared: (now.compared + [bases]).sorted() })
    } else {
      ready.get_or_insert(in_words(piece), []).push(piece.regions)
    }
  }

  for _, alike in ready {
    var added: List<RegionSet> = [now.held], removed: List<RegionSet> = [now.held]
    for piece in alike {
      added.append(added.filter(held => (held & piece) == 0).map(held => held | piece))
      removed.append(removed.filter(held => (held & piece) == piece).map(held => held ^ piece))
    }

    for held in added + removed { next.push(Progress { held, compared: now.compared }) }
  }

  next
}

// The fewest steps to each set that easy pieces reach in six, by trying every step in turn.
fn fewest_steps(sliced: SlicedPie) -> Map<RegionSet, Int> {
  easy = pieces.find(sliced)
  var fewest = Map<RegionSet, Int>(), seen = Set<Progress>()
  var latest = [0, sliced.everything()].map(held => Progress { held, compared: [] })
  for steps in 1..=6 {
    latest = latest.flat_map(now => next_steps(easy, now)).filter(next => seen.add(next))
    for now in latest { _ = fewest.get_or_insert(now.held, steps) }
  }

  fewest
}

test "every shading gets the fewest steps that there are, up to six" (pie: Pie, seed: Int) {
  sliced = samples.tangled(pie, 4, seed)
  fewest = fewest_steps(sliced)
  can_count = tiling.find(sliced) is not none or tiling.plain_grid(sliced) is not none
  explainer = Explainer(sliced)
  for shaded in 1..sliced.everything() {
    found = explainer.explain(shaded)
    is_counted = can_count and fewest.get(shaded) != 1
    expect found?.step_count() == if is_counted { 2 } else { fewest.get(shaded) }
    if found is some(explanation) {
      expect (explanation is :by_triangles(_)) == is_counted
      expect explanation.shows(sliced, shaded, sliced.share(shaded))
    }
  }
}

test "a draft only gives way to a shorter explanation, the same whether dealt or written" (
  pie: Pie,
  seed: Int,
) {
  sliced = samples.tangled(pie, 4, seed)
  explainer = Explainer(sliced)
  for max_steps in 1..=6 {
    drafter = Drafter(sliced, max_steps)
    for shaded in 1..sliced.everything() {
      draft = drafter.draft(shaded) else continue
      found = explainer.explain(shaded) else panic("no explanation")
      expect found == draft or found.step_count() < draft.step_count()
      if max_steps == 6 { expect shortened(sliced, shaded, draft) == found }
    }
  }
}

// The lines of the plain grid that divides each side of a hexagon into this many parts.
fn grid_lines(parts: Int) -> List<Cut> {
  var cuts = Set<Cut>()
  for side in 0..6 {
    for row in 1..=parts {
      from = Pie.hexagon.wrap(12 * side - 12 * row / parts)
      to = Pie.hexagon.wrap(12 * side + 12 + 12 * row / parts)
      cuts.add(Cut.joining(:hexagon, from, to) else panic("not a cut"))
    }
  }

  cuts.keys().sorted()
}

test "every hexagon that's cut along a plain grid can be counted" {
  set_time_limit(120s)
  var choices: List<List<Cut>> = [[]]
  for cut in grid_lines(each(1, 2, 3)) {
    choices.append(
      choices.filter(cuts => cuts.size < figure.max_cuts_on_card).map(cuts => cuts + [cut])
    )
  }

  for cuts in choices[1..] {
    sliced = regions.slice(Figure { pie: :hexagon, cuts }) else panic("off the lattice")
    explainer = Explainer(sliced)
    for index in 0..sliced.regions.size {
      expect explainer.explain(regions.only(index)) is some(found) and found.step_count() <= 2
    }
  }
}
