import ./checker
import ./figure { Cut, Figure }
import ./fraction { Fraction }
import ./frozen/drafter { draft_planner, draft_tiling }
import ./pie { Pie }
import ./samples

fn explained(sliced: SlicedPie, shaded: RegionSet) -> Explanation {
  Explainer(sliced).explain(shaded) else panic("no explanation")
}

test "the tilted square is explained by counting, which takes two steps" {
  tilted = samples.tilted_square()
  middle = samples.middle(tilted)
  expect Drafter(tilted, 1).draft(middle) is none
  explanation = explained(tilted, middle)
  expect Drafter(tilted, 2).draft(middle) == explanation
  expect explanation is :by_triangles(_)
    and checker.shows(explanation, tilted, middle, Fraction(1, 5))
  expect not checker.shows(explanation, tilted, middle, Fraction(1, 4))
}

test "the shortest explanation is given, and counting wins a tie" {
  diamond = samples.diamond()
  expect draft_tiling(diamond) is not none
  expect explained(diamond, samples.middle(diamond)).step_count() == 1

  // A half less a corner takes two steps, as counting does.
  sliced = samples.sliced("square A-C AB1/2-BC1/2")
  band = sliced.regions.find_where(region => region.area() * 8 == sliced.figure.pie.area() * 3)
  shaded = regions.only(band else panic("no band"))
  expect draft_planner(sliced, 6).plan_for(shaded)?.step_count() == 2
  expect explained(sliced, shaded) is :by_triangles(_)
}

// How a piece is described on a card.
fn in_words(piece: Piece) -> Text {
  match piece.form {
    :marked(_, :half) => "half"
    :marked(_, :triangle(base, height)) => "triangle {base} {height}"
    :marked(_, :strip(base, top)) => "strip {base} {top}"
    :in_bow_tie(bow_tie) => "triangle {bow_tie.base} {bow_tie.height()}"
  }
}

// The two bases that have to be compared before a piece can be used, in either order.
fn bases_of(piece: Piece) -> Text? {
  :in_bow_tie(BowTie { base, twin_base, .. }) = piece.form else return none
  min("{base} {twin_base}", "{twin_base} {base}")
}

// Where a class has got to: the regions that it holds, and the bases that it has compared.
data Progress { held: RegionSet, compared: List<Text> }

// A step compares two bases, or else adds or takes away any pieces that are described alike.
fn next_steps(easy: [Piece], now: Progress) -> List<Progress> {
  var next = List<Progress>(), ready = Map<Text, List<RegionSet>>()
  for piece in easy {
    if bases_of(piece) is some(bases) and not now.compared.has(bases) {
      next.push(Progress { held: now.held, compared: (now.compared + [bases]).sorted() })
    } else {
      ready.get_or_insert(in_words(piece), []).push(piece.regions)
    }
  }

  for _, alike in ready {
    var added: List<RegionSet> = [now.held], removed: List<RegionSet> = [now.held]
    for piece in alike {
      added.append(added.filter(held => (held & piece) == 0).map(held => held | piece))
      removed.append(removed.filter(held => (held & piece) == piece).map(held => held ^ piece))
    }

    for held in added + removed { next.push(Progress { held, compared: now.compared }) }
  }

  next
}

// The fewest steps to each set that easy pieces reach in six, by trying every step in turn.
fn fewest_steps(sliced: SlicedPie) -> Map<RegionSet, Int> {
  easy = piece_finder.find(sliced)
  var fewest = Map<RegionSet, Int>(), seen = Set<Progress>()
  var latest = [0, sliced.everything()].map(held => Progress { held, compared: [] })
  for steps in 1..=6 {
    latest = latest.flat_map(now => next_steps(easy, now)).filter(next => seen.add(next))
    for now in latest { _ = fewest.get_or_insert(now.held, steps) }
  }

  fewest
}

test "every shading gets the fewest steps that there are, up to six" (pie: Pie, seed: Int) {
  sliced = samples.tangled(pie, 4, seed)
  fewest = fewest_steps(sliced)
  can_count = draft_tiling(sliced) is not none or plain_grid(sliced) is not none
  explainer = Explainer(sliced)
  for shaded in 1..sliced.everything() {
    found = explainer.explain(shaded)
    is_counted = can_count and fewest.get(shaded) != 1
    expect found?.step_count() == if is_counted { 2 } else { fewest.get(shaded) }
    if found is some(explanation) {
      expect (explanation is :by_triangles(_)) == is_counted
      expect checker.shows(explanation, sliced, shaded, sliced.share(shaded))
    }
  }
}

test "a draft only gives way to a shorter explanation, the same whether dealt or written" (
  pie: Pie,
  seed: Int,
) {
  sliced = samples.tangled(pie, 4, seed)
  explainer = Explainer(sliced)
  for max_steps in 1..=6 {
    drafter = Drafter(sliced, max_steps)
    for shaded in 1..sliced.everything() {
      draft = drafter.draft(shaded) else continue
      found = explainer.explain(shaded) else panic("no explanation")
      expect found == draft or found.step_count() < draft.step_count()
      if max_steps == 6 { expect shortened(sliced, shaded, draft) == found }
    }
  }
}

expect plain_grid(samples.sliced("hexagon A-D"))?.size == 6
expect plain_grid(samples.sliced("hexagon A-D BC1/2-FA1/2"))?.size == 24
expect plain_grid(samples.sliced("hexagon A-D BC2/3-FA1/3"))?.size == 54

test "a figure has no plain grid if a cut leaves it, even though the areas fit" {
  line = each("hexagon A-C", "hexagon AB1/3-DE1/3", "square A-C")
  expect plain_grid(samples.sliced(line)) is none
}

// The lines of the plain grid that divides each side of a hexagon into this many parts.
fn grid_lines(parts: Int) -> List<Cut> {
  var cuts = Set<Cut>()
  for side in 0..6 {
    for row in 1..=parts {
      from = Pie.hexagon.wrap(12 * side - 12 * row / parts)
      to = Pie.hexagon.wrap(12 * side + 12 + 12 * row / parts)
      cuts.add(Cut.joining(:hexagon, from, to) else panic("not a cut"))
    }
  }

  cuts.keys().sorted()
}

test "every hexagon that's cut along a plain grid can be counted" {
  set_time_limit(120s)
  var choices: List<List<Cut>> = [[]]
  for cut in grid_lines(each(1, 2, 3)) {
    choices.append(
      choices.filter(cuts => cuts.size < figure.max_cuts_on_card).map(cuts => cuts + [cut])
    )
  }

  for cuts in choices[1..] {
    sliced = regions.slice(Figure { pie: :hexagon, cuts }) else panic("off the lattice")
    explainer = Explainer(sliced)
    for index in 0..sliced.regions.size {
      expect explainer.explain(regions.only(index)) is some(found) and found.step_count() <= 2
    }
  }
}
