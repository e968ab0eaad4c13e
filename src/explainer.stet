// Finds the explanation that a card gets: its draft, unless a fuller search finds a shorter one.
//
// This is the place to improve the searches, since the dealer chooses nothing by them. But cards
// have been printed, so an explanation may only change to one with fewer steps.
import ./explanation { Explanation, longest }
import ./frozen/drafter { Drafter, steps_worth_trying }
import ./frozen/piece_finder
import ./frozen/planner { Offer, Planner }
import ./frozen/tiling
import ./geometry { Polygon }
import ./pieces { BowTie, Piece }
import ./regions { RegionSet, SlicedPie }

// Does all the searches for one figure, so that each shading of it gets the fewest steps.
pub type Explainer { drafter: Drafter, reviser: Reviser }

pub fn Explainer.new(sliced: SlicedPie) -> Explainer {
  drafter = Drafter(sliced, longest)
  Explainer { drafter, reviser: Reviser(sliced, steps_worth_trying(drafter.triangles)) }
}

pub fn Explainer.explain(self, shaded: RegionSet) -> Explanation? {
  @reviser.revise(shaded, @drafter.draft(shaded))
}

// Gives what an Explainer would for one shading, but sooner, as it only looks for fewer steps.
pub fn shortened(sliced: SlicedPie, shaded: RegionSet, draft: Explanation) -> Explanation {
  Reviser(sliced, draft.step_count() - 1).revise(shaded, draft) else panic("there's a draft")
}

// Does the searches for what a draft can miss.
type Reviser { grid: List<Polygon>?, planners: List<Planner> }

fn Reviser.new(sliced: SlicedPie, max_steps: Int) -> Reviser {
  grid = if max_steps >= 2 { plain_grid(sliced) } else { none }
  Reviser { grid, planners: planners_with_heights(sliced, max_steps) }
}

// A draft wins a tie, since cards have been printed with it. After that, counting does.
fn Reviser.revise(self, shaded: RegionSet, draft: Explanation?) -> Explanation? {
  claim if draft is some(first) {
    result is some(best) and (best == first or best.step_count() < first.step_count())
  }

  var found = List<Explanation>()
  if draft is some(first) { found.push(first) }
  if @grid is some(triangles) { found.push(:by_triangles(triangles)) }
  for planner in @planners {
    if planner.plan_for(shaded) is some(plan) { found.push(:by_pieces(plan)) }
  }

  found.min_by(explanation => explanation.step_count())
}

// Returns a hexagon's plain grid of 6, 24 or 54 equilateral triangles, if every cut follows one.
// A draft can miss that, since no region need have a corner that gives its triangle.
fn plain_grid(sliced: SlicedPie) -> List<Polygon>? {
  pie = sliced.figure.pie
  if pie != :hexagon { return none }
  side = pie.outline().edge(0)
  for parts in 1..=3 {
    corners = [side.from, side.to, geometry.center].map(point => {
      geometry.between(side.from, point, 1, parts) else panic("the grid is on the lattice")
    })

    tile = tiling.tile_of(pie, Polygon { corners })
    if sliced.common_area() % tile.area != 0 { continue }
    if tiling.fill_with(tile, sliced) is some(triangles) { return triangles }
  }

  none
}

// Searches once for each choice of heights to find, with the steps that are left. Among them, these
// have a shortest plan for every set whose shortest plans all need a bow tie.
fn planners_with_heights(sliced: SlicedPie, max_steps: Int) -> List<Planner> {
  easy = piece_finder.find(sliced)
  height_choices(easy, max_steps).map(chosen => {
    // These heights are paid for, so a move that uses one is like a move with any other triangle.
    offers = easy.filter_map(piece => {
      if piece.bow_tie() is some(bow_tie) and not chosen.any(other => other.has_bases_of(bow_tie)) {
        return none
      }

      Offer { piece, steps: 1 }
    })

    Planner.using(offers, sliced, max_steps - chosen.size)
  })
}

// The choices of one or more bow ties with different bases, with the smallest first. Each needs a
// step for its height and a move to use it, so only so many fit. In this order, the first choice to
// give a shortest plan uses all its heights, and so is the same for any limit that the plan fits.
fn height_choices(easy: [Piece], max_steps: Int) -> List<List<BowTie>> {
  var bow_ties = List<BowTie>(), choices: List<List<BowTie>> = [[]]
  for piece in easy {
    bow_tie = piece.bow_tie() else continue
    if bow_ties.any(other => other.has_bases_of(bow_tie)) { continue }
    bow_ties.push(bow_tie)
    larger = choices.map(chosen => chosen + [bow_tie])
    choices.append(larger.filter(chosen => 2 * chosen.size <= max_steps))
  }

  choices[1..].sorted_by(chosen => chosen.size)
}
