// Finds the explanation that a card gets: its draft, unless a fuller search finds a shorter one.
//
// This is the place to improve the searches, since the dealer chooses nothing by them. But cards
// have been printed, so an explanation may only change to one with fewer steps.
import ./explanation { Explanation, longest }
import ./frozen/drafter { Drafter, steps_worth_trying }
import ./geometry { Polygon }
import ./plans { Planner }
import ./regions { RegionSet, SlicedPie }
import ./tiling

// Does all the searches for one figure, so that each shading of it gets the fewest steps.
pub type Explainer { drafter: Drafter, reviser: Reviser }

pub fn Explainer.new(sliced: SlicedPie) -> Explainer {
  drafter = Drafter(sliced, longest)
  Explainer { drafter, reviser: Reviser(sliced, steps_worth_trying(drafter.triangles)) }
}

pub fn Explainer.explain(self, shaded: RegionSet) -> Explanation? {
  @reviser.revise(shaded, @drafter.draft(shaded))
}

// Gives what an Explainer would for one shading, but sooner, as it only looks for fewer steps.
pub fn shortened(sliced: SlicedPie, shaded: RegionSet, draft: Explanation) -> Explanation {
  Reviser(sliced, draft.step_count() - 1).revise(shaded, draft) else panic("there's a draft")
}

// Does the searches for what a draft can miss.
type Reviser { grid: List<Polygon>?, planners: List<Planner> }

fn Reviser.new(sliced: SlicedPie, max_steps: Int) -> Reviser {
  grid = if max_steps >= 2 { tiling.plain_grid(sliced) } else { none }
  Reviser { grid, planners: plans.planners_with_heights(sliced, max_steps) }
}

// A draft wins a tie, since cards have been printed with it. After that, counting does.
fn Reviser.revise(self, shaded: RegionSet, draft: Explanation?) -> Explanation? {
  claim if draft is some(first) {
    result is some(best) and (best == first or best.step_count() < first.step_count())
  }

  var found = List<Explanation>()
  if draft is some(first) { found.push(first) }
  if @grid is some(triangles) { found.push(:by_triangles(triangles)) }
  for planner in @planners {
    if planner.plan_for(shaded) is some(plan) { found.push(:by_pieces(plan)) }
  }

  found.min_by(explanation => explanation.step_count())
}
