// The two ways to explain a share, and the searches for them.
import ./geometry { Polygon }
import ./plans { Plan, Planner }
import ./regions { RegionSet, SlicedPie }
import ./tiling

// The back of a card has room for this many pictures.
pub const longest = 6

pub type Explanation = by_triangles(List<Polygon>) | by_pieces(Plan)

pub fn Explanation.step_count(self) -> Int {
  match self {
    :by_triangles(_) => 2  // Divide, and then count.
    :by_pieces(plan) => plan.step_count()
  }
}

// Does the quick searches for one figure, after which any shading of it can be looked up. A draft
// may be missing, or longer than it need be, and has to stay so. The dealer chooses its puzzles by
// their drafts, so with better ones a printed seed would deal other cards. Improve the Reviser.
pub type Drafter { triangles: List<Polygon>?, planner: Planner }

pub fn Drafter.new(sliced: SlicedPie, max_steps: Int) -> Drafter {
  triangles = if max_steps >= 2 { tiling.find(sliced) } else { none }
  Drafter { triangles, planner: Planner(sliced, min(max_steps, steps_worth_trying(triangles))) }
}

// Only a plan of one step beats counting. The figures that can be counted are often those with the
// most easy pieces, where a search for longer plans would take seconds.
fn steps_worth_trying(triangles: List<Polygon>?) -> Int {
  if triangles is none { longest } else { 1 }
}

// Returns the shortest explanation that was found. In a tie, counting beats arithmetic.
pub fn Drafter.draft(self, shaded: RegionSet) -> Explanation? {
  var found = List<Explanation>()
  if @triangles is some(triangles) { found.push(:by_triangles(triangles)) }
  if @planner.plan_for(shaded) is some(plan) { found.push(:by_pieces(plan)) }
  found.min_by(explanation => explanation.step_count())
}

// Does the searches for what a draft can miss.
type Reviser { grid: List<Polygon>?, planners: List<Planner> }

fn Reviser.new(sliced: SlicedPie, max_steps: Int) -> Reviser {
  grid = if max_steps >= 2 { tiling.plain_grid(sliced) } else { none }
  Reviser { grid, planners: plans.planners_with_heights(sliced, max_steps) }
}

// A draft wins a tie, since cards have been printed with it. After that, counting does.
fn Reviser.revise(self, shaded: RegionSet, draft: Explanation?) -> Explanation? {
  claim if draft is some(first) {
    result is some(best) and (best == first or best.step_count() < first.step_count())
  }

  var found = List<Explanation>()
  if draft is some(first) { found.push(first) }
  if @grid is some(triangles) { found.push(:by_triangles(triangles)) }
  for planner in @planners {
    if planner.plan_for(shaded) is some(plan) { found.push(:by_pieces(plan)) }
  }

  found.min_by(explanation => explanation.step_count())
}

// Does all the searches for one figure, so that each shading of it gets the fewest steps.
pub type Explainer { drafter: Drafter, reviser: Reviser }

pub fn Explainer.new(sliced: SlicedPie) -> Explainer {
  drafter = Drafter(sliced, longest)
  Explainer { drafter, reviser: Reviser(sliced, steps_worth_trying(drafter.triangles)) }
}

pub fn Explainer.explain(self, shaded: RegionSet) -> Explanation? {
  @reviser.revise(shaded, @drafter.draft(shaded))
}

// Gives what an Explainer would for one shading, but sooner, as it only looks for fewer steps.
pub fn shortened(sliced: SlicedPie, shaded: RegionSet, draft: Explanation) -> Explanation {
  Reviser(sliced, draft.step_count() - 1).revise(shaded, draft) else panic("there's a draft")
}

pub fn shaded_triangles(
  triangles: [Polygon],
  sliced: SlicedPie,
  shaded: RegionSet,
) -> List<Polygon> {
  shapes = sliced.shapes(shaded)
  triangles.filter(triangle => shapes.any(shape => shape.covers(triangle)))
}
