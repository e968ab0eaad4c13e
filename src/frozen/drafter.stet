// Frozen: seeds depend on what this finds.
//
// A draft is the explanation that the quick searches give. It may be missing, or longer than it
// need be, and has to stay so. The dealer chooses its puzzles by their drafts, so with better ones
// a printed seed would deal other cards. To explain more, or in fewer steps, improve
// src/explainer.stet.
import /src/explanation { Explanation, longest }
import /src/geometry { Polygon }
import /src/pieces
import /src/regions { RegionSet, SlicedPie }
import /src/tiling
import ./planner { Offer, Planner }

// Does the quick searches for one figure, after which any shading of it can be looked up.
pub type Drafter { pub readonly triangles: List<Polygon>?, planner: Planner }

pub fn Drafter.new(sliced: SlicedPie, max_steps: Int) -> Drafter {
  triangles = if max_steps >= 2 { tiling.find(sliced) } else { none }
  planner = draft_planner(sliced, min(max_steps, steps_worth_trying(triangles)))
  Drafter { triangles, planner }
}

// Only a plan of one step beats counting. The figures that can be counted are often those with the
// most easy pieces, where a search for longer plans would take seconds.
pub fn steps_worth_trying(triangles: List<Polygon>?) -> Int {
  if triangles is none { longest } else { 1 }
}

// Returns the shortest explanation that was found. In a tie, counting beats arithmetic.
pub fn Drafter.draft(self, shaded: RegionSet) -> Explanation? {
  var found = List<Explanation>()
  if @triangles is some(triangles) { found.push(:by_triangles(triangles)) }
  if @planner.plan_for(shaded) is some(plan) { found.push(:by_pieces(plan)) }
  found.min_by(explanation => explanation.step_count())
}

// Searches just once, by allowing two steps for every move with a bow tie, which also keeps bow
// ties apart from other triangles. So only a plan that has no bow tie is sure not to be missed.
pub fn draft_planner(sliced: SlicedPie, max_steps: Int) -> Planner {
  offers = pieces.find(sliced).map(piece => {
    Offer { piece, steps: if piece.twin is none { 1 } else { 2 } }
  })

  Planner.using(offers, sliced, max_steps)
}
