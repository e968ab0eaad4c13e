import ../pie { Pie }
import ../samples
import ./drafter { draft_planner }
import ./piece_finder

// Tries every group from every set. Printed cards have the plans that this chooses.
fn plain_arrivals(sliced: SlicedPie, max_steps: Int) -> Map<RegionSet, Arrival> {
  offers = piece_finder.find(sliced).map(piece => {
    Offer { piece, steps: if piece.form is :in_bow_tie(_) { 2 } else { 1 } }
  })

  groups = groups_of(offers).map(costed => costed.group)
  var arrivals = Map.of_pairs([(u64(0), Arrival.start), (sliced.everything(), Arrival.start)])
  var reached_in: List<List<RegionSet>> = [arrivals.keys()]
  for steps in 1..=max_steps {
    var reached = List<RegionSet>()
    for last_steps in 1..=min(steps, 2) {
      for held in reached_in[steps - last_steps] {
        for index, group in groups {
          if (group.pieces[0].form is :in_bow_tie(_)) != (last_steps == 2) { continue }
          overlap = held & group.regions
          next = held ^ group.regions
          if (overlap == 0 or overlap == group.regions) and not arrivals.has(next) {
            arrivals[next] = :by_group(index)
            reached.push(next)
          }
        }
      }
    }

    reached_in.push(reached)
  }

  arrivals
}

test "going a piece at a time gives the same plans as trying every group" (pie: Pie, seed: Int) {
  sliced = samples.tangled(pie, 5, seed)
  expect draft_planner(sliced, 6).arrivals == plain_arrivals(sliced, 6)
}
