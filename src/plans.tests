import ./samples

fn outcome(sliced: SlicedPie, plan: Plan) -> Tally {
  var tally = plan.start(sliced)
  for move in plan.moves { tally = tally.after(sliced.figure.pie, move) }
  tally
}

test "four equal corners come off in one step" {
  diamond = samples.diamond()
  plan = Planner(diamond, 1).plan_for(samples.middle(diamond)) else panic("no plan")
  expect plan.moves.map(move => (move.is_removal, move.group.pieces.size)) == [(true, 4)]
  expect outcome(diamond, plan).share == Fraction(1, 2)
}

test "three different corners take three steps" {
  sliced = samples.sliced("square A-BC1/2 A-CD2/3 BC1/2-CD2/3")
  expect Planner(sliced, 2).plan_for(samples.middle(sliced)) is none
  plan = Planner(sliced, 3).plan_for(samples.middle(sliced)) else panic("no plan")
  expect plan.step_count() == 3 and outcome(sliced, plan).share == Fraction(5, 12)
}

test "a bow tie takes two steps" {
  pink = samples.pink_triangle()
  expect Planner(pink, 1).plan_for(samples.bottom(pink)) is none
  expect Planner(pink, 2).plan_for(samples.bottom(pink))?.step_count() == 2
}

test "both halves of a bow tie share the step that finds their heights" {
  pink = samples.pink_triangle()
  both = pieces.find(pink).filter(piece => piece.twin is not none).map(piece => piece.regions)
  plan = Planner(pink, 4).plan_for(both[0] | both[1]) else panic("no plan")
  expect plan.moves.size == 2 and plan.step_count() == 3
}

test "no plan is given for nothing, for everything, or for the tilted square" {
  tilted = samples.tilted_square()
  planner = Planner(tilted, 6)
  expect planner.plan_for(each(0, tilted.everything(), samples.middle(tilted))) is none
}

type Steps = Int where 1 <= it <= 4

test "a plan ends with its regions and their true share, in the steps allowed" (
  pie: Pie,
  ends: List<(u8, u8)>,
  max_steps: Steps,
) {
  sliced = samples.arbitrary(pie, ends.first_items(3)) else return
  planner = Planner(sliced, max_steps)
  for wanted in 0..=sliced.everything() {
    plan = planner.plan_for(wanted) else continue
    expect plan.step_count() <= max_steps
    expect outcome(sliced, plan) == Tally { regions: wanted, share: sliced.share(wanted) }
  }
}

// Tries every group from every set. Printed cards have the plans that this chooses.
fn plain_arrivals(sliced: SlicedPie, max_steps: Int) -> Map<RegionSet, Arrival> {
  groups = groups_of(pieces.find(sliced), :charged)
  var arrivals = Map.of_pairs([(u64(0), Arrival.start), (sliced.everything(), Arrival.start)])
  var reached_in: List<List<RegionSet>> = [arrivals.keys()]
  for steps in 1..=max_steps {
    var reached = List<RegionSet>()
    for last_steps in 1..=min(steps, 2) {
      for held in reached_in[steps - last_steps] {
        for index, group in groups {
          if (group.measure is :bow_tie(_, _)) != (last_steps == 2) { continue }
          overlap = held & group.regions
          next = held ^ group.regions
          if (overlap == 0 or overlap == group.regions) and not arrivals.has(next) {
            arrivals[next] = :by_group(index)
            reached.push(next)
          }
        }
      }
    }

    reached_in.push(reached)
  }

  arrivals
}

test "going a piece at a time gives the same plans as trying every group" (pie: Pie, seed: Int) {
  sliced = samples.tangled(pie, 5, seed)
  expect Planner(sliced, 6).arrivals == plain_arrivals(sliced, 6)
}
