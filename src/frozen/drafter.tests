import ../fraction { Fraction }
import ../pie { Pie }
import ../plans { Plan, Tally }
import ../samples

fn outcome(sliced: SlicedPie, plan: Plan) -> Tally {
  var tally = plan.start(sliced)
  for move in plan.moves { tally = tally.after(sliced.figure.pie, move) }
  tally
}

test "four equal corners come off in one step" {
  diamond = samples.diamond()
  plan = draft_planner(diamond, 1).plan_for(samples.middle(diamond)) else panic("no plan")
  expect plan.moves.map(move => (move.is_removal, move.group.pieces.size)) == [(true, 4)]
  expect outcome(diamond, plan).share == Fraction(1, 2)
}

test "three different corners take three steps" {
  sliced = samples.sliced("square A-BC1/2 A-CD2/3 BC1/2-CD2/3")
  expect draft_planner(sliced, 2).plan_for(samples.middle(sliced)) is none
  plan = draft_planner(sliced, 3).plan_for(samples.middle(sliced)) else panic("no plan")
  expect plan.step_count() == 3 and outcome(sliced, plan).share == Fraction(5, 12)
}

test "a bow tie takes two steps" {
  pink = samples.pink_triangle()
  expect draft_planner(pink, 1).plan_for(samples.bottom(pink)) is none
  expect draft_planner(pink, 2).plan_for(samples.bottom(pink))?.step_count() == 2
}

test "both halves of a bow tie share the step that finds their heights" {
  pink = samples.pink_triangle()
  both =
    piece_finder.find(pink).filter(piece => piece.bow_tie() is not none).map(piece => piece.regions)
  plan = draft_planner(pink, 4).plan_for(both[0] | both[1]) else panic("no plan")
  expect plan.moves.size == 2 and plan.step_count() == 3
}

test "no plan is given for nothing, for everything, or for the tilted square" {
  tilted = samples.tilted_square()
  planner = draft_planner(tilted, 6)
  expect planner.plan_for(each(0, tilted.everything(), samples.middle(tilted))) is none
}

type Steps = Int where 1 <= it <= 4

test "a plan ends with its regions and their true share, in the steps allowed" (
  pie: Pie,
  ends: List<(u8, u8)>,
  max_steps: Steps,
) {
  sliced = samples.arbitrary(pie, ends.first_items(3)) else return
  planner = draft_planner(sliced, max_steps)
  for wanted in 0..=sliced.everything() {
    plan = planner.plan_for(wanted) else continue
    expect plan.step_count() <= max_steps
    expect outcome(sliced, plan) == Tally { regions: wanted, share: sliced.share(wanted) }
  }
}
