// Tells an explanation one step at a time, in words and sums, with a scene to draw for each.
import ./explanation
import ./fraction { Fraction }
import ./geometry { Polygon }
import ./pie { Pie }
import ./pieces { BowTie }
import ./plans { Group, Move, Plan, Tally }
import ./puzzle { Puzzle }
import ./regions { RegionSet, SlicedPie }

pub type Term =
  | number(Fraction)
  | out_of(part: Int, whole: Int)  // A count, before it's put in lowest terms.
  | sign(Text)

pub data Sum { terms: List<Term> }

pub Sum is Shown {
  fn text(self) -> Text {
    words = @terms.map(term => match term {
      :number(value) => "{value}"
      :out_of(part, whole) => "{part}/{whole}"
      :sign(sign) => sign
    })

    words.join(" ")
  }
}

pub type Scene =
  | dividing(triangles: List<Polygon>)
  | counting(triangles: List<Polygon>, shaded: List<Polygon>)
  | comparing(BowTie)
  | moving(Move, held_before: RegionSet)

pub data Step { words: Text, sums: List<Sum>, scene: Scene }

pub fn of(puzzle: Puzzle) -> List<Step> {
  claim result.size == puzzle.explanation.step_count()

  match puzzle.explanation {
    :by_triangles(triangles) => counting_steps(puzzle, triangles)
    :by_pieces(plan) => plan_steps(puzzle.sliced, plan)
  }
}

fn counting_steps(puzzle: Puzzle, triangles: [Polygon]) -> List<Step> {
  shaded = explanation.shaded_triangles(triangles, puzzle.sliced, puzzle.shaded)
  verb = if shaded.size == 1 { "is" } else { "are" }
  is_lowest = triangles.size == puzzle.answer.denominator
  count = Term.out_of(shaded.size, triangles.size)
  [
    Step {
      words: "Divide the {puzzle.sliced.figure.pie.name} into {triangles.size} identical triangles.",
      sums: [],
      scene: :dividing(triangles),
    },
    Step {
      words: "Count them: {shaded.size} of the {triangles.size} {verb} shaded.",
      sums: if is_lowest { [] } else { [equation([count], puzzle.answer)] },
      scene: :counting(triangles, shaded),
    },
  ]
}

fn plan_steps(sliced: SlicedPie, plan: Plan) -> List<Step> {
  claim result.size == plan.steps_before(plan.moves.size)

  pie = sliced.figure.pie
  var steps = List<Step>(), tally = plan.start(sliced)
  for index, move in plan.moves {
    if plan.finds_height(index) and move.group.bow_tie() is some(bow_tie) {
      steps.push(bow_tie_step(bow_tie))
    }

    steps.push(move_step(pie, move, tally, is_first: index == 0))
    tally = tally.after(pie, move)
  }

  steps
}

fn bow_tie_step(bow_tie: BowTie) -> Step {
  BowTie { base, twin_base, .. } = bow_tie
  ratio = Fraction(base.numerator * twin_base.denominator, twin_base.numerator * base.denominator)
  in_ratio = "{ratio.numerator} to {ratio.denominator}"
  Step {
    words: "These two triangles are similar. Their bases are {in_ratio}, so their heights are too.",
    sums: [equation([:sign("height")], bow_tie.height())],
    scene: :comparing(bow_tie),
  }
}

fn move_step(pie: Pie, move: Move, before: Tally, is_first: Bool) -> Step {
  group = move.group
  share = group.share(pie)
  opening = match (is_first, move.is_removal) {
    (true, true) => "From the whole, take away"
    (true, false) => "Start with"
    (false, true) => "Take away"
    (false, false) => "Add"
  }

  var sums = List<Sum>()
  if group.measure != :half { sums.push(equation(factors(pie, group), share)) }

  if move.is_removal or not is_first {
    sign = if move.is_removal { "−" } else { "+" }
    change: List<Term> = [:number(before.share), :sign(sign), :number(share)]
    sums.push(equation(change, before.after(pie, move).share))
  }

  Step { words: "{opening} {describe(group)}.", sums, scene: :moving(move, before.regions) }
}

fn describe(group: Group) -> Text {
  match group.measure {
    :half => "half of the pie, on one side of a cut through the center"
    :triangle(base, height) => counted(group, "triangle", "base {base} and height {height}")
    :strip(base, top) => counted(group, "strip", "ends {base} and {top}")
  }
}

fn counted(group: Group, noun: Str, measures: Str) -> Text {
  count = group.pieces.size
  if count == 1 { "a {noun} with {measures}" } else { "{count} {noun}s, each with {measures}" }
}

// The product that gives a group's share.
fn factors(pie: Pie, group: Group) -> List<Term> {
  times = Term.sign("×")
  unit = Term.number(pieces.unit_triangle(pie))
  one: List<Term> = match group.measure {
    :half => [:number(Fraction(1, 2))]
    :triangle(base, height) => [unit, times, :number(base), times, :number(height)]
    :strip(base, top) => [
      unit,
      times,
      :sign("("),
      :number(base),
      :sign("+"),
      :number(top),
      :sign(")"),
    ]
  }

  if group.pieces.size == 1 { one } else { [:number(Fraction(group.pieces.size, 1)), times] + one }
}

fn equation(left: [Term], value: Fraction) -> Sum {
  Sum { terms: left + [:sign("="), :number(value)] }
}

// The fact that the sums rest on, if they use it.
pub fn reminder(puzzle: Puzzle) -> Text? {
  :by_pieces(plan) = puzzle.explanation else return none
  pie = puzzle.sliced.figure.pie
  var text = "A base is a fraction of a side, and a height is a fraction of the way across. "
  text += "A triangle with base 1 and height 1 is {pieces.unit_triangle(pie)} of the {pie.name}."
  if plan.moves.any(move => move.group.measure is :strip(_, _)) {
    text += " A strip is two triangles with height 1."
  }

  text
}
