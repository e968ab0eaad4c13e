import ./frozen/deck { Dealer }
import ./pie { Pie }

fn refusals_of(text: Str, max_steps: Int = 3) -> List<Refusal> {
  _ = make_all(text, max_steps) catch e { return e.refusals }
  []
}

fn is_wrong(line: Str, reason: Text) -> Bool {
  refusals_of(line) == [Refusal { line: 1, reason, is_wrong: true }]
}

expect is_wrong("square A-C shade", "it shades nothing")
expect is_wrong("square A-C shade 2 1", "it shades everything")
expect is_wrong("square A-C shade 0", "there's no region 0, only 1 to 2")
expect is_wrong("square A-C shade 1 3", "there's no region 3, only 1 to 2")
expect is_wrong("square AB1/2-C AB1/3-D shade 1", "side AB would need more than four equal parts")
expect is_wrong("hexagon FA1/4-C FA2/3-D shade 1", "side FA would need more than four equal parts")
expect is_wrong("square A-BC1/4 B-CD1/4 shade 1", "a crossing can't be worked out exactly")

expect is_wrong(
  "square A-BC1/4 AB1/4-CD3/4 A-C AB1/4-DA3/4 shade 1",
  "a region is under 1/150 of the pie",
)

expect is_wrong(
  "square A-BC1/3 AB1/4-CD3/4 shade 1",
  "a region has an edge under a tenth of a side",
)

expect is_wrong("square A-BC1/4 B-CD1/4", "a crossing can't be worked out exactly")

test "every refused line is given, by its place in the file" {
  text = "# Monday\r\n\r\nsquare A-B shade 1\nsquare A-C shade 1\n \t\n  # Tuesday\n"
    + "hexagon A-D B-DE1/2 C-F shade 2\nhexagon A-D B-DE1/2 C-F shade 3"
  expect refusals_of(text) == [
    Refusal { line: 3, reason: "the cut A-B is along the rim", is_wrong: true },
    Refusal { line: 7, reason: "needs 4 steps", is_wrong: false },
    Refusal { line: 8, reason: "no explanation", is_wrong: false },
  ]
}

test "a card is accepted by its pictures, even if it uses one bow tie twice" {
  line = "square A-C B-CD1/2 shade 1 4"
  expect make(line, 3) is :card(puzzle) and puzzle.explanation.step_count() == 3
  expect make(line, 2) fails Unexplained { needed: 3 }
}

test "the order and spelling of a line don't change its card" {
  expect make("square DC1/2-B C-A shade 4 1", 3) == make("square A-C B-CD1/2 shade 1 4", 3)
}

test "a dealt card's line makes that card again" {
  max_steps = each(1..=6)
  var dealer = Dealer(max_steps, max_steps)
  for pie in Pie.all[..] + Pie.all {
    dealt = dealer.deal(pie) else panic("the deck ran out")
    expect make(notation.line_of(dealt), max_steps) == :card(dealt)
  }
}

test "corners and midpoints always cross exactly, as do a square's corners and thirds" {
  (pie, spacing) = each((Pie.square, 6), (Pie.hexagon, 6), (Pie.square, 4))
  places = List.filled_by(pie.places() / spacing, index => index * spacing)
  cuts = Set.of(places.flat_map(a => places.filter_map(b => figure.Cut.joining(pie, a, b)))).keys()
  for index, cut in cuts {
    for other in cuts[..index] {
      expect regions.slice(Figure { pie, cuts: [cut, other] }) is not none
    }
  }
}

test "a map says what each region's own card would" {
  cuts = each("hexagon A-D B-DE1/2 C-F", "square A-C B-CD1/2", "square A-BC1/2 AB1/2-D B-D")
  :map(_, listed) = make(cuts, 1) else panic("not a map")
  for index, listing in listed {
    line = "{cuts} shade {index + 1}"
    if listing.steps is some(steps) {
      expect make(line, steps) is :card(puzzle) and puzzle.answer == listing.share
      expect make(line, steps - 1) fails Unexplained { needed: some(_) }
    } else {
      expect make(line, 6) fails Unexplained { needed: none }
    }
  }
}

test "a height that's used twice is only counted once" {
  (line, steps) =
    each(("square A-BC1/2 A-CD1/2 B-D shade 1 3 4", 3), ("square A-CD1/2 AB1/2-C B-D shade 2 3", 5))

  expect refusals_of(line, steps - 1).map(refusal => refusal.reason) == ["needs {steps} steps"]
  expect make(line, steps) is :card(puzzle) and puzzle.explanation.step_count() == steps
}
