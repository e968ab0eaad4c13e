fn dealt(seed: Int, pie: Pie, max_steps: Int, count: Size) -> List<Puzzle> {
  var dealer = Dealer(seed, max_steps)
  List.filled_by(count, _ => dealer.deal(pie) else panic("the deck ran out"))
}

test "each pie has puzzles for each number of steps" {
  pie = each(Pie.all)
  max_steps = each(1, 2, 3, 4, 5, 6, Int.max_value())
  for puzzle in dealt(max_steps, pie, max_steps, 3) {
    expect puzzle.sliced.figure.pie == pie
    expect puzzle.explanation.step_count() <= min(max_steps, 6)
    expect 2 <= puzzle.answer.denominator <= 12
  }
}

test "a deck varies its cuts, its answers and its methods" {
  puzzles = dealt(1, each(Pie.all), 4, 16)
  expect Set.of(puzzles.map(puzzle => puzzle.sliced.figure.standard_cuts())).size == 16
  expect Set.of(puzzles.map(puzzle => puzzle.answer)).size >= 6
  expect 4 <= puzzles.count(puzzle => puzzle.explanation is :by_triangles(_)) <= 12
}

test "a seed gives the same deck again, and another seed doesn't" {
  expect dealt(5, :square, 3, 2) == dealt(5, :square, 3, 2)
  expect dealt(5, :square, 3, 2) != dealt(6, :square, 3, 2)
}

test "no puzzle is dealt if none can be explained" {
  var dealer = Dealer(1, 0)
  expect dealer.deal(:square) is none
}
