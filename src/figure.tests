import ./samples

test "a side has no more marks than its cuts need" {
  figure = samples.figure_of("square A-BC1/2 AB1/3-CD3/4")
  expect figure.marks() == [0, 4, 8, 12, 18, 24, 27, 30, 33, 36]
  expect List.filled_by(4, side => figure.ticks(side)) == [3, 2, 4, 1]
  expect figure.spans().map(span => span.ticks) == [3, 3, 3, 2, 2, 4, 4, 4, 4, 1]
}

test "a cut can't run along a side" {
  expect Cut.joining(:square, 0, 12) is none
  expect Cut.joining(:square, 40, 0) is none
  expect Cut.joining(:hexagon, 5, 5) is none
  expect Cut.joining(:square, 18, 0) == Cut { from: 0, to: 18 }
}

test "a turned or flipped figure is the same figure" {
  standard = samples.figure_of("square A-BC1/2").standard_cuts()
  expect samples.figure_of("square B-DA1/2").standard_cuts() == standard
  expect samples.figure_of("square A-BC1/3").standard_cuts() != standard
}

test "two sides have the same ticks just when their lengths are equal" (
  pie: Pie,
  ends: List<(u8, u8)>,
) {
  cuts = ends.filter_map(((a, b)) => Cut.joining(pie, pie.wrap(a), pie.wrap(b)))
  figure = Figure { pie, cuts }
  for a in 0..pie.sides {
    for b in 0..a {
      expect (figure.ticks(a) == figure.ticks(b)) == (figure.spacing(a) == figure.spacing(b))
    }
  }
}
