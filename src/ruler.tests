import ./frozen/piece_finder
import ./regions { SlicedPie }
import ./samples

fn piece_with(sliced: SlicedPie, measure: Measure) -> Piece {
  piece_finder.find(sliced).first_where(piece => piece.measure == measure)
    else panic("no such piece")
}

const one = Fraction(1, 1)
const half = Fraction(1, 2)
const third = Fraction(1, 3)

test "every piece that the search finds is confirmed" (pie: Pie, ends: List<(u8, u8)>) {
  sliced = samples.arbitrary(pie, ends) else return
  for piece in piece_finder.find(sliced) { expect confirms(sliced.figure, piece, piece.measure) }
}

test "a triangle is refused with its base and height swapped, or with either one wrong" {
  sliced = samples.sliced("square A-BC1/2")
  piece = piece_with(sliced, :triangle(one, half))
  expect confirms(sliced.figure, piece, piece.measure)
  wrong = each(Measure.triangle(half, one), :triangle(half, half), :triangle(one, one), :half)
  expect not confirms(sliced.figure, piece, wrong)
}

test "a strip is refused with other ends that have the same sum, or with either one wrong" {
  sliced = samples.sliced("square AB1/3-CD1/2")
  piece = piece_with(sliced, :strip(third, half))
  expect confirms(sliced.figure, piece, piece.measure)
  wrong = each(Measure.strip(half, third), :strip(half, half), :strip(third, third))
  expect not confirms(sliced.figure, piece, wrong)
  expect not confirms(sliced.figure, piece, :triangle(third, one))
}

test "true measures are refused if the marks don't give them" {
  pink = samples.pink_triangle()
  piece = piece_with(pink, :bow_tie(one, half))
  expect not confirms(pink.figure, piece, :triangle(one, Fraction(2, 3)))

  level = samples.sliced("square A-CD1/2 B-D BC2/3-DA1/3")
  expect confirms(level.figure, piece, :triangle(one, Fraction(2, 3)))

  strip = piece_with(samples.sliced("square AB1/3-CD1/2"), :strip(third, half))
  expect not confirms(pink.figure, strip, strip.measure)
}

test "a half has to be on one side of a cut through the center" {
  sliced = samples.sliced("square A-C")
  piece = piece_with(sliced, :half)
  expect confirms(sliced.figure, piece, :half)
  expect not confirms(samples.sliced("square B-D").figure, piece, :half)
}

test "a bow tie is refused unless its twin is similar, and tip to tip with it" {
  sliced = samples.pink_triangle()
  figure = sliced.figure
  piece = piece_with(sliced, :bow_tie(one, half))
  twin = piece.twin else panic("a bow tie has a twin")
  [right, left, tip] = twin.corners else panic("a twin is a triangle")
  expect confirms(figure, piece, piece.measure)
  expect not confirms(figure, piece, :bow_tie(half, Fraction(1, 4)))

  // The last two have the right base and height.
  leaning = Polygon { corners: [figure.pie.outline().corner(2), right, tip] }
  apart = Polygon { corners: [right, left, Point { x: 0, y: tip.y }] }
  others: List<Polygon?> = [none, piece.shape, leaning, apart]
  for other in others {
    expect not confirms(figure, Piece { ..piece, twin: other }, piece.measure)
  }
}
