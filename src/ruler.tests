import ./frozen/piece_finder
import ./regions { SlicedPie }
import ./samples

fn piece_with(sliced: SlicedPie, measure: Measure) -> Piece {
  piece_finder.find(sliced).first_where(piece => piece.measure() == measure)
    else panic("no such piece")
}

// The same shape, but said to have these measures from the marks.
fn marked_as(piece: Piece, measure: Measure) -> Piece {
  Piece { ..piece, form: :marked(piece.shape(), measure) }
}

const one = Fraction(1, 1)
const half = Fraction(1, 2)
const third = Fraction(1, 3)

test "every piece that the search finds is confirmed" (pie: Pie, ends: List<(u8, u8)>) {
  sliced = samples.arbitrary(pie, ends) else return
  for piece in piece_finder.find(sliced) { expect confirms(sliced.figure, piece) }
}

test "a triangle is refused with its base and height swapped, or with either one wrong" {
  sliced = samples.sliced("square A-BC1/2")
  piece = piece_with(sliced, :triangle(one, half))
  expect confirms(sliced.figure, piece)
  wrong = each(Measure.triangle(half, one), :triangle(half, half), :triangle(one, one), :half)
  expect not confirms(sliced.figure, marked_as(piece, wrong))
}

test "a strip is refused with other ends that have the same sum, or with either one wrong" {
  sliced = samples.sliced("square AB1/3-CD1/2")
  piece = piece_with(sliced, :strip(third, half))
  expect confirms(sliced.figure, piece)
  wrong = each(Measure.strip(half, third), :strip(half, half), :strip(third, third))
  expect not confirms(sliced.figure, marked_as(piece, wrong))
  expect not confirms(sliced.figure, marked_as(piece, :triangle(third, one)))
}

test "true measures are refused if the marks don't give them" {
  pink = samples.pink_triangle()
  piece = piece_with(pink, :triangle(one, Fraction(2, 3)))
  expect not confirms(pink.figure, marked_as(piece, :triangle(one, Fraction(2, 3))))

  level = samples.sliced("square A-CD1/2 B-D BC2/3-DA1/3")
  expect confirms(level.figure, marked_as(piece, :triangle(one, Fraction(2, 3))))

  strip = piece_with(samples.sliced("square AB1/3-CD1/2"), :strip(third, half))
  expect not confirms(pink.figure, strip)
}

test "a half has to be on one side of a cut through the center" {
  sliced = samples.sliced("square A-C")
  piece = piece_with(sliced, :half)
  expect confirms(sliced.figure, piece)
  expect not confirms(samples.sliced("square B-D").figure, piece)
}

test "a bow tie is refused unless its twin is similar, and tip to tip with it" {
  sliced = samples.pink_triangle()
  figure = sliced.figure
  piece = piece_with(sliced, :triangle(one, Fraction(2, 3)))
  bow_tie = piece.bow_tie() else panic("no bow tie")
  [right, left, tip] = bow_tie.twin.corners else panic("a twin is a triangle")
  expect confirms(figure, piece)
  expect not confirms(figure, marked_as(piece, piece.measure()))

  // The last two twins have the right base and height.
  leaning = Polygon { corners: [figure.pie.outline().corner(2), right, tip] }
  apart = Polygon { corners: [right, left, Point { x: 0, y: tip.y }] }
  wrong = each(
    BowTie { ..bow_tie, base: half, twin_base: Fraction(1, 4) },
    BowTie { ..bow_tie, twin: bow_tie.triangle },
    BowTie { ..bow_tie, twin: leaning },
    BowTie { ..bow_tie, twin: apart },
  )

  expect not confirms(figure, Piece { ..piece, form: :in_bow_tie(wrong) })
}
