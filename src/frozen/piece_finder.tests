import ../regions { RegionSet }
import ../samples

fn measures_of(sliced: SlicedPie, set: RegionSet) -> List<Measure> {
  find(sliced).filter(piece => piece.regions == set).map(piece => piece.measure)
}

test "the pink triangle is half of a bow tie" {
  pink = samples.pink_triangle()
  expect measures_of(pink, samples.bottom(pink)) == [:bow_tie(Fraction(1, 1), Fraction(1, 2))]
  expect pieces.bow_tie_height(Fraction(1, 1), Fraction(1, 2)) == Fraction(2, 3)
}

test "a hexagon's corner can stand on either of its sides" {
  sliced = samples.sliced("hexagon A-BC1/2")
  expect find(sliced).map(piece => piece.measure)
    == [:triangle(Fraction(1, 1), Fraction(1, 4)), :triangle(Fraction(1, 2), Fraction(1, 2))]
}

test "a cut across a square leaves two strips" {
  shares = find(samples.sliced("square AB1/3-CD1/2")).map(piece => "{piece.measure.share(:square)}")
  expect Set.of(shares) == Set.of(["5/12", "7/12"])
}

test "a triangle whose height the marks don't give isn't easy" {
  tilted = samples.tilted_square()
  expect find(tilted).map(piece => piece.measure.share(:square)).all(share => {
    share == Fraction(1, 4) or share == Fraction(1, 2) or share == Fraction(3, 4)
  })
}

test "a piece's measures give its true share" (pie: Pie, ends: List<(u8, u8)>) {
  sliced = samples.arbitrary(pie, ends) else return
  for piece in find(sliced) {
    expect piece.measure.share(pie) == Fraction(piece.shape.area(), pie.area())
    expect piece.measure.share(pie) == sliced.share(piece.regions)
    if piece.measure is :bow_tie(base, twin_base) {
      twin = piece.twin else panic("a bow tie has a twin")
      expect Measure.bow_tie(twin_base, base).share(pie) == Fraction(twin.area(), pie.area())
    }
  }
}
