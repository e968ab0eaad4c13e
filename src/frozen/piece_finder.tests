import ../samples

test "the pink triangle is half of a bow tie" {
  pink = samples.pink_triangle()
  found = find(pink).filter(piece => piece.regions == samples.bottom(pink))
  expect found.size == 1
  bow_tie = found[0].bow_tie() else panic("no bow tie")
  expect bow_tie.base == Fraction(1, 1) and bow_tie.twin_base == Fraction(1, 2)
  expect bow_tie.height() == Fraction(2, 3)
}

test "a hexagon's corner can stand on either of its sides" {
  sliced = samples.sliced("hexagon A-BC1/2")
  expect find(sliced).all(piece => piece.bow_tie() is none)
  expect find(sliced).map(piece => piece.measure())
    == [:triangle(Fraction(1, 1), Fraction(1, 4)), :triangle(Fraction(1, 2), Fraction(1, 2))]
}

test "a cut across a square leaves two strips" {
  shares =
    find(samples.sliced("square AB1/3-CD1/2")).map(piece => "{piece.measure().share(:square)}")
  expect Set.of(shares) == Set.of(["5/12", "7/12"])
}

test "a triangle whose height the marks don't give isn't easy" {
  tilted = samples.tilted_square()
  expect find(tilted).map(piece => piece.measure().share(:square)).all(share => {
    share == Fraction(1, 4) or share == Fraction(1, 2) or share == Fraction(3, 4)
  })
}

test "a piece's measures give its true share" (pie: Pie, ends: List<(u8, u8)>) {
  sliced = samples.arbitrary(pie, ends) else return
  for piece in find(sliced) {
    expect piece.measure().share(pie) == Fraction(piece.shape().area(), pie.area())
    expect piece.measure().share(pie) == sliced.share(piece.regions)
    if piece.bow_tie() is some(bow_tie) {
      expect bow_tie.flipped().measure().share(pie) == Fraction(bow_tie.twin.area(), pie.area())
    }
  }
}
