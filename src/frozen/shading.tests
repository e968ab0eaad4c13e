import ../samples

test "the tilted square has corners, trapezoids and a middle" {
  tilted = samples.tilted_square()
  expect families(tilted).map(family => tilted.shapes(family).size).sorted() == [1, 4, 4]
}

test "the classic shadings are among the candidates" {
  tilted = samples.tilted_square()
  pink = samples.pink_triangle()
  expect candidates(tilted).has(samples.middle(tilted))
  expect candidates(pink).has(samples.bottom(pink))
}

test "a shading that leaves a cut idle isn't a candidate" {
  // The third cut only nips the top right corner.
  sliced = samples.sliced("square A-CD1/2 B-D BC1/2-CD1/4")
  expect sliced.share(samples.bottom(sliced)) == Fraction(1, 3)
  expect not candidates(sliced).has(samples.bottom(sliced))
}

test "a total has to be simple, and simpler than its regions" {
  expect is_surprisingly_simple(Fraction(1, 5), 20) and is_surprisingly_simple(Fraction(5, 12), 24)
  expect not is_surprisingly_simple(Fraction(1, 13), 78)
  expect not is_surprisingly_simple(Fraction(3, 8), 8)
  expect not is_surprisingly_simple(Fraction(each(0, 1), 1), 20)
}
