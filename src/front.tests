import ./samples

test "the front has the shading, cuts, dots and ticks, and doesn't give the answer away" {
  pink = samples.pink_triangle()
  drawn = draw(samples.puzzle_of(pink, samples.bottom(pink)), "Card 1")
  expect drawn.count("class=\"shaded\"") == 1 and drawn.contains("280,415")
  expect drawn.count("class=\"cut\"") == 2 and drawn.count("class=\"mark\"") == 5

  // Three whole sides have one tick each, and the top's halves have two.
  expect drawn.count("class=\"tick\"") == 3 + 2 * 2
  expect not drawn.contains("1/3")
}
