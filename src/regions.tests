import ./pie { Pie }
import ./samples

test "the classic figures have their known answers" {
  tilted = samples.tilted_square()
  expect tilted.regions.size == 9 and tilted.common_denominator() == 20
  expect tilted.share(samples.middle(tilted)) == Fraction(1, 5)

  pink = samples.pink_triangle()
  expect List.filled_by(4, index => "{pink.share(only(index))}").sorted()
    == ["1/12", "1/3", "1/6", "5/12"]
  expect pink.share(samples.bottom(pink)) == Fraction(1, 3)

  star = samples.star()
  expect star.regions.size == 13 and star.share(samples.middle(star)) == Fraction(1, 3)
}

test "three cuts through one point leave six regions" {
  pie = samples.sliced("hexagon A-D B-E C-F")
  expect pie.regions.size == 6 and pie.common_denominator() == 6
}

test "a figure whose cuts cross at seventeenths is refused" {
  expect slice(samples.figure_of("square A-BC1/4 B-CD1/4")) is none
}

test "the regions are convex, uncut, apart from each other and one whole" (
  pie: Pie,
  ends: List<(u8, u8)>,
) {
  sliced = samples.arbitrary(pie, ends) else return
  lines = sliced.figure.cuts.map(cut => cut.line(pie))
  expect sliced.share(sliced.everything()) == Fraction(1, 1)
  for index, region in sliced.regions {
    expect region.area() > 0 and region.covers(region) and pie.outline().covers(region)
    expect lines.all(line => region.split(line) == :missed)
    for other in sliced.regions[..index] {
      expect lines.any(line => {
        region.corners.any(a => other.corners.any(b => line.separates(a, b)))
      })
    }
  }
}
