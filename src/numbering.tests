import ./figure { Figure }
import ./pie { Pie }
import ./samples

fn shares(sliced: SlicedPie) -> List<Text> {
  order(sliced).map(index => "{sliced.share(regions.only(index))}")
}

test "the highest region comes first" {
  expect shares(samples.pink_triangle()) == ["1/12", "5/12", "1/6", "1/3"]
  tilted = samples.tilted_square()
  expect numbers_of(tilted, samples.middle(tilted)) == [5]
}

test "of two at one height, the left comes first, however many corners they have" {
  expect shares(samples.sliced("square AB1/4-CD3/4")) == ["1/4", "3/4"]

  // The middles of the triangle on the left and the pentagon are both halfway up.
  expect shares(samples.sliced("hexagon A-E")) == ["1/6", "5/6"]
  expect shares(samples.sliced("hexagon B-D")) == ["5/6", "1/6"]
}

test "a region has the same number in whatever order the cuts come" (
  pie: Pie,
  ends: List<(u8, u8)>,
) {
  sliced = samples.arbitrary(pie, ends) else return
  other = regions.slice(Figure { pie, cuts: sliced.figure.cuts.reversed() }) else panic("inexact")
  expect order(sliced).map(index => Set.of(sliced.regions[index].corners))
    == order(other).map(index => Set.of(other.regions[index].corners))
}
