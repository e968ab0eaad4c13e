import ./numbering
import ./regions
import ./samples

fn told(sliced: SlicedPie, shaded: RegionSet) -> List<Text> {
  of(samples.puzzle_of(sliced, shaded))
    .flat_map(step => [step.words] + step.sums.map(sum => "{sum}"))
}

test "the tilted square is told by counting" {
  tilted = samples.tilted_square()
  expect told(tilted, samples.middle(tilted)) == [
    "Divide the square into 20 identical triangles.",
    "Count them: 4 of the 20 are shaded.",
    "4/20 = 1/5",
  ]
}

test "a count that's already in lowest terms gets no sum" {
  tilted = samples.tilted_square()
  expect told(tilted, samples.middle(tilted) | regions.only(numbering.order(tilted)[1]))
    == ["Divide the square into 20 identical triangles.", "Count them: 7 of the 20 are shaded."]
}

test "the pink triangle is told by its bow tie" {
  pink = samples.pink_triangle()
  expect told(pink, samples.bottom(pink)) == [
    "These two triangles are similar. Their bases are 2 to 1, so their heights are too.",
    "height = 2/3",
    "Start with a triangle with base 1 and height 2/3.",
    "1/2 × 1 × 2/3 = 1/3",
  ]
}

test "a hexagon's big triangle is told by taking its corners away" {
  sliced = samples.sliced("hexagon A-C A-E C-E")
  expect told(sliced, samples.middle(sliced)) == [
    "From the whole, take away 3 triangles, each with base 1 and height 1/2.",
    "3 × 1/3 × 1 × 1/2 = 1/2",
    "1 − 1/2 = 1/2",
  ]
}

test "a strip is told by its two ends" {
  sliced = samples.sliced("square AB1/3-CD1/2")
  expect told(sliced, samples.middle(sliced))
    == ["Start with a strip with ends 2/3 and 1/2.", "1/2 × ( 2/3 + 1/2 ) = 7/12"]
}
