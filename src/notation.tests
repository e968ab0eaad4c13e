import ./samples

test "a line names its marks counterclockwise, and sorts its cuts" {
  tilted = samples.tilted_square()
  expect line_of(samples.puzzle_of(tilted, samples.middle(tilted)))
    == "square A-BC1/2 AB1/2-D B-CD1/2 C-DA1/2 shade 5"
  expect [0, 4, 21, 60, 68].map(place => mark_name(:hexagon, place))
    == ["A", "AB1/3", "BC3/4", "F", "FA2/3"]
}
