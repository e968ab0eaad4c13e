import ./samples

test "a line names its marks counterclockwise, and sorts its cuts" {
  tilted = samples.tilted_square()
  expect line_of(samples.puzzle_of(tilted, samples.middle(tilted)))
    == "square A-BC1/2 AB1/2-D B-CD1/2 C-DA1/2 shade 5"
  expect [0, 4, 21, 60, 68].map(place => mark_name(:hexagon, place))
    == ["A", "AB1/3", "BC3/4", "F", "FA2/3"]
}

test "a line is read as its pie, its cuts in order, and any numbers to shade" {
  cuts: List<Cut> = [Cut { from: 0, to: 24 }, Cut { from: 12, to: 30 }]
  figure = Figure { pie: :square, cuts }
  expect read_line("square A-C B-CD1/2 shade 4") == Written { figure, shade: [4] }
  expect read_line(" square  DC1/2-B\tC-A shade 4 1 ") == Written { figure, shade: [4, 1] }
  expect read_line("square A-C B-CD1/2") == Written { figure, shade: none }
}

test "every mark is read back from its name, and from the other end of its side" {
  pie = each(Pie.all)
  for side in 0..pie.sides {
    expect place_of(pie, corner_name(pie, side)) == 12 * side
    for (along, rest) in [(3, "3/4"), (4, "2/3"), (6, "1/2"), (8, "1/3"), (9, "1/4")] {
      place = 12 * side + along
      expect place_of(pie, mark_name(pie, place)) == place
      expect place_of(pie, "{corner_name(pie, side + 1)}{corner_name(pie, side)}{rest}") == place
    }
  }
}

test "nothing else is a mark" {
  for word in ["", "E", "a", "AB", "AA1/2", "AC1/2", "DE1/2", "AB2/4", "AB1/6", "AB1/2x", "Aé"] {
    expect place_of(:square, word) is none
  }

  expect place_of(:hexagon, "DA1/2") is none and place_of(:hexagon, "G") is none
}

fn mistake_in(line: Str) -> Text {
  _ = read_line(line) catch e { return e.reason }
  "nothing"
}

expect mistake_in("circle A-C") == "it has to start with square or hexagon"
expect mistake_in("shade 1") == "it has to start with square or hexagon"
expect mistake_in("square shade 1") == "it has 0 cuts, and needs 1 to 8"
expect mistake_in("hexagon A-C A-D A-E B-D B-E B-F C-E C-F") == "nothing"

expect mistake_in("hexagon A-C A-D A-E B-D B-E B-F C-E C-F D-F")
  == "it has 9 cuts, and needs 1 to 8"

expect mistake_in("square A-C 1") == "\"1\" isn't a cut, such as A-BC1/2"
expect mistake_in("square A-C-B").starts_with("\"C-B\" isn't a corner of the square")
expect mistake_in("square AB1/3-C C-BA2/3") == "the cut AB1/3-C is repeated"
expect mistake_in("square A-DA1/2") == "the cut A-DA1/2 is along the rim"
expect mistake_in("square A-A") == "the cut A-A is along the rim"
expect mistake_in("square A-C shade 1 1") == "region 1 is repeated"
expect mistake_in("square A-C shade -1") == "\"-1\" isn't a region's number"
expect mistake_in("square A-C shade 1 B-D") == "\"B-D\" isn't a region's number"
expect mistake_in("square A-C shade 1 shade 2") == "\"shade\" isn't a region's number"

test "any words are either read or refused" (words: List<Text>) {
  for start in ["", "square ", "hexagon A-", "square A-C shade "] {
    expect not mistake_in(start + words.join(" ")).is_empty()
  }
}
