// The teacher's answer key, as plain text.
import ./notation
import ./own { Listing }
import ./pie { Pie }
import ./puzzle { Puzzle }
import ./steps

pub fn entry(number: Int, puzzle: Puzzle, has_line: Bool) -> Text {
  var text = "Card {number}: {puzzle.answer} of the {puzzle.sliced.figure.pie.name} is shaded.\n"
  if has_line { text += "  Figure: {notation.line_of(puzzle)}\n" }
  for index, step in steps.of(puzzle) {
    text += "  {index + 1}. {step.words}\n"
    for sum in step.sums { text += "     {sum}\n" }
  }

  text
}

pub fn map_entry(number: Int, pie: Pie, listings: [Listing]) -> Text {
  var text = "Map {number}: the {pie.name} has {listings.size} regions.\n"
  for index, listing in listings {
    needs = listing.steps.map(count => count.with_noun("step", "steps")) else "no explanation"
    text += "  Region {index + 1}: {listing.share}, {needs}\n"
  }

  text
}
