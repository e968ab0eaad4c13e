// The teacher's answer key, as plain text.
import ./notation
import ./puzzle { Puzzle }
import ./steps

pub fn entry(number: Int, puzzle: Puzzle, has_line: Bool) -> Text {
  var text = "Card {number}: {puzzle.answer} of the {puzzle.sliced.figure.pie.name} is shaded.\n"
  if has_line { text += "  Figure: {notation.line_of(puzzle)}\n" }
  for index, step in steps.of(puzzle) {
    text += "  {index + 1}. {step.words}\n"
    for sum in step.sums { text += "     {sum}\n" }
  }

  text
}
