// The line that stands for a figure, such as `square A-C B-CD1/2 shade 4`.
import ./figure { Cut }
import ./fraction { Fraction }
import ./numbering
import ./pie { Pie, places_per_side }
import ./puzzle { Puzzle }

const letters = "ABCDEF"

// Counts round the pie, so any corner will do.
pub fn corner_name(pie: Pie, corner: Int) -> Text {
  index = corner.floor_mod(pie.sides)
  letters[index..index + 1]
}

// Names a mark counterclockwise, as `AB1/3` and not `BA2/3`.
fn mark_name(pie: Pie, place: Int) -> Text {
  side = place / places_per_side
  along = place % places_per_side
  if along == 0 { return corner_name(pie, side) }
  "{corner_name(pie, side)}{corner_name(pie, side + 1)}{Fraction(along, places_per_side)}"
}

fn cut_name(pie: Pie, cut: Cut) -> Text { "{mark_name(pie, cut.from)}-{mark_name(pie, cut.to)}" }

// A card has just one line, however its figure was first written.
pub fn line_of(puzzle: Puzzle) -> Text {
  figure = puzzle.sliced.figure
  cuts = figure.cuts.sorted().map(cut => cut_name(figure.pie, cut))
  numbers = numbering.numbers_of(puzzle.sliced, puzzle.shaded).map(number => "{number}")
  "{figure.pie.name} {cuts.join(" ")} shade {numbers.join(" ")}"
}
