// The front of a card, which asks the question.
import markup
import ./puzzle { Puzzle }
import ./svg { Spot, page_width }
import ./view { View }

const question = "What fraction is shaded?"

pub fn draw(puzzle: Puzzle, footer: Str) -> Text {
  figure = puzzle.sliced.figure
  middle = page_width / 2.0
  view = View { pie: figure.pie, center: Spot { x: middle, y: 505.0 }, height: 540.0 }
  var parts: List<Html> = [
    svg.text("bold", Spot { x: middle, y: 135.0 }, 48.0, question),
    svg.group("large", [
      view.polygons("shaded", puzzle.sliced.shapes(puzzle.shaded)),
      view.figure(figure),
    ]),
  ]

  givens: List<Text> = [
    "The pie is a {figure.pie.title}.",
    "Every cut runs straight from one dot to another.",
    "Lengths with the same number of ticks are equal.",
  ]

  for index, given in givens {
    parts.push(svg.text("given", Spot { x: middle, y: 870.0 + 35.0 * F64(index) }, 23.0, given))
  }

  svg.card(question, footer, parts)
}
