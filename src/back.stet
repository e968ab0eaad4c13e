// The back of a card, which has the answer and a numbered picture for each step.
import markup
import ./puzzle { Puzzle }
import ./scenes
import ./steps { Step, Sum }
import ./svg { Spot, page_width }
import ./typeset { Column }
import ./view { View }

// The part of the page that the steps share.
const area_corner = Spot { x: 30.0, y: 180.0 }
const area_size = Spot { x: 680.0, y: 770.0 }

// How the steps are arranged. Each one's words go beside its picture or below it.
data Layout { columns: Int, picture: F64, font: F64, is_beside: Bool }

table layout_for(step_count: Int) -> Layout {
  1    => Layout { columns: 1, picture: 420.0, font: 25.0, is_beside: false }
  2    => Layout { columns: 1, picture: 310.0, font: 22.0, is_beside: true }
  3    => Layout { columns: 1, picture: 195.0, font: 20.0, is_beside: true }
  4    => Layout { columns: 2, picture: 180.0, font: 15.0, is_beside: false }
  else => Layout { columns: 2, picture: 135.0, font: 13.0, is_beside: true }
}

pub fn draw(puzzle: Puzzle, footer: Str) -> Text {
  told = steps.of(puzzle)
  layout = layout_for(told.size)
  rows = told.size.ceil_div(layout.columns)
  cell = Spot { x: area_size.x / F64(layout.columns), y: area_size.y / F64(rows) }
  var parts: List<Html> = [svg.hatching, heading(puzzle)]
  for index, step in told {
    shift = Spot {
      x: cell.x * F64(index % layout.columns),
      y: cell.y * F64(index / layout.columns),
    }

    parts.push(panel(puzzle, step, index + 1, layout, area_corner.plus(shift), cell))
  }

  if steps.reminder(puzzle) is some(reminder) {
    var column = Column { middle: page_width / 2.0, width: 660.0, top: 956.0 }
    column.add_words("quiet", 14.0, reminder)
    parts.append(column.parts)
  }

  svg.card("{puzzle.answer} is shaded", footer, parts)
}

// Stands in for the back while a card is being saved.
pub fn unfinished(footer: Str) -> Text {
  notice = "This card wasn't finished. Please make it again."
  svg.card(notice, footer, [svg.text("bold", Spot { x: page_width / 2.0, y: 505.0 }, 26.0, notice)])
}

fn heading(puzzle: Puzzle) -> Html {
  figure = puzzle.sliced.figure
  view = View { pie: figure.pie, center: Spot { x: 215.0, y: 100.0 }, height: 116.0 }
  var answer = Column { middle: 350.0, width: 100.0, top: 33.0 }
  answer.add_sum("answer bold", 46.0, Sum { terms: [:number(puzzle.answer)] })
  Html.join([
    svg.group("small", [
      view.polygons("shaded", puzzle.sliced.shapes(puzzle.shaded)),
      view.figure(figure),
    ]),
    Html.join(answer.parts),
    svg.text("bold", Spot { x: 495.0, y: 114.0 }, 40.0, "is shaded"),
  ])
}

fn panel(
  puzzle: Puzzle,
  step: Step,
  number: Int,
  layout: Layout,
  corner: Spot,
  cell: Spot,
) -> Html {
  // This leaves room for a hexagon, and for the labels around it.
  box = Spot { x: 1.16 * layout.picture + 54.0, y: 1.16 * layout.picture + 26.0 }
  center = if layout.is_beside {
    Spot { x: box.x / 2.0, y: cell.y / 2.0 }
  } else {
    Spot { x: cell.x / 2.0, y: box.y / 2.0 + 0.5 * layout.font }
  }

  column = if layout.is_beside {
    trial = Column {
      middle: corner.x + (box.x + cell.x) / 2.0,
      width: cell.x - box.x - 10.0,
      top: 0.0,
    }

    height = caption(step, layout.font, trial).top
    Column { ..trial, top: corner.y + (cell.y - height) / 2.0 }
  } else {
    Column {
      middle: corner.x + cell.x / 2.0,
      width: cell.x - 24.0,
      top: corner.y + box.y + 0.5 * layout.font,
    }
  }

  view = View { pie: puzzle.sliced.figure.pie, center: corner.plus(center), height: layout.picture }
  badge = corner.plus(Spot { x: 15.0, y: 20.0 })
  svg.group("step", [
    svg.line("frame", corner, corner.plus(Spot { x: cell.x, y: 0.0 })),
    scenes.draw(view, puzzle, step.scene),
    svg.circle("badge", badge, 13.0),
    svg.text("badge-number bold", svg.baseline(badge, 16.0), 16.0, "{number}"),
    Html.join(caption(step, layout.font, column).parts),
  ])
}

fn caption(step: Step, font: F64, take column: Column) -> Column {
  column.add_words("words", font, step.words)
  for sum in step.sums { column.add_sum("sum", font, sum) }
  column
}
