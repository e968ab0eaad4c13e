// Draws the picture for one step of an explanation.
import markup
import ./fraction { Fraction }
import ./geometry { Line, Polygon }
import ./pieces { Measure }
import ./plans { Group }
import ./puzzle { Puzzle }
import ./steps { Scene }
import ./svg { Label, Spot }
import ./view { View }

// The picture takes no more room than a pie in the given view would, apart from its labels.
pub fn draw(given: View, puzzle: Puzzle, scene: Scene) -> Html {
  view = given.making_room_for(measured_triangles(scene).map(shape => foot_of(given, shape)))
  sliced = puzzle.sliced
  figure = view.figure(sliced.figure)
  shaded = sliced.shapes(puzzle.shaded)
  parts: List<Html> = match scene {
    :dividing(triangles) => [
      view.polygons("held", shaded),
      view.polygons("tile", triangles),
      figure,
    ]
    :counting(triangles, counted) => [
      view.polygons("shaded", shaded),
      view.polygons("tile", triangles),
      figure,
      numbers(view, counted),
    ]
    :comparing(bow_tie) => [
      view.polygons("compared", [bow_tie.triangle, bow_tie.twin]),
      figure,
      measures(view, bow_tie.triangle, bow_tie.measure()),
      measures(view, bow_tie.twin, bow_tie.flipped().measure()),
    ]
    :moving(move, held_before) => {
      shapes = shapes_of(move.group)
      [
        view.polygons("held", sliced.shapes(held_before & ~move.group.regions)),
        view.polygons(if move.is_removal { "removed" } else { "shaded" }, shapes),
        figure,
        view.polygons(if move.is_removal { "removed-edge" } else { "added-edge" }, shapes),
        measures(view, shapes[0], move.group.measure),
      ]
    }
  }

  svg.group("small", parts)
}

// Only the first shape is labeled. A bow tie's triangle comes before a marked one, so that the
// labels stay on a triangle whose height was worked out.
fn shapes_of(group: Group) -> List<Polygon> {
  group.pieces.sorted_by(piece => piece.bow_tie() is none).map(piece => piece.shape())
}

// The triangles whose heights are drawn.
fn measured_triangles(scene: Scene) -> List<Polygon> {
  match scene {
    :dividing(_) | :counting(_, _) => []
    :comparing(bow_tie) => [bow_tie.triangle, bow_tie.twin]
    :moving(move, _) => match move.group.measure {
      :half | :strip(_, _) => []
      :triangle(_, _) => [shapes_of(move.group)[0]]
    }
  }
}

// Numbers the triangles in reading order, each in the largest circle that it holds.
fn numbers(view: View, triangles: [Polygon]) -> Html {
  circles = triangles
    .map(triangle => incircle(triangle.corners.map(corner => view.spot(corner))))
    .sorted_by(((center, _)) => (center.y.round(), center.x))

  var labels = List<Html>()
  for index, (center, radius) in circles {
    size = min(1.35 * radius, 22.0)
    labels.push(svg.text("count", svg.baseline(center, size), size, "{index + 1}"))
  }

  Html.join(labels)
}

fn incircle(corners: [Spot]) -> (Spot, F64) {
  var weighted = Spot { x: 0.0, y: 0.0 }, perimeter = 0.0
  for index, corner in corners {
    opposite = corners[(index + 1) % 3].distance(corners[(index + 2) % 3])
    weighted = weighted.plus(corner.times(opposite))
    perimeter += opposite
  }

  center = weighted.times(1.0 / perimeter)
  (center, center.minus(corners[0]).dot(corners[0].heading(corners[1]).turned()).abs())
}

// Shows where a piece's measures are taken, and what they are.
fn measures(view: View, shape: Polygon, measure: Measure) -> Html {
  parts: List<Html> = match measure {
    :half => [svg.circle("center", view.center, 4.0)]
    :triangle(base, height) => [altitude(view, shape, height), length(view, shape.edge(0), base)]
    :strip(base, top) => [
      view.line("helper", Line { from: shape.corner(0), to: shape.corner(2) }),
      length(view, shape.edge(0), base),
      length(view, shape.edge(2), top),
    ]
  }

  Html.join(parts)
}

// Labels a length on the rim from outside the pie.
fn length(view: View, edge: Line, value: Fraction) -> Html {
  from = view.spot(edge.from)
  to = view.spot(edge.to)
  outward = from.heading(to).turned()
  size = label_size(view)
  gap = Spot { x: outward.x * 1.7 * size, y: outward.y * 1.25 * size }
  Html.join([
    svg.line("base", from, to),
    Label { center: from.midway_to(to).plus(gap), size, digits: "{value}" }.draw("base-label"),
  ])
}

// Drops a line from the tip to the base, which is extended if the line lands beyond it.
fn altitude(view: View, triangle: Polygon, height: Fraction) -> Html {
  start = view.spot(triangle.corner(0))
  tip = view.spot(triangle.corner(2))
  foot = foot_of(view, triangle)
  Html.join([
    svg.line("helper", start, foot),
    svg.line("height", tip, foot),
    height_label(view, tip, foot, height).draw("height-label"),
  ])
}

// Puts a label as near to the middle of a height as it can go without hiding the rim's marks.
fn height_label(view: View, tip: Spot, foot: Spot, height: Fraction) -> Label {
  size = label_size(view)
  across = tip.heading(foot).turned()
  outward = if foot.minus(view.center).dot(across) < 0.0 { across.times(-1.0) } else { across }

  // A label on a short line would hide it, and the triangle too.
  var aside = if tip.distance(foot) < 4.0 * size { 1.3 * size } else { 0.0 }

  // This ends, since any spot that's far enough aside is outside the pie.
  loop {
    for shift in [aside, -aside] {
      for part in [0.5, 0.65, 0.35] {
        center = tip.plus(foot.minus(tip).times(part)).plus(outward.times(shift))
        label = Label { center, size, digits: "{height}" }
        if view.is_off_rim(label) { return label }
      }
    }

    aside += 0.25 * size
  }
}

// Where a triangle's height meets the line of its base. In a hexagon, that can be outside the pie.
fn foot_of(view: View, triangle: Polygon) -> Spot {
  start = view.spot(triangle.corner(0))
  along = start.heading(view.spot(triangle.corner(1)))
  start.plus(along.times(view.spot(triangle.corner(2)).minus(start).dot(along)))
}

fn label_size(view: View) -> F64 { 7.5 + view.height / 32.0 }
