// Frozen: seeds depend on which pieces this finds, and on their order.
//
// Finds the easy pieces of a sliced pie. Each is bounded by cuts and the rim alone.
import ../fraction { Fraction }
import ../geometry { Line, Point, Polygon }
import ../pie { Pie, places_per_side }
import ../pieces { BowTie, Measure, Piece }
import ../regions { SlicedPie }

pub fn find(sliced: SlicedPie) -> List<Piece> {
  var pieces = halves(sliced)
  for side in 0..sliced.figure.pie.sides {
    rays = rays_from(sliced, side)
    for left in rays {
      for right in rays {
        if left.along >= right.along { continue }
        if piece_between(sliced, side, left, right) is some(piece) { pieces.push(piece) }
      }
    }
  }

  pieces.filter(piece => piece.regions != sliced.everything())
}

fn marked_piece(sliced: SlicedPie, measure: Measure, take shape: Polygon) -> Piece {
  inside = sliced.regions_inside(shape)
  Piece { form: :marked(shape, measure), regions: inside }
}

fn halves(sliced: SlicedPie) -> List<Piece> {
  pie = sliced.figure.pie
  var pieces = List<Piece>()
  for cut in sliced.figure.cuts {
    if 2 * (cut.to - cut.from) != pie.places() { continue }
    :parts(left, right) = pie.outline().split(cut.line(pie)) else panic("a cut splits the pie")
    pieces.push(marked_piece(sliced, :half, left))
    pieces.push(marked_piece(sliced, :half, right))
  }

  pieces
}

// A cut, or a neighboring side, that leaves a side `along` places from its start and ends at the
// place `end`.
data Ray { along: Int, end: Int, line: Line }

fn rays_from(sliced: SlicedPie, side: Int) -> List<Ray> {
  pie = sliced.figure.pie
  start = side * places_per_side
  var ends: List<(Int, Int)> = [
    (start, start - places_per_side),
    (start + places_per_side, start + 2 * places_per_side),
  ]

  for cut in sliced.figure.cuts { ends.extend([(cut.from, cut.to), (cut.to, cut.from)]) }
  ends.filter_map(((from, end)) => {
    line = Line { from: pie.point_at(from), to: pie.point_at(end) }
    Ray { along: try pie.along(side, from), end, line }
  })
}

// The piece that stands on a side between two rays, if it's an easy one.
fn piece_between(sliced: SlicedPie, side: Int, left: Ray, right: Ray) -> Piece? {
  pie = sliced.figure.pie
  base = Fraction(right.along - left.along, places_per_side)
  tip = meeting_point(left.line, right.line) else {
    top = try gap_across(pie, side, left, right)
    corners = [left.line.from, right.line.from, right.line.to, left.line.to]
    return marked_piece(sliced, :strip(base, top), Polygon { corners })
  }

  triangle = Polygon { corners: [left.line.from, right.line.from, tip] }
  if marked_height(sliced, side, tip) is some(height) {
    return marked_piece(sliced, :triangle(base, height), triangle)
  }

  twin_base = try gap_across(pie, side, left, right)
  twin = Polygon { corners: [left.line.to, right.line.to, tip] }
  inside = sliced.regions_inside(triangle)
  Piece { form: :in_bow_tie(BowTie { triangle, base, twin, twin_base }), regions: inside }
}

// Where two rays meet in the pie or on its rim.
fn meeting_point(left: Line, right: Line) -> Point? {
  if left.offset(right.to) == 0 { return right.to }
  if right.offset(left.to) == 0 { return left.to }
  if not left.separates(right.from, right.to) { return none }
  left.crossing(right.from, right.to) else panic("a sliced pie's cuts cross on the lattice")
}

// The distance between two rays' ends, if both are on the opposite side.
fn gap_across(pie: Pie, side: Int, left: Ray, right: Ray) -> Fraction? {
  opposite = side + pie.sides / 2
  gap = (try pie.along(opposite, left.end)) - (try pie.along(opposite, right.end))
  Fraction(gap.abs(), places_per_side)
}

// A point's height above a side, if the marks give it: the point is the center, or on the rim, or
// on a cut that's parallel to the side.
fn marked_height(sliced: SlicedPie, side: Int, point: Point) -> Fraction? {
  pie = sliced.figure.pie
  floor = pie.outline().edge(side)
  rise = floor.offset(point)
  is_on_rim = pie.outline().edges().any(edge => edge.offset(point) == 0)
  is_on_level_cut = sliced.figure.cuts.any(cut => {
    line = cut.line(pie)
    floor.offset(line.from) == rise and floor.offset(line.to) == rise
  })

  if not (point == geometry.center or is_on_rim or is_on_level_cut) { return none }
  Fraction(rise, 2 * floor.offset(geometry.center))
}
