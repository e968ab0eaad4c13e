// Measures an easy piece from its corners, to check what a card says of it. The right area isn't
// enough, since a base and a height can both be wrong and still have the right product.
import ./figure { Figure }
import ./fraction { Fraction }
import ./geometry { Line, Point, Polygon, center }
import ./pie { Pie }
import ./pieces { BowTie, Measure, Piece }

// Whether each measure is true of the piece, and can be read off the figure's marks or its bow tie.
pub fn confirms(figure: Figure, piece: Piece) -> Bool {
  match piece.form {
    :marked(shape, measure) => is_marked_with(figure, shape, measure)
    :in_bow_tie(bow_tie) => is_bow_tie(figure, bow_tie)
  }
}

fn is_marked_with(figure: Figure, shape: Polygon, measure: Measure) -> Bool {
  match measure {
    :half => figure.lines().any(line => is_half(shape, line))
    :triangle(base, height) => {
      side = triangle_side(figure, shape, base, height) else return false
      is_height_marked(figure, side, shape.corner(2))
    }
    :strip(base, top) => {
      side = side_under(figure, shape.edge(0), base) else return false
      shape.corners.size == 4
        and side_under(figure, shape.edge(2), top) == opposite(figure.pie, side)
    }
  }
}

fn is_mark(figure: Figure, point: Point) -> Bool {
  figure.marks().any(mark => figure.pie.point_at(mark) == point)
}

fn passes_through(line: Line, a: Point, b: Point) -> Bool {
  line.offset(a) == 0 and line.offset(b) == 0
}

fn opposite(pie: Pie, side: Line) -> Line {
  sides = pie.outline().edges()
  index = sides.find(side) else panic("it's one of the pie's sides")
  pie.outline().edge(index + pie.sides / 2)
}

// The shape is on one side of a line through the center. Its area shows that it fills that side.
fn is_half(shape: Polygon, line: Line) -> Bool {
  line.offset(center) == 0
    and shape.corners.all(a => shape.corners.all(b => not line.separates(a, b)))
}

// The side of the pie that an edge lies on, if it runs between two marks and has this length.
fn side_under(figure: Figure, edge: Line, length: Fraction) -> Line? {
  pie = figure.pie
  if not (is_mark(figure, edge.from) and is_mark(figure, edge.to)) { return none }
  side = try pie.outline().edges().first_where(line => passes_through(line, edge.from, edge.to))
  squared = Fraction(pie.squared_length(edge), pie.squared_length(side))
  if squared == length.times(length) { side } else { none }
}

// The side of the pie that a shape stands on, if it's a triangle with this base and height.
fn triangle_side(figure: Figure, shape: Polygon, base: Fraction, height: Fraction) -> Line? {
  if shape.corners.size != 3 { return none }
  side = try side_under(figure, shape.edge(0), base)
  rise = side.offset(shape.corner(2))
  across = side.offset(opposite(figure.pie, side).from)
  if rise * height.denominator == across * height.numerator { side } else { none }
}

fn is_height_marked(figure: Figure, side: Line, tip: Point) -> Bool {
  rise = side.offset(tip)
  tip == center
    or is_mark(figure, tip)
    or figure.lines().any(line => side.offset(line.from) == rise and side.offset(line.to) == rise)
}

// Two triangles are similar if their bases are parallel, and two straight lines through their
// common tip make their other sides.
fn is_bow_tie(figure: Figure, bow_tie: BowTie) -> Bool {
  BowTie { triangle: shape, base, twin, twin_base } = bow_tie
  side = triangle_side(figure, shape, base, bow_tie.height()) else return false
  twin_side = triangle_side(figure, twin, twin_base, bow_tie.flipped().height())
  tip = shape.corner(2)
  twin_side == opposite(figure.pie, side) and twin.corner(2) == tip and every end in 0..2 {
    figure.lines().any(line => {
      line.offset(tip) == 0 and passes_through(line, shape.corner(end), twin.corner(end))
    })
  }
}
