// Exact plane geometry on a fine lattice. Nothing here is rounded: a crossing that falls between
// lattice points is reported as such.
//
// The lattice's axes needn't be at right angles, since slanting a picture changes no share of its
// area. Only lengths depend on the slant, so those are measured by the pie.

// This is 16 × 27 × 25 × 7 × 11 × 13, so that most crossings of cuts land on the lattice.
pub const reach = 10_810_800

pub type Coordinate = Int where -reach <= it <= reach
pub data Point { x: Coordinate, y: Coordinate }

// An endless line, which runs in the direction from one point to the other.
pub data Line { from: Point, to: Point }

// A convex polygon, with its corners listed counterclockwise.
pub data Polygon { corners: List<Point> } where corners.size >= 3

pub type Split =
  | missed  // The line doesn't pass through the inside.
  | off_lattice
  | parts(Polygon, Polygon)

pub const center = Point { x: 0, y: 0 }

// Positive if the point is left of the line, and zero if it's on it. It's in proportion to the
// distance, being twice the area of the triangle that the three points make.
pub fn Line.offset(self, point: Point) -> Int {
  (@to.x - @from.x) * (point.y - @from.y) - (@to.y - @from.y) * (point.x - @from.x)
}

// Whether the two points are on opposite sides, with neither on the line.
pub fn Line.separates(self, a: Point, b: Point) -> Bool {
  @offset(a).sign() * @offset(b).sign() < 0
}

// Returns the point that's `part / whole` of the way from a to b, if that's on the lattice.
pub fn between(a: Point, b: Point, part: Int, whole: Int) -> Point? {
  require 0 <= part <= whole, whole > 0

  across = i128(b.x - a.x) * part
  up = i128(b.y - a.y) * part
  if across % whole != 0 or up % whole != 0 { return none }
  Point { x: a.x + Int(across / whole), y: a.y + Int(up / whole) }
}

// Returns where the line crosses the way from a to b, if that's on the lattice.
pub fn Line.crossing(self, a: Point, b: Point) -> Point? {
  require @separates(a, b)

  before = @offset(a).abs()
  between(a, b, before, before + @offset(b).abs())
}

// Counts round the polygon, so any index will do.
pub fn Polygon.corner(self, index: Int) -> Point { @corners[index.floor_mod(@corners.size)] }

pub fn Polygon.edge(self, index: Int) -> Line {
  Line { from: @corner(index), to: @corner(index + 1) }
}

pub fn Polygon.edges(self) -> List<Line> { List.filled_by(@corners.size, index => @edge(index)) }

fn cross(a: Point, b: Point) -> Int { a.x * b.y - a.y * b.x }

// The area by the shoelace formula. Its unit is half a lattice cell, which keeps it whole.
pub fn Polygon.area(self) -> Int {
  var total = cross(@corners[@corners.size - 1], @corners[0])
  for index in 1..@corners.size { total += cross(@corners[index - 1], @corners[index]) }
  total
}

// Whether all of `inner` is inside this polygon or on its edge.
pub fn Polygon.covers(self, inner: Polygon) -> Bool {
  every index in 0..@corners.size { inner.corners.all(point => @edge(index).offset(point) >= 0) }
}

// Returns the corners with the line's crossings put in between, or none if one is off the lattice.
fn Polygon.with_crossings(self, line: Line) -> List<Point>? {
  var ring = List<Point>()
  for index, corner in @corners {
    ring.push(corner)
    next = @corner(index + 1)
    if line.separates(corner, next) { ring.push(try line.crossing(corner, next)) }
  }

  ring
}

// Cuts the polygon in two. The part that's left of the line comes first.
pub fn Polygon.split(self, line: Line) -> Split {
  has_left = @corners.any(point => line.offset(point) > 0)
  has_right = @corners.any(point => line.offset(point) < 0)
  if not (has_left and has_right) { return :missed }

  ring = @with_crossings(line) else return :off_lattice
  first = ring.find_where(point => line.offset(point) == 0) else panic("the line goes in")
  last = ring.find_last_where(point => line.offset(point) == 0) else panic("the line comes out")
  inner = Polygon { corners: ring[first..last + 1] }
  outer = Polygon { corners: ring[last..] + ring[..first + 1] }
  if line.offset(ring[first + 1]) > 0 { :parts(inner, outer) } else { :parts(outer, inner) }
}
