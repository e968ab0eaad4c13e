// Exact plane geometry on a fine lattice. Nothing here is rounded: a crossing that falls between
// lattice points is reported as such.
//
// The lattice's axes needn't be at right angles, since slanting a picture changes no share of its
// area. Only lengths depend on the slant, so those are measured by the pie.

// This is 16 × 27 × 25 × 7 × 11 × 13, so that most crossings of cuts land on the lattice.
pub const reach = 10_810_800

pub type Coordinate = Int where -reach <= it <= reach
pub data Point { x: Coordinate, y: Coordinate }

// An endless line, which runs in the direction from one point to the other.
pub data Line { from: Point, to: Point }

// A convex polygon, with its corners listed counterclockwise.
pub data Polygon { corners: List<Point> } where corners.size >= 3

pub type Split =
  | missed  // The line doesn't pass through the inside.
  | off_lattice
  | parts(Polygon, Polygon)

pub const center = Point { x: 0, y: 0 }

// Positive if the point is left of the line, and zero if it's on it. It's in proportion to the
// distance, being twice the area of the triangle that the three points make.
pub fn Line.offset(self, point: Point) -> Int {
  (@to.x - @from.x) * (point.y - @from.y) - (@to.y - @from.y) * (point.x - @from.x)
}

// Whether the two points are on opposite sides, with neither on the line.
pub fn Line.separates(self, a: Point, b: Point) -> Bool {
  @offset(a).sign() * @offset(b).sign() < 0
}

// Returns the point that's `part / whole` of the way from a to b, if that's on the lattice.
pub fn between(a: Point, b: Point, part: Int, whole: Int) -> Point? {
  require 0 <= part <= whole, whole > 0
  claim if result is some(point) {
    whole * (point.x - a.x) == part * (b.x - a.x) and whole * (point.y - a.y) == part * (b.y - a.y)
  }

  claim if result is some(point) { wedge(a, point) + wedge(point, b) == wedge(a, b) }

  across = i128(b.x - a.x) * part
  up = i128(b.y - a.y) * part
  if across % whole != 0 or up % whole != 0 { return none }
  Point { x: a.x + Int(across / whole), y: a.y + Int(up / whole) }
}

// Returns where the line crosses the way from a to b, if that's on the lattice.
pub fn Line.crossing(self, a: Point, b: Point) -> Point? {
  require @separates(a, b)
  claim if result is some(point) { wedge(a, point) + wedge(point, b) == wedge(a, b) }

  before = @offset(a).abs()
  between(a, b, before, before + @offset(b).abs())
}

// Counts round the polygon, so any index will do.
pub fn Polygon.corner(self, index: Int) -> Point { @corners[index.floor_mod(@corners.size)] }

pub fn Polygon.edge(self, index: Int) -> Line {
  Line { from: @corner(index), to: @corner(index + 1) }
}

pub fn Polygon.edges(self) -> List<Line> { List.filled_by(@corners.size, index => @edge(index)) }

fn cross(a: Point, b: Point) -> Int { a.x * b.y - a.y * b.x }

spec fn wedge(a: Point, b: Point) -> Int { a.x * b.y - a.y * b.x }

// The area that a line from the center sweeps as its end follows a path.
spec fn swept(path: [Point]) -> Int {
  if path.size < 2 { return 0 }
  swept(path[..path.size - 1]) + wedge(path[path.size - 2], path[path.size - 1])
}

// The area inside a ring of corners, as claims speak of it.
pub spec fn enclosed(ring: [Point]) -> Int {
  if ring.size == 0 { 0 } else { swept(ring) + wedge(ring[ring.size - 1], ring[0]) }
}

// The area by the shoelace formula. Its unit is half a lattice cell, which keeps it whole.
pub fn Polygon.area(self) -> Int {
  claim result == enclosed(@corners)

  var total = cross(@corners[@corners.size - 1], @corners[0])
  for index in 1..@corners.size { total += cross(@corners[index - 1], @corners[index]) }

  total
}

// Whether all of `inner` is inside this polygon or on its edge.
pub fn Polygon.covers(self, inner: Polygon) -> Bool {
  every index in 0..@corners.size { inner.corners.all(point => @edge(index).offset(point) >= 0) }
}

// Returns the corners with the line's crossings put in between, or none if one is off the lattice.
fn Polygon.with_crossings(self, line: Line) -> List<Point>? {
  claim if result is some(ring) { enclosed(ring) == enclosed(@corners) }

  var ring = List<Point>()
  for index, corner in @corners {
    invariant if index == 0 {
      ring.size == 0
    } else {
      ring.size > 0
        and ring[0] == @corners[0]
        and swept(ring) + wedge(ring[ring.size - 1], @corners[index % @corners.size])
          == swept(@corners[..index]) + wedge(@corners[index - 1], @corners[index % @corners.size])
    }

    ring.push(corner)
    next = @corner(index + 1)
    if line.separates(corner, next) { ring.push(try line.crossing(corner, next)) }
  }

  ring
}

// Cuts the polygon in two. The part that's left of the line comes first.
pub fn Polygon.split(self, line: Line) -> Split {
  claim if result is :parts(left, right) {
    enclosed(left.corners) + enclosed(right.corners) == enclosed(@corners)
  }

  has_left = @corners.any(point => line.offset(point) > 0)
  has_right = @corners.any(point => line.offset(point) < 0)
  if not (has_left and has_right) { return :missed }

  ring = @with_crossings(line) else return :off_lattice
  first = ring.find_where(point => line.offset(point) == 0) else panic("the line goes in")
  last = ring.find_last_where(point => line.offset(point) == 0) else panic("the line comes out")
  inner = Polygon { corners: ring[first..last + 1] }
  outer = Polygon { corners: ring[last..] + ring[..first + 1] }
  proof chord_keeps_area(ring, first, last)
  if line.offset(ring[first + 1]) > 0 { :parts(inner, outer) } else { :parts(outer, inner) }
}

// The two parts run along the chord in opposite directions, so it cancels out.
proof fn chord_keeps_area(ring: [Point], first: Int, last: Int) {
  require 0 <= first <= last < ring.size
  claim enclosed(ring[first..last + 1]) + enclosed(ring[last..] + ring[..first + 1])
    == enclosed(ring)

  swept_joined(ring[last..], ring[..first + 1])
}

proof fn swept_joined(a: [Point], b: [Point]) {
  require a.size > 0, b.size > 0
  claim swept(a + b) == swept(a) + wedge(a[a.size - 1], b[0]) + swept(b)
}
