// Exact plane geometry on a fine lattice. Nothing here is rounded: a crossing that falls between
// lattice points is reported as such.
//
// The lattice's axes needn't be at right angles, since slanting a picture changes no share of its
// area. Only lengths depend on the slant, so those are measured by the pie.
part proofs/geometry

// This is 16 × 27 × 25 × 7 × 11 × 13, so that most crossings of cuts land on the lattice.
pub const reach = 10_810_800

pub type Coordinate = Int where -reach <= it <= reach
pub data Point { x: Coordinate, y: Coordinate }

// An endless line, which runs in the direction from one point to the other.
pub data Line { from: Point, to: Point }

// A convex polygon, with its corners listed counterclockwise.
pub data Polygon { corners: List<Point> } where corners.size >= 3

pub type Split =
  | missed  // The line doesn't pass through the inside.
  | off_lattice
  | parts(Polygon, Polygon)

pub const center = Point { x: 0, y: 0 }

// Positive if the point is left of the line, and zero if it's on it. It's in proportion to the
// distance, being twice the area of the triangle that the three points make.
pub fn Line.offset(self, point: Point) -> Int {
  claim result == turn(@from, @to, point)

  (@to.x - @from.x) * (point.y - @from.y) - (@to.y - @from.y) * (point.x - @from.x)
}

// Whether the two points are on opposite sides, with neither on the line.
pub fn Line.separates(self, a: Point, b: Point) -> Bool {
  claim result == are_across(self, a, b)

  @offset(a).sign() * @offset(b).sign() < 0
}

// Returns the point that's `part / whole` of the way from a to b, if that's on the lattice.
pub fn between(a: Point, b: Point, part: Int, whole: Int) -> Point? {
  require 0 <= part <= whole, whole > 0
  claim if result is some(point) {
    whole * (point.x - a.x) == part * (b.x - a.x) and whole * (point.y - a.y) == part * (b.y - a.y)
  }

  claim if result is some(point) { wedge(a, point) + wedge(point, b) == wedge(a, b) }

  across = i128(b.x - a.x) * part
  up = i128(b.y - a.y) * part
  if across % whole != 0 or up % whole != 0 { return none }
  Point { x: a.x + Int(across / whole), y: a.y + Int(up / whole) }
}

// Returns where the line crosses the way from a to b, if that's on the lattice.
pub fn Line.crossing(self, a: Point, b: Point) -> Point? {
  require @separates(a, b)
  claim if result is some(point) { wedge(a, point) + wedge(point, b) == wedge(a, b) }
  claim if result is some(point) { turn(@from, @to, point) == 0 and is_between(point, a, b) }

  before = @offset(a).abs()
  whole = before + @offset(b).abs()
  point = try between(a, b, before, whole)
  proof turn_is_linear(@from, @to, point, a, b, before, whole)
  proof mix_is_between(point, a, b, before, whole)
  point
}

// Counts round the polygon, so any index will do.
pub fn Polygon.corner(self, index: Int) -> Point { @corners[index.floor_mod(@corners.size)] }

pub fn Polygon.edge(self, index: Int) -> Line {
  Line { from: @corner(index), to: @corner(index + 1) }
}

pub fn Polygon.edges(self) -> List<Line> { List.filled_by(@corners.size, index => @edge(index)) }

fn cross(a: Point, b: Point) -> Int { a.x * b.y - a.y * b.x }

spec fn wedge(a: Point, b: Point) -> Int { a.x * b.y - a.y * b.x }

// The area that a line from the center sweeps as its end follows a path.
spec fn swept(path: [Point]) -> Int {
  if path.size < 2 { return 0 }
  swept(path[..path.size - 1]) + wedge(path[path.size - 2], path[path.size - 1])
}

// The area inside a ring of corners, as claims speak of it.
pub spec fn enclosed(ring: [Point]) -> Int {
  if ring.size == 0 { 0 } else { swept(ring) + wedge(ring[ring.size - 1], ring[0]) }
}

// Positive if going from a to b and on to c turns left, and zero if the three are in line.
pub spec fn turn(a: Point, b: Point, c: Point) -> Int {
  opaque
  wedge(a, b) + wedge(b, c) + wedge(c, a)
}

// Any three corners, taken in order, turn left. So the ring goes round just once, counterclockwise,
// and has no dent, no crossed edges and no corner to spare.
pub spec fn is_convex(ring: [Point]) -> Bool {
  every i in 0..ring.size {
    every j in i + 1..ring.size {
      every k in j + 1..ring.size { turn(ring[i], ring[j], ring[k]) > 0 }
    }
  }
}

// No corner is to the right of the line that runs from a to b.
pub spec fn is_left_of(ring: [Point], a: Point, b: Point) -> Bool {
  every corner in ring { turn(a, b, corner) >= 0 }
}

// One ring is inside another if it's on the same side of every line that the other is beside.
pub spec fn is_within(inner: [Point], outer: [Point]) -> Bool {
  every a: Point {
    every b: Point {
      if is_left_of(outer, a, b) { is_left_of(inner, a, b) }
    }
  }
}

// The shoelace formula can give a negative area, but never for a convex ring.
pub proof fn convex_area_is_positive(ring: [Point]) {
  require ring.size >= 3, is_convex(ring)
  claim enclosed(ring) > 0

  spec last = ring.size - 1
  if last > 2 { convex_area_is_positive(ring[..last]) }
  prove enclosed(ring) == enclosed(ring[..last]) + turn(ring[0], ring[last - 1], ring[last])
}

// The area by the shoelace formula. Its unit is half a lattice cell, which keeps it whole.
pub fn Polygon.area(self) -> Int {
  claim result == enclosed(@corners)

  var total = cross(@corners[@corners.size - 1], @corners[0])
  for index in 1..@corners.size { total += cross(@corners[index - 1], @corners[index]) }

  total
}

// Whether all of `inner` is inside this polygon or on its edge.
pub fn Polygon.covers(self, inner: Polygon) -> Bool {
  every index in 0..@corners.size { inner.corners.all(point => @edge(index).offset(point) >= 0) }
}

// Returns the corners with the line's crossings put in between, or none if one is off the lattice.
fn Polygon.with_crossings(self, line: Line) -> List<Point>? {
  claim if result is some(ring) { enclosed(ring) == enclosed(@corners) }
  claim if result is some(ring) { is_within(ring, @corners) }
  claim if result is some(ring) and is_convex(@corners) { is_convex_but_for(line, ring) }

  var ring = List<Point>()
  spec var stops: [Int] = []
  for index, corner in @corners {
    invariant if index == 0 {
      ring.size == 0
    } else {
      ring.size > 0
        and ring[0] == @corners[0]
        and swept(ring) + wedge(ring[ring.size - 1], @corners[index % @corners.size])
          == swept(@corners[..index]) + wedge(@corners[index - 1], @corners[index % @corners.size])
    }

    invariant follows(@corners, line, ring, stops, 2 * index)

    ring.push(corner)
    spec stops = stops + [2 * index]
    next = @corner(index + 1)
    if line.separates(corner, next) {
      ring.push(try line.crossing(corner, next))
      spec stops = stops + [2 * index + 1]
    }
  }

  proof crossings_keep_shape(@corners, line, ring, stops)
  ring
}

// Cuts the polygon in two. The part that's left of the line comes first.
pub fn Polygon.split(self, line: Line) -> Split {
  claim if result is :parts(left, right) {
    enclosed(left.corners) + enclosed(right.corners) == enclosed(@corners)
  }

  claim if result is :parts(left, right) and is_convex(@corners) {
    line.from != line.to
      and is_convex(left.corners)
      and is_within(left.corners, @corners)
      and is_convex(right.corners)
      and is_within(right.corners, @corners)
      and is_left_of(left.corners, line.from, line.to)
      and is_left_of(right.corners, line.to, line.from)
  }

  claim (result is :missed)
    == (is_left_of(@corners, line.from, line.to) or is_left_of(@corners, line.to, line.from))

  proof reversing_swaps_sides(line.from, line.to)
  has_left = @corners.any(point => line.offset(point) > 0)
  has_right = @corners.any(point => line.offset(point) < 0)
  if not (has_left and has_right) { return :missed }

  ring = @with_crossings(line) else return :off_lattice
  first = ring.find_where(point => line.offset(point) == 0) else panic("the line goes in")
  last = ring.find_last_where(point => line.offset(point) == 0) else panic("the line comes out")
  inner = Polygon { corners: ring[first..last + 1] }
  outer = Polygon { corners: ring[last..] + ring[..first + 1] }
  proof chord_keeps_area(ring, first, last)
  proof if is_convex(@corners) { chord_keeps_shape(ring, line, first, last) }
  if line.offset(ring[first + 1]) > 0 { :parts(inner, outer) } else { :parts(outer, inner) }
}
