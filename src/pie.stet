// The two shapes of pie, and the places on their rims.
import ./geometry { Line, Point, Polygon, reach }

// The hexagon's axes are 60° apart, which puts its corners on the lattice. `slant` is twice the
// cosine of the angle between the axes.
pub table Pie | sides: Int | slant: Int | title: Str {
  square      | 4          | 0          | "square"
  hexagon     | 6          | 1          | "regular hexagon"
}

// A place on the rim is a number of twelfths of a side, counted counterclockwise from the left end
// of the bottom side. Twelfths take in halves, thirds and quarters.
pub const places_per_side = 12

// A way to pick the pie up and put it back: a left-right flip or none, and then a number of turns
// by one side each.
pub data Motion { turns: Int, is_flipped: Bool = false }

fn lattice_polygon(corners: [(Int, Int)]) -> Polygon {
  Polygon { corners: corners.map(((x, y)) => Point { x: x * reach, y: y * reach }) }
}

const square_outline = lattice_polygon([(-1, -1), (1, -1), (1, 1), (-1, 1)])
const hexagon_outline = lattice_polygon([(0, -1), (1, -1), (1, 0), (0, 1), (-1, 1), (-1, 0)])

pub fn Pie.outline(self) -> read Polygon {
  claim geometry.is_convex(result.corners)

  match self {
    :square => square_outline
    :hexagon => hexagon_outline
  }
}

pub fn Pie.area(self) -> Int { @outline().area() }

pub fn Pie.places(self) -> Int { @sides * places_per_side }

// Brings any count of places back onto the first lap of the rim.
pub fn Pie.wrap(self, place: Int) -> Int { place.floor_mod(@places()) }

pub fn Pie.point_at(self, place: Int) -> Point {
  side = @outline().edge(place.floor_div(places_per_side))
  geometry.between(side.from, side.to, place.floor_mod(places_per_side), places_per_side)
    else panic("a twelfth of a side is on the lattice")
}

// The stretch of one side that starts at a place, and is some number of places long.
pub fn Pie.stretch(self, place: Int, length: Int) -> Line {
  require 0 <= place < @places(), 0 < length <= places_per_side - place % places_per_side
  claim result.from == @point_at(place) and result.to == @point_at(place + length)
  claim @squared_length(result) * places_per_side * places_per_side
    == length * length * @squared_length(@outline().edge(0))

  line = Line { from: @point_at(place), to: @point_at(place + length) }
  spec side = @outline().edge(place / places_per_side)
  prove is_part_of(line, side, length)
  prove @squared_length(side) == @squared_length(@outline().edge(0))
  line
}

// Whether a line runs the same way as a side, for this many twelfths of its length.
spec fn is_part_of(line: Line, side: Line, twelfths: Int) -> Bool {
  12 * (line.to.x - line.from.x) == twelfths * (side.to.x - side.from.x)
    and 12 * (line.to.y - line.from.y) == twelfths * (side.to.y - side.from.y)
}

// How many places along the side a place is, or none if it's not on that side. A corner is on two.
pub fn Pie.along(self, side: Int, place: Int) -> Int? {
  distance = @wrap(place - side * places_per_side)
  if distance <= places_per_side { distance } else { none }
}

pub fn Pie.squared_length(self, line: Line) -> Int {
  across = line.to.x - line.from.x
  up = line.to.y - line.from.y
  across * across + up * up + @slant * across * up
}

pub fn Pie.motions(self) -> List<Motion> {
  List.filled_by(2 * @sides, index => Motion { turns: index / 2, is_flipped: index % 2 == 1 })
}

pub fn Pie.move_place(self, motion: Motion, place: Int) -> Int {
  flipped = if motion.is_flipped { places_per_side - place } else { place }
  @wrap(flipped + motion.turns * places_per_side)
}

// The point has to be in the pie.
pub fn Pie.move_point(self, motion: Motion, point: Point) -> Point {
  var moved = point
  if motion.is_flipped { moved.x = -point.x - @slant * point.y }
  for _ in 0..motion.turns { moved = Point { x: -moved.y, y: moved.x + @slant * moved.y } }
  moved
}

test "every side is as long as the first" {
  pie = each(Pie.all)
  lengths = pie.outline().edges().map(side => pie.squared_length(side))
  expect lengths.size == pie.sides and lengths.all(length => length == lengths[0])
}

test "a motion takes a place and its point to the same spot" {
  pie = each(Pie.all)
  for motion in pie.motions() {
    for place in 0..pie.places() {
      expect pie.point_at(pie.move_place(motion, place))
        == pie.move_point(motion, pie.point_at(place))
    }
  }
}

test "a corner is on two sides" {
  expect Pie.square.along(0, 0) == 0 and Pie.square.along(3, 0) == 12
  expect Pie.square.along(1, 0) is none
}
