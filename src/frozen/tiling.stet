// Frozen: seeds depend on whether this fills a pie, and printed cards show its patterns.
//
// Divides every region into copies of one triangle, so that a share can be found by counting. Its
// caller says which triangle to try.
import ../fraction { Fraction }
import ../geometry { Coordinate, Line, Point, Polygon }
import ../pie { Pie }
import ../regions { SlicedPie }

// A triangle's size and shape, wherever it lies and whichever way up.
pub data Tile { squared_sides: List<Int>, area: Int }

pub fn tile_of(pie: Pie, shape: Polygon) -> Tile {
  Tile {
    squared_sides: shape.edges().map(edge => pie.squared_length(edge)).sorted(),
    area: shape.area(),
  }
}

// Returns copies of the tile that fill the pie and cross no cut. Its area has to go evenly into
// every region's.
pub fn fill_with(tile: Tile, sliced: SlicedPie) -> List<Polygon>? {
  var search = Search { pie: sliced.figure.pie, tile }
  search.fill_all(sliced.regions)
}

type Search { pie: Pie, tile: Tile, dead_ends: Set<Polygon> = Set() }

fn Search.fill_all(edit self, shapes: [Polygon]) -> List<Polygon>? {
  var triangles = List<Polygon>()
  for shape in shapes { triangles.append(try @fill(shape)) }
  triangles
}

// Some tile has to lie along the start of any edge. This tries each way that it could, cuts the
// shape right across along one of that tile's other sides, and fills the two parts. So it misses a
// pattern that no straight line runs through, which would be hard to see anyway.
fn Search.fill(edit self, given: Polygon) -> List<Polygon>? {
  if given.area() == @tile.area {
    return if tile_of(@pie, given) == @tile { [given] } else { none }
  }

  shape = from_longest_edge(@pie, given)
  if @dead_ends.has(shape) { return none }
  for (smaller, larger) in @splits(shape) {
    if @fill_all([smaller, larger]) is some(triangles) { return triangles }
  }

  @dead_ends.add(shape)
  none
}

// Starting from the same edge gives regions of the same shape the same pattern.
fn from_longest_edge(pie: Pie, shape: Polygon) -> Polygon {
  lengths = shape.edges().map(edge => pie.squared_length(edge))
  laps = List.filled_by(lengths.size, start => lengths[start..] + lengths[..start])
  start = laps.find_max_by(lap => lap[..]) else panic("a polygon has edges")
  Polygon { corners: shape.corners[start..] + shape.corners[..start] }
}

// The splits that leave room for a whole number of tiles on each side, with the most even first.
fn Search.splits(self, shape: Polygon) -> List<(Polygon, Polygon)> {
  var splits = List<(Polygon, Polygon)>()
  for (base, near, far) in [(0, 1, 2), (0, 2, 1), (1, 0, 2), (1, 2, 0), (2, 0, 1), (2, 1, 0)] {
    sides = @tile.squared_sides
    placed = @lay(shape.edge(0), sides[base], sides[near], sides[far]) else continue
    if not shape.covers(placed) { continue }
    for line in [placed.edge(1), placed.edge(2)] {
      :parts(left, right) = shape.split(line) else continue
      if left.area() % @tile.area != 0 { continue }
      splits.push_unique(if left.area() <= right.area() { (left, right) } else { (right, left) })
    }
  }

  splits.sorted_by(split => -split.0.area())
}

// Lays the tile at the start of an edge, given the squares of its side along the edge, of its other
// side from that start, and of its third side. Returns none if it's too long or off the lattice.
fn Search.lay(self, edge: Line, base: Int, near: Int, far: Int) -> Polygon? {
  squared = Fraction(base, @pie.squared_length(edge))
  part = try exact_root(squared.numerator)
  whole = try exact_root(squared.denominator)
  if part > whole { return none }
  end = try geometry.between(edge.from, edge.to, part, whole)

  // The law of cosines gives the apex's dot product with the base, and the area gives its cross
  // product. Those are two linear equations, which this solves.
  across = i128(end.x - edge.from.x)
  up = i128(end.y - edge.from.y)
  double_dot = base + near - far
  x = try moved(
    edge.from.x,
    across * double_dot - (2 * up + @pie.slant * across) * @tile.area,
    2 * base,
  )
  y = try moved(
    edge.from.y,
    up * double_dot + (2 * across + @pie.slant * up) * @tile.area,
    2 * base,
  )
  Polygon { corners: [edge.from, end, Point { x, y }] }
}

fn exact_root(square: Int) -> Int? {
  root = square.isqrt()
  if root * root == square { root } else { none }
}

fn moved(start: Coordinate, numerator: i128, denominator: Int) -> Coordinate? {
  if numerator % denominator != 0 { return none }
  Coordinate.of(start + Int(numerator / denominator))
}
