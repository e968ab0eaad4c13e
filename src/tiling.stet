// Looks for a way to divide every region into copies of one triangle, so that a share can be found
// by counting.
import ./fraction { Fraction }
import ./geometry { Coordinate, Line, Point, Polygon }
import ./pie { Pie }
import ./regions { SlicedPie }

// More than this are a chore to count. It's enough for a hexagon with its sides in thirds.
const max_triangles = 54

// A triangle's size and shape, wherever it lies and whichever way up.
data Tile { squared_sides: List<Int>, area: Int }

fn tile_of(pie: Pie, shape: Polygon) -> Tile {
  Tile {
    squared_sides: shape.edges().map(edge => pie.squared_length(edge)).sorted(),
    area: shape.area(),
  }
}

// Returns identical triangles that fill the pie and cross no cut, trying the largest tiles first.
pub fn find(sliced: SlicedPie) -> List<Polygon>? {
  if sliced.common_denominator() > max_triangles { return none }
  for tile in likely_tiles(sliced) {
    var search = Search { pie: sliced.figure.pie, tile }
    if search.fill_all(sliced.regions) is some(triangles) { return triangles }
  }

  none
}

// Returns a hexagon's plain grid of 6, 24 or 54 equilateral triangles, if every cut follows one.
// `find` can miss that, since no region need have a corner that gives its triangle.
pub fn plain_grid(sliced: SlicedPie) -> List<Polygon>? {
  pie = sliced.figure.pie
  if pie != :hexagon { return none }
  side = pie.outline().edge(0)
  for parts in 1..=3 {
    corners = [side.from, side.to, geometry.center].map(point => {
      geometry.between(side.from, point, 1, parts) else panic("the grid is on the lattice")
    })

    var search = Search { pie, tile: tile_of(pie, Polygon { corners }) }
    if sliced.common_area() % search.tile.area != 0 { continue }
    if search.fill_all(sliced.regions) is some(triangles) { return triangles }
  }

  none
}

// The triangles that can be snipped off a region's corner, by taking all, a half, a third or a
// quarter of each edge, and whose area goes evenly into every region's.
fn likely_tiles(sliced: SlicedPie) -> List<Tile> {
  pie = sliced.figure.pie
  common_area = sliced.common_area()
  var tiles = Set<Tile>()
  for region in sliced.regions {
    for index, corner in region.corners {
      for ahead in first_marks(corner, region.corner(index + 1)) {
        for behind in first_marks(corner, region.corner(index - 1)) {
          snip = Polygon { corners: [corner, ahead, behind] }
          if common_area % snip.area() == 0 and pie.area() / snip.area() <= max_triangles {
            tiles.add(tile_of(pie, snip))
          }
        }
      }
    }
  }

  // Of two with the same area, the less skinny one is easier to see.
  tiles.keys().sorted_by(tile => (-tile.area, tile.squared_sides[2]))
}

fn first_marks(from: Point, to: Point) -> List<Point> {
  [1, 2, 3, 4].filter_map(parts => geometry.between(from, to, 1, parts))
}

type Search { pie: Pie, tile: Tile, dead_ends: Set<Polygon> = Set() }

fn Search.fill_all(edit self, shapes: [Polygon]) -> List<Polygon>? {
  var triangles = List<Polygon>()
  for shape in shapes { triangles.append(try @fill(shape)) }
  triangles
}

// Some tile has to lie along the start of any edge. This tries each way that it could, cuts the
// shape right across along one of that tile's other sides, and fills the two parts. So it misses a
// pattern that no straight line runs through, which would be hard to see anyway.
fn Search.fill(edit self, given: Polygon) -> List<Polygon>? {
  if given.area() == @tile.area {
    return if tile_of(@pie, given) == @tile { [given] } else { none }
  }

  shape = from_longest_edge(@pie, given)
  if @dead_ends.has(shape) { return none }
  for (smaller, larger) in @splits(shape) {
    if @fill_all([smaller, larger]) is some(triangles) { return triangles }
  }

  @dead_ends.add(shape)
  none
}

// Starting from the same edge gives regions of the same shape the same pattern.
fn from_longest_edge(pie: Pie, shape: Polygon) -> Polygon {
  lengths = shape.edges().map(edge => pie.squared_length(edge))
  laps = List.filled_by(lengths.size, start => lengths[start..] + lengths[..start])
  start = laps.find_max_by(lap => lap[..]) else panic("a polygon has edges")
  Polygon { corners: shape.corners[start..] + shape.corners[..start] }
}

// The splits that leave room for a whole number of tiles on each side, with the most even first.
fn Search.splits(self, shape: Polygon) -> List<(Polygon, Polygon)> {
  var splits = List<(Polygon, Polygon)>()
  for (base, near, far) in [(0, 1, 2), (0, 2, 1), (1, 0, 2), (1, 2, 0), (2, 0, 1), (2, 1, 0)] {
    sides = @tile.squared_sides
    placed = @lay(shape.edge(0), sides[base], sides[near], sides[far]) else continue
    if not shape.covers(placed) { continue }
    for line in [placed.edge(1), placed.edge(2)] {
      :parts(left, right) = shape.split(line) else continue
      if left.area() % @tile.area != 0 { continue }
      splits.push_unique(if left.area() <= right.area() { (left, right) } else { (right, left) })
    }
  }

  splits.sorted_by(split => -split.0.area())
}

// Lays the tile at the start of an edge, given the squares of its side along the edge, of its other
// side from that start, and of its third side. Returns none if it's too long or off the lattice.
fn Search.lay(self, edge: Line, base: Int, near: Int, far: Int) -> Polygon? {
  squared = Fraction(base, @pie.squared_length(edge))
  part = try exact_root(squared.numerator)
  whole = try exact_root(squared.denominator)
  if part > whole { return none }
  end = try geometry.between(edge.from, edge.to, part, whole)

  // The law of cosines gives the apex's dot product with the base, and the area gives its cross
  // product. Those are two linear equations, which this solves.
  across = i128(end.x - edge.from.x)
  up = i128(end.y - edge.from.y)
  double_dot = base + near - far
  x = try moved(
    edge.from.x,
    across * double_dot - (2 * up + @pie.slant * across) * @tile.area,
    2 * base,
  )
  y = try moved(
    edge.from.y,
    up * double_dot + (2 * across + @pie.slant * up) * @tile.area,
    2 * base,
  )
  Polygon { corners: [edge.from, end, Point { x, y }] }
}

fn exact_root(square: Int) -> Int? {
  root = square.isqrt()
  if root * root == square { root } else { none }
}

fn moved(start: Coordinate, numerator: i128, denominator: Int) -> Coordinate? {
  if numerator % denominator != 0 { return none }
  Coordinate.of(start + Int(numerator / denominator))
}
