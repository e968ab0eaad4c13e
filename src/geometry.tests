fn at(x: Coordinate, y: Coordinate) -> Point { Point { x, y } }

const box = Polygon { corners: [at(0, 0), at(12, 0), at(12, 12), at(0, 12)] }

expect box.area() == 2 * 144

test "a cut from a corner to a midpoint takes off a quarter" {
  :parts(left, right) = box.split(Line { from: at(0, 0), to: at(12, 6) }) else panic("no split")
  expect right.corners == [at(0, 0), at(12, 0), at(12, 6)]
  expect left.corners == [at(12, 6), at(12, 12), at(0, 12), at(0, 0)]
  expect 4 * right.area() == box.area()
  expect box.covers(left) and not left.covers(box) and not left.covers(right)
}

test "a line along an edge, through one corner or outside misses" {
  expect box.split(Line { from: at(0, 0), to: at(5, 0) }) == :missed
  expect box.split(Line { from: at(-1, 1), to: at(1, -1) }) == :missed
  expect box.split(Line { from: at(20, 0), to: at(20, 1) }) == :missed
}

test "a crossing between lattice points isn't rounded" {
  expect box.split(Line { from: at(0, 0), to: at(5, 1) }) == :off_lattice
}

type Small = Int where -6 <= it <= 6

test "each part stays on its own side of the line" (a: (Small, Small), b: (Small, Small)) {
  big = Polygon {
    corners: [at(-reach, -reach), at(reach, -reach), at(reach, reach), at(-reach, reach)],
  }

  unit = reach / 6
  line = Line { from: at(a.0 * unit, a.1 * unit), to: at(b.0 * unit, b.1 * unit) }
  split = big.split(line)
  expect split != :off_lattice
  if split is :parts(left, right) {
    expect left.corners.all(point => line.offset(point) >= 0)
    expect right.corners.all(point => line.offset(point) <= 0)
    expect left.area() > 0 and right.area() > 0 and left.area() + right.area() == big.area()
  }
}
