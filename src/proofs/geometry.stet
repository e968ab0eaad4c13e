// Why splitting a convex polygon gives two convex parts, one on each side of the line.
part of geometry

// The two parts run along the chord in opposite directions, so it cancels out.
proof fn chord_keeps_area(ring: [Point], first: Int, last: Int) {
  require 0 <= first <= last < ring.size
  claim enclosed(ring[first..last + 1]) + enclosed(ring[last..] + ring[..first + 1])
    == enclosed(ring)

  swept_joined(ring[last..], ring[..first + 1])
}

proof fn swept_joined(a: [Point], b: [Point]) {
  require a.size > 0, b.size > 0
  claim swept(a + b) == swept(a) + wedge(a[a.size - 1], b[0]) + swept(b)
}

proof fn turn_rotates(a: Point, b: Point, c: Point) {
  claim turn(a, b, c) == turn(b, c, a) and turn(a, b, c) == turn(c, a, b)
  claim turn(a, b, c) == -turn(a, c, b)
}

proof fn reversing_swaps_sides(a: Point, b: Point) {
  claim every point: Point { turn(b, a, point) == -turn(a, b, point) }
  claim if a == b {
    every point: Point { turn(a, b, point) == 0 }
  }
}

spec fn are_across(line: Line, a: Point, b: Point) -> Bool {
  at_a = turn(line.from, line.to, a)
  at_b = turn(line.from, line.to, b)
  (at_a > 0 and at_b < 0) or (at_a < 0 and at_b > 0)
}

spec fn is_mix(point: Point, a: Point, b: Point, part: Int, whole: Int) -> Bool {
  whole * (point.x - a.x) == part * (b.x - a.x) and whole * (point.y - a.y) == part * (b.y - a.y)
}

proof fn turn_is_linear(
  from: Point,
  to: Point,
  point: Point,
  a: Point,
  b: Point,
  part: Int,
  whole: Int,
) {
  require is_mix(point, a, b, part, whole)
  claim whole * turn(from, to, point)
    == (whole - part) * turn(from, to, a) + part * turn(from, to, b)
}

// If two numbers aren't negative, nor is a mix of them, and it's zero only if both are.
spec fn has_sign_of(mixed: Int, a: Int, b: Int) -> Bool {
  if a >= 0 and b >= 0 { mixed >= 0 and (mixed > 0) == (a > 0 or b > 0) } else { true }
}

// The point is partway from a to b, as far as the sides of any line can tell.
spec fn is_between(point: Point, a: Point, b: Point) -> Bool {
  opaque
  every from: Point {
    every to: Point {
      has_sign_of(turn(from, to, point), turn(from, to, a), turn(from, to, b))
    }
  }
}

proof fn mix_is_between(point: Point, a: Point, b: Point, part: Int, whole: Int) {
  require 0 < part < whole, is_mix(point, a, b, part, whole)
  claim is_between(point, a, b)

  prove every from: Point {
    every to: Point {
      has_sign_of(turn(from, to, point), turn(from, to, a), turn(from, to, b))
    }
  } by {
    turn_is_linear(from, to, point, a, b, part, whole)
  }
}

// Stops count half edges round a ring. An even one is a corner, and an odd one is where the line
// crosses an edge.
spec fn is_at_stop(corners: [Point], line: Line, point: Point, stop: Int) -> Bool {
  opaque
  if stop < 0 or stop >= 2 * corners.size { return false }
  if stop % 2 == 0 { return point == corners[stop / 2] }
  from = corners[stop / 2]
  to = corners[lapped(corners, stop / 2 + 1)]
  is_between(point, from, to) and are_across(line, from, to)
}

spec fn lapped(corners: [Point], index: Int) -> Int {
  if index == corners.size { 0 } else { index }
}

// The ring's points are at these stops, which rise and come before `end`.
spec fn follows(corners: [Point], line: Line, ring: [Point], stops: [Int], end: Int) -> Bool {
  stops.size == ring.size
    and every i in 0..ring.size {
      stops[i] < end and is_at_stop(corners, line, ring[i], stops[i])
    }
    and every i in 0..ring.size {
      every j in i + 1..ring.size { stops[i] < stops[j] }
    }
}

spec fn turns_or_straddles(line: Line, a: Point, b: Point, c: Point) -> Bool {
  turn(a, b, c) > 0 or are_across(line, a, b) or are_across(line, b, c) or are_across(line, a, c)
}

// A crossing is in line with the ends of its edge, but those are on opposite sides of the line.
spec fn is_convex_but_for(line: Line, ring: [Point]) -> Bool {
  every i in 0..ring.size {
    every j in i + 1..ring.size {
      every k in j + 1..ring.size { turns_or_straddles(line, ring[i], ring[j], ring[k]) }
    }
  }
}

proof fn crossings_keep_shape(corners: [Point], line: Line, ring: [Point], stops: [Int]) {
  require corners.size >= 3, follows(corners, line, ring, stops, 2 * corners.size)
  claim is_within(ring, corners)
  claim if is_convex(corners) { is_convex_but_for(line, ring) }

  if is_convex(corners) {
    prove every i in 0..ring.size {
      every j in i + 1..ring.size {
        every k in j + 1..ring.size { turns_or_straddles(line, ring[i], ring[j], ring[k]) }
      }
    } by {
      stops_turn(corners, line, ring[i], stops[i], ring[j], stops[j], ring[k], stops[k])
    }
  }
}

proof fn between_has_sign(from: Point, to: Point, point: Point, a: Point, b: Point) {
  require is_between(point, a, b)
  claim has_sign_of(turn(from, to, point), turn(from, to, a), turn(from, to, b))
}

// Stops in order never turn right, and only go straight on if they're on one edge.
spec fn turns_as_stops(turned: Int, size: Int, r: Int, s: Int, t: Int) -> Bool {
  is_one_edge = (r % 2 == 0 and t == r + 2) or (r == 0 and s == 2 * size - 2)
  turned > 0 or (turned == 0 and is_one_edge)
}

// Corners in order never turn right, and only go straight on if two are the same.
spec fn corners_turn(corners: [Point], i: Int, j: Int, k: Int, turned: Int) -> Bool {
  turned > 0 or (turned == 0 and not (i < j < k and k - i < corners.size))
}

proof fn corner_turns(corners: [Point], i: Int, j: Int, k: Int) {
  require is_convex(corners), 0 <= i <= j <= k <= corners.size, j < corners.size
  claim corners_turn(corners, i, j, k, turn(corners[i], corners[j], corners[lapped(corners, k)]))
}

// This goes from corners to stops one point at a time, starting with the last.
proof fn last_stop_turns(corners: [Point], i: Int, j: Int, c: Point, t: Int) {
  require corners.size >= 3, is_convex(corners), 0 <= i <= j, 2 * j <= t < 2 * corners.size
  require is_between(c, corners[t / 2], corners[lapped(corners, (t + 1) / 2)])
  claim turn(corners[i], corners[j], c) >= 0
  claim if i < j and 2 * j < t and not (i == 0 and j == corners.size - 1) {
    turn(corners[i], corners[j], c) > 0
  }

  corner_turns(corners, i, j, t / 2)
  corner_turns(corners, i, j, (t + 1) / 2)
}

proof fn last_two_stops_turn(corners: [Point], i: Int, b: Point, s: Int, c: Point, t: Int) {
  require corners.size >= 3, is_convex(corners), 0 <= 2 * i <= s < t < 2 * corners.size
  require is_between(b, corners[s / 2], corners[(s + 1) / 2])
  require is_between(c, corners[t / 2], corners[lapped(corners, (t + 1) / 2)])
  claim turn(corners[i], b, c) >= 0
  claim if 2 * i < s {
    turns_as_stops(turn(corners[i], b, c), corners.size, 2 * i, s, t)
  }

  last_stop_turns(corners, i, s / 2, c, t)
  last_stop_turns(corners, i, (s + 1) / 2, c, t)
  turn_rotates(corners[i], b, c)
  turn_rotates(corners[i], corners[s / 2], c)
  turn_rotates(corners[i], corners[(s + 1) / 2], c)
}

proof fn stops_turn(
  corners: [Point],
  line: Line,
  a: Point,
  r: Int,
  b: Point,
  s: Int,
  c: Point,
  t: Int,
) {
  require corners.size >= 3, is_convex(corners), r < s < t
  require is_at_stop(corners, line, a, r),
    is_at_stop(corners, line, b, s),
    is_at_stop(corners, line, c, t)
  claim turns_or_straddles(line, a, b, c)

  last_two_stops_turn(corners, r / 2, b, s, c, t)
  last_two_stops_turn(corners, (r + 1) / 2, b, s, c, t)
  between_has_sign(b, c, a, corners[r / 2], corners[(r + 1) / 2])
}

// A chord that lies along a line has the same two sides as the line, though maybe swapped.
proof fn chord_has_same_sides(line: Line, a: Point, b: Point, p: Point, q: Point) {
  require turn(line.from, line.to, a) == 0, turn(line.from, line.to, b) == 0
  claim turn(a, b, p) * turn(line.from, line.to, q) == turn(a, b, q) * turn(line.from, line.to, p)

  // This is true of any four points, and here its right side is zero.
  prove turn(a, b, p) * turn(line.from, line.to, q) - turn(a, b, q) * turn(line.from, line.to, p)
    == turn(p, q, b) * turn(line.from, line.to, a) - turn(p, q, a) * turn(line.from, line.to, b)
}

// Each of the ring's points is on the side that its place in the ring says.
proof fn chord_sorts_point(ring: [Point], line: Line, first: Int, last: Int, index: Int) {
  require is_convex_but_for(line, ring),
    0 <= first,
    first + 1 < last < ring.size,
    0 <= index < ring.size
  require turn(line.from, line.to, ring[first]) == 0, turn(line.from, line.to, ring[last]) == 0
  claim if index != first and index != last {
    if (first < index < last) == (turn(line.from, line.to, ring[first + 1]) > 0) {
      turn(line.from, line.to, ring[index]) >= 0
    } else {
      turn(line.from, line.to, ring[index]) <= 0
    }
  }

  spec a = ring[first]
  spec b = ring[last]
  turn_rotates(a, b, ring[first + 1])
  turn_rotates(a, b, ring[index])

  // The points between the chord's ends are to its right, and the others are to its left.
  prove if first < index < last { turn(a, b, ring[index]) < 0 }
  prove if index < first or last < index { turn(a, b, ring[index]) > 0 }
  chord_has_same_sides(line, a, b, ring[first + 1], ring[index])
}

spec fn is_beside(line: Line, ring: [Point], is_left: Bool) -> Bool {
  if is_left { is_left_of(ring, line.from, line.to) } else { is_left_of(ring, line.to, line.from) }
}

proof fn chord_keeps_shape(ring: [Point], line: Line, first: Int, last: Int) {
  require is_convex_but_for(line, ring), 0 <= first, first + 1 < last < ring.size
  require turn(line.from, line.to, ring[first]) == 0, turn(line.from, line.to, ring[last]) == 0

  spec inner = ring[first..last + 1]
  spec outer = ring[last..] + ring[..first + 1]
  spec is_inner_left = turn(line.from, line.to, ring[first + 1]) > 0
  claim is_beside(line, inner, is_inner_left) and is_beside(line, outer, not is_inner_left)
  claim is_convex(inner) and is_convex(outer)
  claim is_within(inner, ring) and is_within(outer, ring)

  reversing_swaps_sides(line.from, line.to)
  prove every index in 0..ring.size {
    if index != first and index != last {
      if (first < index < last) == is_inner_left {
        turn(line.from, line.to, ring[index]) >= 0
      } else {
        turn(line.from, line.to, ring[index]) <= 0
      }
    }
  } by {
    chord_sorts_point(ring, line, first, last, index)
  }

  prove is_beside(line, inner, is_inner_left) and is_beside(line, outer, not is_inner_left)
  prove every i in 0..outer.size {
    every j in i + 1..outer.size {
      every k in j + 1..outer.size { turn(outer[i], outer[j], outer[k]) > 0 }
    }
  } by {
    turn_rotates(outer[i], outer[j], outer[k])
  }
}
