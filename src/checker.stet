// Checks an explanation against its figure, without trusting the search that found it. No puzzle is
// made without this check.
import ./explanation { Explanation, shaded_triangles }
import ./fraction { Fraction }
import ./geometry { Polygon }
import ./plans { Move }
import ./regions { RegionSet, SlicedPie }
import ./ruler

// Whether every step is true of the figure, and the last one gives this answer for this shading.
pub fn shows(
  explanation: Explanation,
  sliced: SlicedPie,
  shaded: RegionSet,
  answer: Fraction,
) -> Bool {
  match explanation {
    :by_triangles(triangles) => {
      is_tiling(triangles, sliced)
        and Fraction(shaded_triangles(triangles, sliced, shaded).size, triangles.size) == answer
    }
    :by_pieces(plan) => {
      var tally = plan.start(sliced)
      for move in plan.moves {
        if not is_fair(move, tally.regions, sliced) { return false }
        tally = tally.after(sliced.figure.pie, move)
      }

      tally.regions == shaded and tally.share == answer
    }
  }
}

// Whether these are identical triangles that fill the pie, with no overlap and none across a cut.
fn is_tiling(triangles: [Polygon], sliced: SlicedPie) -> Bool {
  pie = sliced.figure.pie
  side_lengths =
    triangles.map(shape => shape.edges().map(edge => pie.squared_length(edge)).sorted())
  side_lengths.all(lengths => lengths.size == 3 and lengths == side_lengths[0])
    and triangles.all(triangle => sliced.regions.any(region => region.covers(triangle)))
    and triangles.sum(triangle => triangle.area()) == pie.area()
    and every i in 0..triangles.size { triangles[..i].all(other => are_apart(triangles[i], other)) }
}

// Two convex shapes don't overlap if one is wholly outside an edge of the other.
fn are_apart(a: Polygon, b: Polygon) -> Bool { is_beyond(a, b) or is_beyond(b, a) }

fn is_beyond(shape: Polygon, other: Polygon) -> Bool {
  other.edges().any(edge => shape.corners.all(point => edge.offset(point) <= 0))
}

// Whether the pieces have the stated measures and size, and each is there to remove or free to add.
fn is_fair(move: Move, held: RegionSet, sliced: SlicedPie) -> Bool {
  pie = sliced.figure.pie
  stated = move.group.measure.share(pie)
  available = if move.is_removal { held } else { ~held }
  var used: RegionSet = 0
  for piece in move.group.pieces {
    if piece.measure() != move.group.measure or not ruler.confirms(sliced.figure, piece) {
      return false
    }

    inside = sliced.regions_inside(piece.shape())
    if Fraction(piece.shape().area(), pie.area()) != stated or sliced.share(inside) != stated {
      return false
    }

    if (inside & ~available) != 0 or (inside & used) != 0 { return false }
    used |= inside
  }

  used == move.group.regions
}
