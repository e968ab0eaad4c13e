// Why splitting every region by one more cut gives the regions that all those cuts make.
part of regions

// For each part, the index of the region that it came from.
spec data Origins { indexes: List<Int> }

spec fn are_split_from(regions: [Polygon], line: Line, parts: [Polygon], origins: [Int]) -> Bool {
  origins.size == parts.size
    and every i in 0..parts.size {
      0 <= origins[i] < regions.size and is_part_of(regions[origins[i]], line, parts[i])
    }
    and every i in 0..parts.size {
      every j in i + 1..parts.size {
        origins[i] < origins[j] or (origins[i] == origins[j] and divides(line, parts[i], parts[j]))
      }
    }
}

spec fn is_part_of(region: Polygon, line: Line, part: Polygon) -> Bool {
  is_convex(part.corners)
    and is_within(part.corners, region.corners)
    and (is_left_of(part.corners, line.from, line.to)
      or is_left_of(part.corners, line.to, line.from))
}

proof fn part_is_uncut(cuts: [Line], line: Line, pie: Polygon, region: Polygon, part: Polygon) {
  require is_uncut_part(cuts, pie, region), is_part_of(region, line, part)
  claim is_uncut_part(cuts + [line], pie, part)

  geometry.convex_area_is_positive(part.corners)
}

proof fn one_more_cut(
  cuts: [Line],
  line: Line,
  pie: Polygon,
  regions: [Polygon],
  parts: [Polygon],
) {
  require are_made_by(cuts, pie, regions)
  require any origins: Origins { are_split_from(regions, line, parts, origins.indexes) }
  claim are_made_by(cuts + [line], pie, parts)

  prove every origins: Origins {
    if are_split_from(regions, line, parts, origins.indexes) {
      are_made_by(cuts + [line], pie, parts)
    }
  } by {
    follow_origins(cuts, line, pie, regions, parts, origins.indexes)
  }
}

// Parts of two regions are parted by the cut that parted those, and two of one by the new cut.
proof fn follow_origins(
  cuts: [Line],
  line: Line,
  pie: Polygon,
  regions: [Polygon],
  parts: [Polygon],
  origins: [Int],
) {
  require are_made_by(cuts, pie, regions), are_split_from(regions, line, parts, origins)
  claim are_made_by(cuts + [line], pie, parts)

  prove every i in 0..parts.size { is_uncut_part(cuts + [line], pie, parts[i]) } by {
    part_is_uncut(cuts, line, pie, regions[origins[i]], parts[i])
  }
}

proof fn area_is_bounded(shapes: [Polygon], set: RegionSet) {
  require every shape in shapes { enclosed(shape.corners) > 0 }
  claim 0 <= area_of(shapes, set) <= total_area(shapes)
  claim if any index in 0..shapes.size { is_in(set, index) } { area_of(shapes, set) > 0 }
  claim if any index in 0..shapes.size { not is_in(set, index) } {
    area_of(shapes, set) < total_area(shapes)
  }

  if shapes.size > 0 { area_is_bounded(shapes[..shapes.size - 1], set) }
}
