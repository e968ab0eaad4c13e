// Why splitting every region by one more cut gives the regions that all those cuts make.
part of regions

// For each part, the index of the region that it came from.
spec data Origins { indexes: List<Int> }

spec fn are_split_from(regions: [Polygon], line: Line, parts: [Polygon], origins: [Int]) -> Bool {
  origins.size == parts.size
    and every i in 0..parts.size {
      0 <= origins[i] < regions.size and is_part_of(regions[origins[i]], line, parts[i])
    }
    and every i in 0..parts.size {
      every j in i + 1..parts.size {
        origins[i] < origins[j] or (origins[i] == origins[j] and divides(line, parts[i], parts[j]))
      }
    }
}

spec fn is_part_of(region: Polygon, line: Line, part: Polygon) -> Bool {
  is_convex(part.corners)
    and is_within(part.corners, region.corners)
    and (is_left_of(part.corners, line.from, line.to)
      or is_left_of(part.corners, line.to, line.from))
}

proof fn part_is_uncut(cuts: [Line], line: Line, pie: Polygon, region: Polygon, part: Polygon) {
  require is_uncut_part(cuts, pie, region), is_part_of(region, line, part)
  claim is_uncut_part(cuts + [line], pie, part)

  geometry.convex_area_is_positive(part.corners)
}

proof fn parts_stay_parted(
  cuts: [Line],
  line: Line,
  a: Polygon,
  b: Polygon,
  in_a: Polygon,
  in_b: Polygon,
) {
  require are_parted(cuts, a, b),
    is_within(in_a.corners, a.corners),
    is_within(in_b.corners, b.corners)
  claim are_parted(cuts + [line], in_a, in_b)

  if cuts.find_where(cut => divides(cut, a, b) or divides(cut, b, a)) is some(index) {
    prove (cuts + [line])[index] == cuts[index]
    prove divides(cuts[index], in_a, in_b) or divides(cuts[index], in_b, in_a)
  }
}

proof fn halves_are_parted(cuts: [Line], line: Line, left: Polygon, right: Polygon) {
  require divides(line, left, right)
  claim are_parted(cuts + [line], left, right)

  prove (cuts + [line])[cuts.size] == line
}

proof fn one_more_cut(
  cuts: [Line],
  line: Line,
  pie: Polygon,
  regions: [Polygon],
  parts: [Polygon],
) {
  require are_made_by(cuts, pie, regions)
  require any origins: Origins { are_split_from(regions, line, parts, origins.indexes) }
  claim are_made_by(cuts + [line], pie, parts)

  prove every origins: Origins {
    if are_split_from(regions, line, parts, origins.indexes) {
      are_made_by(cuts + [line], pie, parts)
    }
  } by {
    follow_origins(cuts, line, pie, regions, parts, origins.indexes)
  }
}

proof fn follow_origins(
  cuts: [Line],
  line: Line,
  pie: Polygon,
  regions: [Polygon],
  parts: [Polygon],
  origins: [Int],
) {
  require are_made_by(cuts, pie, regions), are_split_from(regions, line, parts, origins)
  claim are_made_by(cuts + [line], pie, parts)

  prove every i in 0..parts.size { is_uncut_part(cuts + [line], pie, parts[i]) } by {
    part_is_uncut(cuts, line, pie, regions[origins[i]], parts[i])
  }

  prove every i in 0..parts.size {
    every j in i + 1..parts.size { are_parted(cuts + [line], parts[i], parts[j]) }
  } by {
    if origins[i] == origins[j] {
      halves_are_parted(cuts, line, parts[i], parts[j])
    } else {
      parts_stay_parted(cuts, line, regions[origins[i]], regions[origins[j]], parts[i], parts[j])
    }
  }
}

proof fn area_is_bounded(shapes: [Polygon], set: RegionSet) {
  require every shape in shapes { enclosed(shape.corners) > 0 }
  claim 0 <= area_of(shapes, set) <= total_area(shapes)
  claim if any index in 0..shapes.size { is_in(set, index) } { area_of(shapes, set) > 0 }
  claim if any index in 0..shapes.size { not is_in(set, index) } {
    area_of(shapes, set) < total_area(shapes)
  }

  if shapes.size > 0 { area_is_bounded(shapes[..shapes.size - 1], set) }
}
