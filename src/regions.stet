// Finds the regions that a figure's cuts leave.
part proofs/regions

import ./figure { Figure }
import ./fraction { Fraction }
import ./geometry { Line, Polygon, enclosed, is_convex, is_left_of, is_within }

// A set of a pie's regions, with a bit for each.
pub type RegionSet = u64

// Ten cuts leave at most 56 regions, and eleven could leave more than a RegionSet has bits for.
pub const max_sliceable_cuts = 10

pub fn only(region: Int) -> RegionSet { u64(1) << region }
pub fn includes(set: RegionSet, region: Int) -> Bool { (set & only(region)) != 0 }

pub type SlicedPie { pub readonly figure: Figure, pub readonly regions: List<Polygon> }
  // The regions add up to one whole.
  claim total_area(@regions) == enclosed(@figure.pie.outline().corners)
  // They're the ones that the cuts make. Each lies in one of those, no two lie in the same one, and
  // the sum above leaves no room for a gap.
  claim are_made_by(@figure.lines(), @figure.pie.outline(), @regions)

spec fn are_made_by(cuts: [Line], pie: Polygon, regions: [Polygon]) -> Bool {
  every region in regions { is_uncut_part(cuts, pie, region) } and every i in 0..regions.size {
    every j in i + 1..regions.size { are_parted(cuts, regions[i], regions[j]) }
  }
}

// The region is convex, has some area, is inside the pie, and has no cut through it.
spec fn is_uncut_part(cuts: [Line], pie: Polygon, region: Polygon) -> Bool {
  opaque
  is_convex(region.corners)
    and enclosed(region.corners) > 0
    and is_within(region.corners, pie.corners)
    and every cut in cuts {
      is_left_of(region.corners, cut.from, cut.to) or is_left_of(region.corners, cut.to, cut.from)
    }
}

// Some cut has one region on each side, so the two can't overlap.
spec fn are_parted(cuts: [Line], a: Polygon, b: Polygon) -> Bool {
  opaque
  any cut in cuts { divides(cut, a, b) or divides(cut, b, a) }
}

spec fn divides(cut: Line, left: Polygon, right: Polygon) -> Bool {
  cut.from != cut.to
    and is_left_of(left.corners, cut.from, cut.to)
    and is_left_of(right.corners, cut.to, cut.from)
}

spec fn total_area(shapes: [Polygon]) -> Int { shapes.sum(shape => enclosed(shape.corners)) }

pub spec fn area_of(shapes: [Polygon], set: RegionSet) -> Int {
  if shapes.size == 0 { return 0 }
  last = shapes.size - 1
  area_of(shapes[..last], set) + if is_in(set, last) { enclosed(shapes[last].corners) } else { 0 }
}

pub spec fn is_in(set: RegionSet, index: Int) -> Bool {
  0 <= index < 64 and ((set >> index) & 1) == 1
}

// Returns none if two cuts cross off the lattice, since those regions couldn't be given exactly.
pub fn slice(figure: Figure) -> SlicedPie? {
  require figure.cuts.size <= max_sliceable_cuts
  claim if result is some(sliced) { sliced.figure == figure }

  var regions: List<Polygon> = [figure.pie.outline()]
  lines = figure.lines()
  for index, line in lines {
    invariant are_made_by(lines[..index], figure.pie.outline(), regions)

    spec before = regions
    regions = try split_all(regions, line)
    proof one_more_cut(lines[..index], line, figure.pie.outline(), before, regions)
  }

  SlicedPie { figure, regions }
}

fn split_all(regions: [Polygon], line: Line) -> List<Polygon>? {
  claim if result is some(parts) { total_area(parts) == total_area(regions) }
  claim if result is some(parts) and every region in regions { is_convex(region.corners) } {
    any origins: Origins { are_split_from(regions, line, parts, origins.indexes) }
  }

  var parts = List<Polygon>()
  spec var origins: [Int] = []
  for index, region in regions {
    invariant total_area(parts) == total_area(regions[..index])
    invariant every origin in origins { origin < index }
    invariant if every each_region in regions { is_convex(each_region.corners) } {
      are_split_from(regions, line, parts, origins)
    }

    match region.split(line) {
      :missed => {
        parts.push(region)
        spec origins = origins + [index]
      }
      :off_lattice => return none
      :parts(left, right) => {
        parts.push(left)
        parts.push(right)
        spec origins = origins + [index, index]
      }
    }
  }

  parts
}

pub fn SlicedPie.everything(self) -> RegionSet { only(@regions.size) - 1 }

pub fn SlicedPie.shapes(self, set: RegionSet) -> List<Polygon> {
  // What's drawn is what `share` adds up.
  claim total_area(result) == area_of(@regions, set)
  claim every shape in result { @regions.has(shape) }

  var shapes = List<Polygon>()
  for index, region in @regions {
    invariant total_area(shapes) == area_of(@regions[..index], set)

    if includes(set, index) { shapes.push(region) }
  }

  shapes
}

// The fraction of the pie that these regions make up.
pub fn SlicedPie.share(self, set: RegionSet) -> Fraction {
  claim result.numerator * enclosed(@figure.pie.outline().corners)
    == area_of(@regions, set) * result.denominator

  // No share is more than the pie, and no region counts for nothing.
  claim result.numerator <= result.denominator
  claim if any index in 0..@regions.size { is_in(set, index) } { result.numerator > 0 }
  claim if any index in 0..@regions.size { not is_in(set, index) } {
    result.numerator < result.denominator
  }

  proof area_is_bounded(@regions, set)
  var area = 0
  for index, region in @regions {
    invariant area == area_of(@regions[..index], set)

    if includes(set, index) { area += region.area() }
  }

  Fraction(area, @figure.pie.area())
}

pub fn SlicedPie.regions_inside(self, shape: Polygon) -> RegionSet {
  var set: RegionSet = 0
  for index, region in @regions {
    if shape.covers(region) { set |= only(index) }
  }

  set
}

// The greatest area that goes into every region a whole number of times.
pub fn SlicedPie.common_area(self) -> Int {
  var common = 0
  for region in @regions { common = common.gcd(region.area()) }
  common
}

// The least denominator over which every region's share can be written.
pub fn SlicedPie.common_denominator(self) -> Int { @figure.pie.area() / @common_area() }
