// Finds the regions that a figure's cuts leave.
import ./figure { Figure }
import ./fraction { Fraction }
import ./geometry { Line, Polygon, enclosed }

// A set of a pie's regions, with a bit for each. Ten cuts leave at most 56.
pub type RegionSet = u64

pub const max_cuts = 10

pub fn only(region: Int) -> RegionSet { u64(1) << region }
pub fn includes(set: RegionSet, region: Int) -> Bool { (set & only(region)) != 0 }

pub type SlicedPie { pub readonly figure: Figure, pub readonly regions: List<Polygon> }
  // The regions add up to one whole.
  claim total_area(@regions) == enclosed(@figure.pie.outline().corners)

spec fn total_area(shapes: [Polygon]) -> Int { shapes.sum(shape => enclosed(shape.corners)) }

pub spec fn area_of(shapes: [Polygon], set: RegionSet) -> Int {
  if shapes.size == 0 { return 0 }
  last = shapes.size - 1
  is_in = last < 64 and ((set >> last) & 1) == 1
  area_of(shapes[..last], set) + if is_in { enclosed(shapes[last].corners) } else { 0 }
}

// Returns none if two cuts cross off the lattice, since those regions couldn't be given exactly.
pub fn slice(figure: Figure) -> SlicedPie? {
  require figure.cuts.size <= max_cuts

  var regions: List<Polygon> = [figure.pie.outline()]
  for cut in figure.cuts { regions = try split_all(regions, cut.line(figure.pie)) }

  SlicedPie { figure, regions }
}

fn split_all(regions: [Polygon], line: Line) -> List<Polygon>? {
  claim if result is some(parts) { total_area(parts) == total_area(regions) }

  var parts = List<Polygon>()
  for index, region in regions {
    invariant total_area(parts) == total_area(regions[..index])

    match region.split(line) {
      :missed => parts.push(region)
      :off_lattice => return none
      :parts(left, right) => {
        parts.push(left)
        parts.push(right)
      }
    }
  }

  parts
}

pub fn SlicedPie.everything(self) -> RegionSet { only(@regions.size) - 1 }

pub fn SlicedPie.shapes(self, set: RegionSet) -> List<Polygon> {
  var shapes = List<Polygon>()
  for index, region in @regions {
    if includes(set, index) { shapes.push(region) }
  }

  shapes
}

// The fraction of the pie that these regions make up.
pub fn SlicedPie.share(self, set: RegionSet) -> Fraction {
  claim result.numerator * enclosed(@figure.pie.outline().corners)
    == area_of(@regions, set) * result.denominator

  var area = 0
  for index, region in @regions {
    invariant area == area_of(@regions[..index], set)

    if includes(set, index) { area += region.area() }
  }

  Fraction(area, @figure.pie.area())
}

pub fn SlicedPie.regions_inside(self, shape: Polygon) -> RegionSet {
  var set: RegionSet = 0
  for index, region in @regions {
    if shape.covers(region) { set |= only(index) }
  }

  set
}

// The greatest area that goes into every region a whole number of times.
pub fn SlicedPie.common_area(self) -> Int {
  var common = 0
  for region in @regions { common = common.gcd(region.area()) }
  common
}

// The least denominator over which every region's share can be written.
pub fn SlicedPie.common_denominator(self) -> Int { @figure.pie.area() / @common_area() }
