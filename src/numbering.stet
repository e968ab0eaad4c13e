// Numbers a pie's regions from 1, by their middles: highest first, and then leftmost. That depends
// on the picture alone, and not on the order in which the cuts were made.
import ./geometry { Polygon }
import ./regions { RegionSet, SlicedPie }

// The average of a region's corners, which is kept exact as their sums and their count.
data Middle { x: Int, y: Int, count: Int }

fn middle_of(region: Polygon) -> Middle {
  Middle {
    x: region.corners.sum(corner => corner.x),
    y: region.corners.sum(corner => corner.y),
    count: region.corners.size,
  }
}

// A hexagon's slant moves all the points of one height alike, so x still tells left from right.
fn Middle.comes_before(self, other: Middle) -> Bool {
  rise = @y * other.count - other.y * @count
  rise > 0 or (rise == 0 and @x * other.count < other.x * @count)
}

// The indexes of the regions, with that of region 1 first.
pub fn order(sliced: SlicedPie) -> List<Int> {
  middles = sliced.regions.map(region => middle_of(region))
  var indexes = List.filled_by(middles.size, index => index)
  indexes.sort_with((a, b) => middles[a].comes_before(middles[b]))
  indexes
}

// The numbers of these regions, in ascending order.
pub fn numbers_of(sliced: SlicedPie, set: RegionSet) -> List<Int> {
  var numbers = List<Int>()
  for position, index in order(sliced) {
    if regions.includes(set, index) { numbers.push(position + 1) }
  }

  numbers
}
