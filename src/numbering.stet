// Numbers a pie's regions from 1, by their middles: highest first, and then leftmost. That depends
// on the picture alone, and not on the order in which the cuts were made.
part proofs/numbering

import ./geometry { Polygon }
import ./regions { RegionSet, SlicedPie }

// The average of a region's corners, which is kept exact as their sums and their count.
data Middle { x: Int, y: Int, count: Int } where count > 0

fn middle_of(region: Polygon) -> Middle {
  Middle {
    x: region.corners.sum(corner => corner.x),
    y: region.corners.sum(corner => corner.y),
    count: region.corners.size,
  }
}

// A hexagon's slant moves all the points of one height alike, so x still tells left from right.
fn Middle.comes_before(self, other: Middle) -> Bool {
  claim result == precedes(self, other)

  rise = i128(@y) * other.count - i128(other.y) * @count
  rise > 0 or (rise == 0 and i128(@x) * other.count < i128(other.x) * @count)
}

// This compares the averages of two regions' corners, with both sides multiplied out.
spec fn is_ahead(a: Polygon, b: Polygon) -> Bool {
  a_height = a.corners.sum(corner => corner.y) * b.corners.size
  b_height = b.corners.sum(corner => corner.y) * a.corners.size
  a_across = a.corners.sum(corner => corner.x) * b.corners.size
  b_across = b.corners.sum(corner => corner.x) * a.corners.size
  a_height > b_height or (a_height == b_height and a_across < b_across)
}

// The indexes of the regions, with that of region 1 first.
pub fn order(sliced: SlicedPie) -> List<Int> {
  // Every region has just one number.
  claim is_permutation(result, range_list(0, sliced.regions.size))

  // No region is higher than one with a smaller number, or level with it and further left.
  claim every i in 0..result.size {
    every j in i + 1..result.size {
      not is_ahead(sliced.regions[result[j]], sliced.regions[result[i]])
    }
  }

  middles = sliced.regions.map(region => middle_of(region))
  prove every i, a in middles {
    every j, b in middles {
      precedes(a, b) == is_ahead(sliced.regions[i], sliced.regions[j])
    }
  }

  var indexes = List.filled_by(middles.size, index => index)
  prove every a in indexes { 0 <= a < middles.size }
  prove every a in indexes {
    every b in indexes {
      every c in indexes { are_orderly(middles[a], middles[b], middles[c]) }
    }
  } by {
    middles_are_orderly(middles[a], middles[b], middles[c])
  }

  prove is_strict_weak_order(indexes, (a, b) => precedes(middles[a], middles[b]))
  indexes.sort_with((a, b) => middles[a].comes_before(middles[b]))
  prove every i in 0..indexes.size {
    every j in 0..i { not precedes(middles[indexes[i]], middles[indexes[j]]) }
  }

  indexes
}

// The numbers of these regions, in ascending order.
pub fn numbers_of(sliced: SlicedPie, set: RegionSet) -> List<Int> {
  var numbers = List<Int>()
  for position, index in order(sliced) {
    if regions.includes(set, index) { numbers.push(position + 1) }
  }

  numbers
}
