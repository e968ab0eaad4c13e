// Frozen: seeds depend on which shadings this gives, and on their order.
//
// Chooses which regions of a figure are worth shading.
import ../fraction { Fraction }
import ../geometry { Line, Polygon }
import ../regions { RegionSet, SlicedPie, includes }

const max_denominator = 12

// A shading takes or leaves each family whole, and more families than this would look like noise.
const max_shaded_families = 3

// The shadings that are as symmetric as the figure, need all its cuts, and have a simple total.
pub fn candidates(sliced: SlicedPie) -> List<RegionSet> {
  var unions: List<(RegionSet, Int)> = [(0, 0)]
  for family in families(sliced) {
    larger = unions.filter_map(((set, count)) => {
      if count < max_shaded_families { (set | family, count + 1) } else { none }
    })

    unions.append(larger)
  }

  common_denominator = sliced.common_denominator()
  borders = sliced.figure.cuts.map(cut => neighbors_across(sliced, cut.line(sliced.figure.pie)))
  unions
    .map(((set, _)) => set)
    .filter(
      set => borders.all(pairs => pairs.any(((a, b)) => includes(set, a) != includes(set, b)))
    )
    .filter(set => is_surprisingly_simple(sliced.share(set), common_denominator))
}

// A total is a surprise if something cancels when the regions' shares are added.
fn is_surprisingly_simple(total: Fraction, common_denominator: Int) -> Bool {
  2 <= total.denominator <= max_denominator and 2 * total.denominator <= common_denominator
}

// Groups the regions that the figure's symmetries turn into each other.
pub fn families(sliced: SlicedPie) -> List<RegionSet> {
  pie = sliced.figure.pie
  cuts = sliced.figure.cuts
  symmetries = pie.motions().filter(motion => cuts.all(cut => cuts.has(cut.moved(pie, motion))))
  var found = Set<RegionSet>()
  for region in sliced.regions {
    var family: RegionSet = 0
    for motion in symmetries {
      corners = region.corners.map(corner => pie.move_point(motion, corner))
      family |= sliced.regions_inside(Polygon {
        corners: if motion.is_flipped { corners.reversed() } else { corners },
      })
    }

    found.add(family)
  }

  found.keys()
}

// The pairs of regions that share an edge along the line.
fn neighbors_across(sliced: SlicedPie, line: Line) -> List<(Int, Int)> {
  var waiting = Map<Line, Int>(), pairs = List<(Int, Int)>()
  for index, region in sliced.regions {
    for edge in region.edges() {
      if line.offset(edge.from) != 0 or line.offset(edge.to) != 0 { continue }
      if waiting.get(Line { from: edge.to, to: edge.from }) is some(other) {
        pairs.push((other, index))
      }

      waiting[edge] = index
    }
  }

  pairs
}
