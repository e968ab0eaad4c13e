// Frozen: seeds depend on what this finds.
//
// A draft is the explanation that the quick searches give. It may be missing, or longer than it
// need be, and has to stay so. The dealer chooses its puzzles by their drafts, so with better ones
// a printed seed would deal other cards. To explain more, or in fewer steps, improve
// src/explainer.stet.
import ../explanation { Explanation, longest }
import ../geometry { Point, Polygon }
import ../regions { RegionSet, SlicedPie }
import ./piece_finder
import ./planner { Offer, Planner }
import ./tiling { Tile, tile_of }

// More than this are a chore to count. It's enough for a hexagon with its sides in thirds.
const max_triangles = 54

// Does the quick searches for one figure, after which any shading of it can be looked up.
pub type Drafter { pub readonly triangles: List<Polygon>?, planner: Planner }

pub fn Drafter.new(sliced: SlicedPie, max_steps: Int) -> Drafter {
  triangles = if max_steps >= 2 { draft_tiling(sliced) } else { none }
  planner = draft_planner(sliced, min(max_steps, steps_worth_trying(triangles)))
  Drafter { triangles, planner }
}

// Only a plan of one step beats counting. The figures that can be counted are often those with the
// most easy pieces, where a search for longer plans would take seconds.
pub fn steps_worth_trying(triangles: List<Polygon>?) -> Int {
  if triangles is none { longest } else { 1 }
}

// Returns the shortest explanation that was found. In a tie, counting beats arithmetic.
pub fn Drafter.draft(self, shaded: RegionSet) -> Explanation? {
  var found = List<Explanation>()
  if @triangles is some(triangles) { found.push(:by_triangles(triangles)) }
  if @planner.plan_for(shaded) is some(plan) { found.push(:by_pieces(plan)) }
  found.min_by(explanation => explanation.step_count())
}

// Searches just once, by allowing two steps for every move with a bow tie, which also keeps bow
// ties apart from other triangles. So only a plan that has no bow tie is sure not to be missed.
pub fn draft_planner(sliced: SlicedPie, max_steps: Int) -> Planner {
  easy = piece_finder.find(sliced)
  var offers = List<Offer>()
  for piece in take easy {
    steps = if piece.bow_tie() is none { 1 } else { 2 }
    offers.push(Offer { piece, steps })
  }

  Planner.using(offers, sliced, max_steps)
}

// Returns identical triangles that fill the pie and cross no cut, trying the largest tiles first.
pub fn draft_tiling(sliced: SlicedPie) -> List<Polygon>? {
  if sliced.common_denominator() > max_triangles { return none }
  for tile in likely_tiles(sliced) {
    if tiling.fill_with(tile, sliced) is some(triangles) { return triangles }
  }

  none
}

// The triangles that can be snipped off a region's corner, by taking all, a half, a third or a
// quarter of each edge, and whose area goes evenly into every region's.
fn likely_tiles(sliced: SlicedPie) -> List<Tile> {
  pie = sliced.figure.pie
  common_area = sliced.common_area()
  var tiles = Set<Tile>()
  for region in sliced.regions {
    for index, corner in region.corners {
      for ahead in first_marks(corner, region.corner(index + 1)) {
        for behind in first_marks(corner, region.corner(index - 1)) {
          snip = Polygon { corners: [corner, ahead, behind] }
          if common_area % snip.area() == 0 and pie.area() / snip.area() <= max_triangles {
            tiles.add(tile_of(pie, snip))
          }
        }
      }
    }
  }

  // Of two with the same area, the less skinny one is easier to see.
  tiles.keys().sorted_by(tile => (-tile.area, tile.squared_sides[2]))
}

fn first_marks(from: Point, to: Point) -> List<Point> {
  [1, 2, 3, 4].filter_map(parts => geometry.between(from, to, 1, parts))
}
