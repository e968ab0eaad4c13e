// Figures for the other tests to share. The named ones are classics, with well-known answers.
import random
import ./explainer { Explainer }
import ./figure { Cut, Figure }
import ./geometry
import ./notation
import ./pie { Pie }
import ./puzzle { Puzzle }
import ./regions { RegionSet, SlicedPie }

// Takes a line as --figures does, such as "square A-C B-CD1/2".
pub fn figure_of(line: Str) -> Figure {
  written = notation.read_line(line) catch e { panic("{e.reason}") }
  written.figure
}

pub fn sliced(line: Str) -> SlicedPie {
  regions.slice(figure_of(line)) else panic("off the lattice")
}

// The midpoints are joined in a ring, and the diamond in the middle is a half.
pub fn diamond() -> SlicedPie {
  sliced("square AB1/2-BC1/2 BC1/2-CD1/2 CD1/2-DA1/2 DA1/2-AB1/2")
}

// Each corner is joined to a far midpoint, and the square in the middle is a fifth.
pub fn tilted_square() -> SlicedPie { sliced("square A-BC1/2 AB1/2-D B-CD1/2 C-DA1/2") }

// A diagonal crosses a cut from a corner to the top's midpoint, and the bottom triangle is a third.
pub fn pink_triangle() -> SlicedPie { sliced("square A-CD1/2 B-D") }

// A six-pointed star, whose inner hexagon is a third.
pub fn star() -> SlicedPie { sliced("hexagon A-C A-E B-D B-F C-E D-F") }

pub fn middle(pie: SlicedPie) -> RegionSet {
  index = pie.regions.find_where(region => {
    region.edges().all(edge => edge.offset(geometry.center) > 0)
  })

  regions.only(index else panic("a cut goes through the center"))
}

// The region that runs along the whole of the bottom side.
pub fn bottom(pie: SlicedPie) -> RegionSet {
  side = pie.figure.pie.outline().edge(0)
  index = pie.regions.find_where(region => region.edges().has(side))
  regions.only(index else panic("a cut ends on the bottom side"))
}

// Makes up to five cuts from any numbers, on the marks for halves, thirds and quarters.
pub fn arbitrary(pie: Pie, ends: [(u8, u8)]) -> SlicedPie? {
  places = List.filled_by(pie.places(), place => place).filter(p => p % 3 == 0 or p % 4 == 0)
  cuts = ends.filter_map(((a, b)) => {
    Cut.joining(pie, places[a % places.size], places[b % places.size])
  })

  regions.slice(Figure { pie, cuts: Set.of(cuts.first_items(5)).keys() })
}

// Makes up to `count` cuts, all on halves or all on thirds, and mostly to the opposite side. So
// there are many bow ties, and many pieces with the same measures.
pub fn tangled(pie: Pie, count: Int, seed: Int) -> SlicedPie {
  var rng = random.new(seed)
  parts = rng.between(2, 3)
  spacing = 12 / parts
  loop {
    var cuts = Set<Cut>()
    for _ in 0..count {
      side = rng.below(pie.sides)
      other = if rng.below(4) == 0 { rng.below(pie.sides) } else { side + pie.sides / 2 }
      from = pie.wrap(12 * side + spacing * rng.between(0, parts))
      to = pie.wrap(12 * other + spacing * rng.between(0, parts))
      if Cut.joining(pie, from, to) is some(cut) { cuts.add(cut) }
    }

    if regions.slice(Figure { pie, cuts: cuts.keys().sorted() }) is some(made) { return made }
  }
}

pub fn puzzle_of(pie: SlicedPie, shaded: RegionSet) -> Puzzle {
  found = Explainer(pie).explain(shaded) else panic("no explanation")
  Puzzle.within(6, pie, shaded, found) else panic("too long")
}
