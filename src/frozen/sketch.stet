// Frozen: seeds depend on every number that this draws, and on which figures it keeps.
//
// Draws cuts at random, and keeps the figures that would print well.
import random { Rng }
import ../figure { Cut, Figure, max_cuts_on_card }
import ../legibility { crowded_side, has_short_edge, is_speck }
import ../pie { Motion, Pie, places_per_side }
import ../regions { SlicedPie }

const max_regions = 21

// The ways that one figure may divide its sides.
const divisions: List<List<Int>> = [[2], [2], [3], [3], [4], [2, 3]]

// Makes one try, which often comes to nothing.
pub fn attempt(edit rng: Rng, pie: Pie) -> SlicedPie? {
  motion = random_motion(edit rng, pie)
  parts = divisions[rng.below(divisions.size)]
  places = List
    .filled_by(pie.places(), place => place)
    .filter(place => parts.any(count => place % (places_per_side / count) == 0))

  // A figure with no symmetry looks like a tangle sooner.
  wanted = if motion == Motion { turns: 0 } { rng.between(2, 4) } else { rng.between(2, 6) }
  var cuts = Set<Cut>()
  while cuts.size < wanted {
    from = places[rng.below(places.size)]
    var cut = Cut.joining(pie, from, places[rng.below(places.size)]) else continue
    while cuts.add(cut) { cut = cut.moved(pie, motion) }
  }

  if cuts.size > max_cuts_on_card { return none }
  sliced = try regions.slice(Figure { pie, cuts: cuts.keys().sorted() })
  if is_legible(sliced) { sliced } else { none }
}

// The symmetry that the figure will have: none, a mirror or a turn. Few figures match
// themselves after a small turn, so those come up seldom, or every deck would have them.
fn random_motion(edit rng: Rng, pie: Pie) -> Motion {
  match rng.below(6) {
    0 | 1 => Motion { turns: 0 }
    2 | 3 => Motion { turns: rng.below(2), is_flipped: true }
    4 => Motion { turns: pie.sides / 2 }
    else => Motion { turns: rng.between(1, pie.sides / 2) }
  }
}

fn is_legible(sliced: SlicedPie) -> Bool {
  pie = sliced.figure.pie
  4 <= sliced.regions.size <= max_regions
    and not sliced.regions.any(region => is_speck(pie, region) or has_short_edge(pie, region))
    and crowded_side(sliced.figure) is none
}
