// Frozen: seeds depend on which plans this finds, and on how it settles a tie.
//
// Finds the cheapest plans that some easy pieces allow. Its caller says which pieces may be used,
// and what each one costs.
import ../pieces { Piece }
import ../plans { Group, Move, Plan }
import ../regions { RegionSet, SlicedPie }

pub type Cost = Int where 1 <= it <= 2

// A piece that a plan may use, and the steps to allow for a move with it. Pieces can share a move
// if they have the same measures and the same cost.
pub data Offer { piece: Piece, steps: Cost }

data CostedGroup { group: Group, steps: Cost }

// Every group that the pieces make, with the smallest first. Where two cover the same regions, only
// the quicker one is kept.
fn groups_of(offers: [Offer]) -> List<CostedGroup> {
  var groups = List<CostedGroup>()
  for Offer { piece, steps } in offers {
    measure = piece.measure()
    larger = groups.filter_map(smaller => {
      group = smaller.group
      if smaller.steps != steps or group.measure != measure { return none }
      if (group.regions & piece.regions) != 0 { return none }
      joined = group.regions | piece.regions
      CostedGroup {
        group: Group { measure, pieces: group.pieces + [piece], regions: joined },
        steps,
      }
    })

    alone = Group { measure, pieces: [piece], regions: piece.regions }
    groups.push(CostedGroup { group: alone, steps })
    groups.append(larger)
  }

  groups.sort_by(
    costed => (costed.steps, costed.group.pieces.size, costed.group.measure is :strip(_, _))
  )
  var seen = Set<RegionSet>()
  groups.retain(costed => seen.add(costed.group.regions))
  groups
}

// Finds where one move can lead, if it adds pieces of one measure, or else if it takes them away.
// Sixteen such pieces make 65,535 groups, which are too many to try from every set. So this goes a
// piece at a time, and never goes on from the same set twice.
type Sweep { steps: Cost, pieces: List<RegionSet>, is_removal: Bool, seen: Set<RegionSet> = Set() }

fn sweeps_of(offers: [Offer]) -> List<Sweep> {
  var sweeps = List<Sweep>()
  kinds = offers.group_by(offer => (offer.piece.measure(), offer.steps))
  for (_, steps), alike in kinds {
    sets = alike.map(offer => offer.piece.regions)
    for is_removal in [false, true] { sweeps.push(Sweep { steps, pieces: sets, is_removal }) }
  }

  sweeps
}

// Adds to `found` the sets that a move leads to from `held`, unless an earlier call found them.
fn Sweep.explore(edit self, held: RegionSet, edit found: List<RegionSet>) {
  available = if @is_removal { held } else { ~held }
  for index in 0..@pieces.size {
    piece = @pieces[index]
    if (piece & ~available) == 0 and @seen.add(held ^ piece) {
      found.push(held ^ piece)
      @explore(held ^ piece, edit found)
    }
  }
}

// The last move of a shortest plan for a set of regions. The two starting sets have none.
type Arrival = start | by_group(Size)

// A plan for each set that one search reached.
pub type Planner { groups: List<CostedGroup>, arrivals: Map<RegionSet, Arrival> }

pub fn Planner.using(offers: [Offer], sliced: SlicedPie, max_steps: Int) -> Planner {
  groups = groups_of(offers)
  indexes = Map.of_pairs(List.filled_by(groups.size, index => (groups[index].group.regions, index)))
  var sweeps = sweeps_of(offers)

  // Nothing comes first, so that an easy piece is taken directly and not as the whole less the
  // rest.
  starts: List<RegionSet> = [0, sliced.everything()]
  var arrivals = Map.of(starts, set => (set, Arrival.start))
  var reached_in: List<List<RegionSet>> = [starts]
  for steps in 1..=max_steps {
    var reached = List<RegionSet>()
    for last_steps in 1..=min(steps, 2) {
      for held in reached_in[steps - last_steps] {
        var found = List<RegionSet>()
        for edit sweep in sweeps {
          if sweep.steps == last_steps { sweep.explore(held, edit found) }
        }

        // The order of the groups decides between plans that are as short as each other.
        found.retain(next => not arrivals.has(next))
        found.sort_by_int(next => indexes[held ^ next])
        found.dedup()
        for next in found {
          arrivals[next] = :by_group(indexes[held ^ next])
          reached.push(next)
        }
      }
    }

    reached_in.push(reached)
  }

  Planner { groups, arrivals }
}

pub fn Planner.plan_for(self, wanted: RegionSet) -> Plan? {
  var moves = List<Move>(), held = wanted
  while @arrivals.get(held) is some(:by_group(index)) {
    group = @groups[index].group
    moves.push(Move { group, is_removal: (held & group.regions) == 0 })
    held ^= group.regions
  }

  if moves.is_empty() { none } else { Plan { moves: moves.reversed() } }
}
