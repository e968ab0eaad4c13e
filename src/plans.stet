// Searches for short plans that reach a set of regions by taking easy pieces and subtracting
// others.
import ./fraction { Fraction }
import ./pie { Pie }
import ./pieces { Measure, Piece }
import ./regions { RegionSet, SlicedPie }

// Pieces that don't overlap and have the same measures, so that one step deals with them all.
pub data Group { measure: Measure, pieces: List<Piece>, regions: RegionSet }

// What is held before and after a move is never counted twice or less than once: only held regions
// are taken away, and only others are added.
pub data Move { group: Group, is_removal: Bool }

// A plan that begins with a removal starts from the whole pie, and any other from nothing.
pub data Plan { moves: List<Move> } where moves.size > 0

// What's held at some point of a plan, and the share that the sums so far give for it.
pub data Tally { regions: RegionSet, share: Fraction }

pub fn Group.share(self, pie: Pie) -> Fraction {
  @measure.share(pie).times(Fraction(@pieces.size, 1))
}

// A bow tie's height has to be worked out first, which is a step of its own.
fn Group.step_count(self) -> Int {
  if @measure is :bow_tie(_, _) { 2 } else { 1 }
}

// Whether the group can be added to what's held, or else taken from it.
fn Group.suits(self, held: RegionSet) -> Bool {
  overlap = held & @regions
  overlap == 0 or overlap == @regions
}

// Whether a move comes with a step that finds its height. That step gives the heights of both
// halves of a bow tie, so it isn't repeated for a later move with the same two bases.
pub fn Plan.finds_height(self, index: Int) -> Bool {
  :bow_tie(base, twin_base) = @moves[index].group.measure else return false
  not @moves[..index].any(earlier => {
    earlier.group.measure == :bow_tie(base, twin_base)
      or earlier.group.measure == :bow_tie(twin_base, base)
  })
}

pub spec fn Plan.steps_before(self, index: Int) -> Int {
  if index <= 0 or index > @moves.size { return 0 }
  @steps_before(index - 1) + if @finds_height(index - 1) { 2 } else { 1 }
}

pub fn Plan.step_count(self) -> Int {
  claim result == @steps_before(@moves.size)

  var count = 0
  for index in 0..@moves.size {
    count += if @finds_height(index) { 2 } else { 1 }
  }

  count
}

pub fn Plan.start(self, sliced: SlicedPie) -> Tally {
  if @moves[0].is_removal {
    return Tally { regions: sliced.everything(), share: Fraction(1, 1) }
  }

  Tally { regions: 0, share: Fraction(0, 1) }
}

pub fn Tally.after(self, pie: Pie, move: Move) -> Tally {
  change = move.group.share(pie)
  Tally {
    regions: @regions ^ move.group.regions,
    share: if move.is_removal { @share.minus(change) } else { @share.plus(change) },
  }
}

// Every group that the pieces make, with the smallest first. Where two cover the same regions, only
// the quicker one is kept.
fn groups_of(easy: [Piece]) -> List<Group> {
  var groups = List<Group>()
  for piece in easy {
    larger = groups.filter_map(group => {
      if group.measure != piece.measure or (group.regions & piece.regions) != 0 { return none }
      Group { ..group, pieces: group.pieces + [piece], regions: group.regions | piece.regions }
    })

    groups.push(Group { measure: piece.measure, pieces: [piece], regions: piece.regions })
    groups.append(larger)
  }

  groups.sort_by(group => (group.step_count(), group.pieces.size, group.measure is :strip(_, _)))
  var seen = Set<RegionSet>()
  groups.retain(group => seen.add(group.regions))
  groups
}

// The last move of a shortest plan for a set of regions. The two starting sets have none.
type Arrival = start | by_group(Size)

// The shortest plans for all the sets that can be reached in some number of steps. It allows two
// steps for every bow tie, so a plan that uses one twice comes out a step shorter than that.
pub type Planner { groups: List<Group>, arrivals: Map<RegionSet, Arrival> }

pub fn Planner.new(sliced: SlicedPie, max_steps: Int) -> Planner {
  groups = groups_of(pieces.find(sliced))

  // Nothing comes first, so that an easy piece is taken directly and not as the whole less the
  // rest.
  starts: List<RegionSet> = [0, sliced.everything()]
  var arrivals = Map.of(starts, set => (set, Arrival.start))
  var reached_in: List<List<RegionSet>> = [starts]
  for steps in 1..=max_steps {
    var reached = List<RegionSet>()
    for last_steps in 1..=min(steps, 2) {
      for held in reached_in[steps - last_steps] {
        for index, group in groups {
          next = held ^ group.regions
          if group.step_count() == last_steps and group.suits(held) and not arrivals.has(next) {
            arrivals[next] = :by_group(index)
            reached.push(next)
          }
        }
      }
    }

    reached_in.push(reached)
  }

  Planner { groups, arrivals }
}

pub fn Planner.plan_for(self, wanted: RegionSet) -> Plan? {
  var moves = List<Move>(), held = wanted
  while @arrivals.get(held) is some(:by_group(index)) {
    group = @groups[index]
    moves.push(Move { group, is_removal: (held & group.regions) == 0 })
    held ^= group.regions
  }

  if moves.is_empty() { none } else { Plan { moves: moves.reversed() } }
}
