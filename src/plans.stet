// Searches for short plans that reach a set of regions by taking easy pieces and subtracting
// others.
import ./fraction { Fraction }
import ./pie { Pie }
import ./pieces { Measure, Piece }
import ./regions { RegionSet, SlicedPie }

// Pieces that don't overlap and have the same measures, so that one step deals with them all. If
// any of them is a bow tie, the first one is, and so is the group's measure.
pub data Group { measure: Measure, pieces: List<Piece>, regions: RegionSet }

// What is held before and after a move is never counted twice or less than once: only held regions
// are taken away, and only others are added.
pub data Move { group: Group, is_removal: Bool }

// A plan that begins with a removal starts from the whole pie, and any other from nothing.
pub data Plan { moves: List<Move> } where moves.size > 0

// What's held at some point of a plan, and the share that the sums so far give for it.
pub data Tally { regions: RegionSet, share: Fraction }

pub fn Group.share(self, pie: Pie) -> Fraction {
  @measure.share(pie).times(Fraction(@pieces.size, 1))
}

// A bow tie's height has to be worked out first, which is a step of its own.
fn steps_for(measure: Measure) -> Int {
  if measure is :bow_tie(_, _) { 2 } else { 1 }
}

// Whether a move comes with a step that finds its height. That step gives the heights of both
// halves of a bow tie, so it isn't repeated for a later move with the same two bases.
pub fn Plan.finds_height(self, index: Int) -> Bool {
  measure = @moves[index].group.measure
  measure is :bow_tie(_, _)
    and not @moves[..index].any(earlier => have_same_bases(earlier.group.measure, measure))
}

// Whether both are bow ties with the same two bases, in either order.
fn have_same_bases(measure: Measure, other: Measure) -> Bool {
  :bow_tie(base, twin_base) = measure else return false
  other == measure or other == :bow_tie(twin_base, base)
}

pub spec fn Plan.steps_before(self, index: Int) -> Int {
  if index <= 0 or index > @moves.size { return 0 }
  @steps_before(index - 1) + if @finds_height(index - 1) { 2 } else { 1 }
}

pub fn Plan.step_count(self) -> Int {
  claim result == @steps_before(@moves.size)

  var count = 0
  for index in 0..@moves.size {
    count += if @finds_height(index) { 2 } else { 1 }
  }

  count
}

pub fn Plan.start(self, sliced: SlicedPie) -> Tally {
  if @moves[0].is_removal {
    return Tally { regions: sliced.everything(), share: Fraction(1, 1) }
  }

  Tally { regions: 0, share: Fraction(0, 1) }
}

pub fn Tally.after(self, pie: Pie, move: Move) -> Tally {
  change = move.group.share(pie)
  Tally {
    regions: @regions ^ move.group.regions,
    share: if move.is_removal { @share.minus(change) } else { @share.plus(change) },
  }
}

// A search either charges for a bow tie's height at each move, or takes it as found beforehand.
type Heights = charged | found

// The measure that a search groups a piece by, and charges for.
fn Heights.measure_of(self, piece: Piece) -> Measure {
  match self {
    :charged => piece.measure
    :found => piece.measure.with_height()
  }
}

// Turns a group that a search made into one for a card, which has to show where a height came from.
fn Group.with_bow_ties_first(self) -> Group {
  ordered = @pieces.sorted_by(piece => piece.twin is none)
  Group { measure: ordered[0].measure, pieces: ordered, regions: @regions }
}

// Every group that the pieces make, with the smallest first. Where two cover the same regions, only
// the quicker one is kept.
fn groups_of(easy: [Piece], heights: Heights) -> List<Group> {
  var groups = List<Group>()
  for piece in easy {
    measure = heights.measure_of(piece)
    larger = groups.filter_map(group => {
      if group.measure != measure or (group.regions & piece.regions) != 0 { return none }
      Group { ..group, pieces: group.pieces + [piece], regions: group.regions | piece.regions }
    })

    groups.push(Group { measure, pieces: [piece], regions: piece.regions })
    groups.append(larger)
  }

  groups.sort_by(
    group => (steps_for(group.measure), group.pieces.size, group.measure is :strip(_, _))
  )
  var seen = Set<RegionSet>()
  groups.retain(group => seen.add(group.regions))
  groups
}

// Finds where one move can lead, if it adds pieces of one measure, or else if it takes them away.
// Sixteen such pieces make 65,535 groups, which are too many to try from every set. So this goes a
// piece at a time, and never goes on from the same set twice.
type Sweep { steps: Int, pieces: List<RegionSet>, is_removal: Bool, seen: Set<RegionSet> = Set() }

fn sweeps_of(easy: [Piece], heights: Heights) -> List<Sweep> {
  var sweeps = List<Sweep>()
  for measure, alike in easy.group_by(piece => heights.measure_of(piece)) {
    sets = alike.map(piece => piece.regions)
    for is_removal in [false, true] {
      sweeps.push(Sweep { steps: steps_for(measure), pieces: sets, is_removal })
    }
  }

  sweeps
}

// Adds to `found` the sets that a move leads to from `held`, unless an earlier call found them.
fn Sweep.explore(edit self, held: RegionSet, edit found: List<RegionSet>) {
  available = if @is_removal { held } else { ~held }
  for index in 0..@pieces.size {
    piece = @pieces[index]
    if (piece & ~available) == 0 and @seen.add(held ^ piece) {
      found.push(held ^ piece)
      @explore(held ^ piece, edit found)
    }
  }
}

// The last move of a shortest plan for a set of regions. The two starting sets have none.
type Arrival = start | by_group(Size)

// A plan for each set that one search reached.
pub type Planner { groups: List<Group>, arrivals: Map<RegionSet, Arrival> }

// Searches just once, by allowing two steps for every move with a bow tie, and keeping bow ties
// apart from other triangles. So only a plan that has no bow tie is sure not to be missed.
pub fn Planner.new(sliced: SlicedPie, max_steps: Int) -> Planner {
  search(sliced, pieces.find(sliced), :charged, max_steps)
}

// Searches once for each choice of heights to find, with the steps that are left. Among them, these
// have a shortest plan for every set whose shortest plans all need a bow tie.
pub fn planners_with_heights(sliced: SlicedPie, max_steps: Int) -> List<Planner> {
  easy = pieces.find(sliced)
  height_choices(easy, max_steps).map(chosen => {
    usable = easy.filter(piece => {
      piece.twin is none or chosen.any(measure => have_same_bases(measure, piece.measure))
    })

    search(sliced, usable, :found, max_steps - chosen.size)
  })
}

// The choices of one or more bow ties with different bases, with the smallest first. Each needs a
// step for its height and a move to use it, so only so many fit. In this order, the first choice to
// give a shortest plan uses all its heights, and so is the same for any limit that the plan fits.
fn height_choices(easy: [Piece], max_steps: Int) -> List<List<Measure>> {
  var bow_ties = List<Measure>(), choices: List<List<Measure>> = [[]]
  for piece in easy {
    measure = piece.measure
    if piece.twin is none or bow_ties.any(other => have_same_bases(other, measure)) { continue }
    bow_ties.push(measure)
    larger = choices.map(chosen => chosen + [measure])
    choices.append(larger.filter(chosen => 2 * chosen.size <= max_steps))
  }

  choices[1..].sorted_by(chosen => chosen.size)
}

fn search(sliced: SlicedPie, easy: [Piece], heights: Heights, max_steps: Int) -> Planner {
  groups = groups_of(easy, heights)
  indexes = Map.of_pairs(List.filled_by(groups.size, index => (groups[index].regions, index)))
  var sweeps = sweeps_of(easy, heights)

  // Nothing comes first, so that an easy piece is taken directly and not as the whole less the
  // rest.
  starts: List<RegionSet> = [0, sliced.everything()]
  var arrivals = Map.of(starts, set => (set, Arrival.start))
  var reached_in: List<List<RegionSet>> = [starts]
  for steps in 1..=max_steps {
    var reached = List<RegionSet>()
    for last_steps in 1..=min(steps, 2) {
      for held in reached_in[steps - last_steps] {
        var found = List<RegionSet>()
        for edit sweep in sweeps {
          if sweep.steps == last_steps { sweep.explore(held, edit found) }
        }

        // The order of the groups decides between plans that are as short as each other.
        found.retain(next => not arrivals.has(next))
        found.sort_by_int(next => indexes[held ^ next])
        found.dedup()
        for next in found {
          arrivals[next] = :by_group(indexes[held ^ next])
          reached.push(next)
        }
      }
    }

    reached_in.push(reached)
  }

  Planner { groups, arrivals }
}

pub fn Planner.plan_for(self, wanted: RegionSet) -> Plan? {
  var moves = List<Move>(), held = wanted
  while @arrivals.get(held) is some(:by_group(index)) {
    group = @groups[index].with_bow_ties_first()
    moves.push(Move { group, is_removal: (held & group.regions) == 0 })
    held ^= group.regions
  }

  if moves.is_empty() { none } else { Plan { moves: moves.reversed() } }
}
