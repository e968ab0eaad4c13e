// What a plan is: a way to reach a set of regions by adding easy pieces and taking others away.
import ./fraction { Fraction }
import ./pie { Pie }
import ./pieces { BowTie, Measure, Piece }
import ./regions { RegionSet, SlicedPie }

// Pieces that don't overlap and have the same measures, so that one step deals with them all.
pub data Group { measure: Measure, pieces: List<Piece>, regions: RegionSet }

// What is held before and after a move is never counted twice or less than once: only held regions
// are taken away, and only others are added.
pub data Move { group: Group, is_removal: Bool }

// A plan that begins with a removal starts from the whole pie, and any other from nothing.
pub data Plan { moves: List<Move> } where moves.size > 0

// What's held at some point of a plan, and the share that the sums so far give for it.
pub data Tally { regions: RegionSet, share: Fraction }

pub fn Group.share(self, pie: Pie) -> Fraction {
  @measure.share(pie).times(Fraction(@pieces.size, 1))
}

// The bow tie that gives these triangles their height, if any of them needs one. Any other bow tie
// in the group has the same bases.
pub fn Group.bow_tie(self) -> read BowTie? {
  for piece in @pieces {
    if piece.bow_tie() is some(bow_tie) { return bow_tie }
  }

  none
}

// Whether a move comes with a step that finds its height. That step gives the heights of both
// halves of a bow tie, so it isn't repeated for a later move with the same two bases.
pub fn Plan.finds_height(self, index: Int) -> Bool {
  @moves[index].group.bow_tie() is some(bow_tie)
    and not @moves[..index].any(move => move.group.bow_tie()?.has_bases_of(bow_tie) == true)
}

pub spec fn Plan.steps_before(self, index: Int) -> Int {
  if index <= 0 or index > @moves.size { return 0 }
  @steps_before(index - 1) + if @finds_height(index - 1) { 2 } else { 1 }
}

pub fn Plan.step_count(self) -> Int {
  claim result == @steps_before(@moves.size)

  var count = 0
  for index in 0..@moves.size {
    count += if @finds_height(index) { 2 } else { 1 }
  }

  count
}

pub fn Plan.start(self, sliced: SlicedPie) -> Tally {
  if @moves[0].is_removal {
    return Tally { regions: sliced.everything(), share: Fraction(1, 1) }
  }

  Tally { regions: 0, share: Fraction(0, 1) }
}

pub fn Tally.after(self, pie: Pie, move: Move) -> Tally {
  change = move.group.share(pie)
  Tally {
    regions: @regions ^ move.group.regions,
    share: if move.is_removal { @share.minus(change) } else { @share.plus(change) },
  }
}
