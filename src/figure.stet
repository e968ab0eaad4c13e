// A figure is what the puzzle gives: a pie, its cuts, and the marks that fix them.
import ./pie { Motion, Pie, places_per_side }
import ./geometry { Line }

// A straight cut between two places on the rim.
pub data Cut { from: Int, to: Int } where 0 <= from < to

Cut is Ordered

pub data Figure { pie: Pie, cuts: List<Cut> } where cuts.all(cut => cut.to < pie.places())

// Returns the cut between two places, or none if it would only run along the rim.
pub fn Cut.joining(pie: Pie, a: Int, b: Int) -> Cut? {
  if any side in 0..pie.sides {
    pie.along(side, a) is not none and pie.along(side, b) is not none
  } {
    return none
  }

  Cut { from: min(a, b), to: max(a, b) }
}

pub fn Cut.line(self, pie: Pie) -> Line {
  Line { from: pie.point_at(@from), to: pie.point_at(@to) }
}

pub fn Cut.moved(self, pie: Pie, motion: Motion) -> Cut {
  a = pie.move_place(motion, @from)
  b = pie.move_place(motion, @to)
  Cut { from: min(a, b), to: max(a, b) }
}

// The number of places from one mark to the next on a side. The marks are evenly spaced, and as few
// as the cuts allow.
pub fn Figure.spacing(self, side: Int) -> Int {
  claim result > 0 and places_per_side % result == 0
  claim every cut in @cuts { fits(cut.from, side, result) and fits(cut.to, side, result) }

  for spacing in [12, 6, 4, 3, 2] {
    if @cuts.all(cut => fits(cut.from, side, spacing) and fits(cut.to, side, spacing)) {
      return spacing
    }
  }

  1
}

fn fits(place: Int, side: Int, spacing: Int) -> Bool {
  place / places_per_side != side or place % spacing == 0
}

// The places that get a dot on the card, in order.
pub fn Figure.marks(self) -> List<Int> {
  claim every cut in @cuts { result.has(cut.from) and result.has(cut.to) }

  var marks = List<Int>()
  for place in 0..@pie.places() {
    invariant every cut in @cuts {
      (cut.from >= place or marks.has(cut.from)) and (cut.to >= place or marks.has(cut.to))
    }

    if place % @spacing(place / places_per_side) == 0 { marks.push(place) }
  }

  marks
}

// The number of ticks on each length of a side. The longest lengths in the figure get one, the next
// longest two, and so on.
pub fn Figure.ticks(self, side: Int) -> Int {
  spacings = Set.of(List.filled_by(@pie.sides, other => @spacing(other)))
  spacings.count(spacing => spacing >= @spacing(side))
}

// The same list for any two figures that differ only by a turn or a flip.
pub fn Figure.standard_cuts(self) -> List<Cut> {
  views = @pie.motions().map(motion => @cuts.map(cut => cut.moved(@pie, motion)).sorted())
  views.min() else panic("a pie has motions")
}
