// A figure is what the puzzle gives: a pie, its cuts, and the marks that fix them.
part proofs/figure

import ./pie { Motion, Pie, places_per_side }
import ./geometry { Line }

// No card or map has more cuts than this, whether it's dealt or written.
pub const max_cuts_on_card = 8

// A straight cut between two places on the rim.
pub data Cut { from: Int, to: Int } where 0 <= from < to

Cut is Ordered

pub data Figure { pie: Pie, cuts: List<Cut> } where cuts.all(cut => cut.to < pie.places())

// Returns the cut between two places, or none if it would only run along the rim.
pub fn Cut.joining(pie: Pie, a: Int, b: Int) -> Cut? {
  if any side in 0..pie.sides {
    pie.along(side, a) is not none and pie.along(side, b) is not none
  } {
    return none
  }

  Cut { from: min(a, b), to: max(a, b) }
}

pub fn Cut.line(self, pie: Pie) -> Line {
  Line { from: pie.point_at(@from), to: pie.point_at(@to) }
}

pub fn Cut.moved(self, pie: Pie, motion: Motion) -> Cut {
  a = pie.move_place(motion, @from)
  b = pie.move_place(motion, @to)
  Cut { from: min(a, b), to: max(a, b) }
}

pub fn Figure.lines(self) -> List<Line> {
  claim result.size == @cuts.size
  claim every index, cut in @cuts {
    result[index].from == @pie.point_at(cut.from) and result[index].to == @pie.point_at(cut.to)
  }

  @cuts.map(cut => cut.line(@pie))
}

// The number of places from one mark to the next on a side. The marks are evenly spaced, and as few
// as the cuts allow.
pub fn Figure.spacing(self, side: Int) -> Int {
  claim result > 0 and places_per_side % result == 0
  claim every cut in @cuts { fits(cut.from, side, result) and fits(cut.to, side, result) }

  for spacing in [12, 6, 4, 3, 2] {
    if @cuts.all(cut => fits(cut.from, side, spacing) and fits(cut.to, side, spacing)) {
      return spacing
    }
  }

  1
}

fn fits(place: Int, side: Int, spacing: Int) -> Bool {
  place / places_per_side != side or place % spacing == 0
}

// The places that get a dot on the card, in order.
pub fn Figure.marks(self) -> List<Int> {
  claim every cut in @cuts { result.has(cut.from) and result.has(cut.to) }
  claim every mark in result { 0 <= mark < @pie.places() and mark % @spacing_at(mark) == 0 }
  claim result.size > 0 and result[0] == 0
  claim every index in 1..result.size { result[index] == @next_mark(result[index - 1]) }
  claim @next_mark(result[result.size - 1]) == @pie.places()

  var marks = List<Int>(), place = 0
  while place < @pie.places() {
    invariant 0 <= place <= @pie.places() and place % @spacing_at(place) == 0
    invariant every cut in @cuts {
      (cut.from >= place or marks.has(cut.from)) and (cut.to >= place or marks.has(cut.to))
    }

    invariant every mark in marks { 0 <= mark < @pie.places() and mark % @spacing_at(mark) == 0 }
    invariant if marks.size == 0 {
      place == 0
    } else {
      marks[0] == 0 and place == @next_mark(marks[marks.size - 1])
    }

    invariant every index in 1..marks.size { marks[index] == @next_mark(marks[index - 1]) }

    marks.push(place)
    proof steps_evenly(place, @spacing_at(place))
    place = @next_mark(place)
  }

  marks
}

fn Figure.spacing_at(self, place: Int) -> Int { @spacing(place / places_per_side) }
fn Figure.next_mark(self, mark: Int) -> Int { mark + @spacing_at(mark) }

// A length of the rim from one mark to the next, and the number of ticks across it.
pub data Span { line: Line, ticks: Int }

// The lengths that the marks divide the rim into, in order.
pub fn Figure.spans(self) -> List<Span> {
  // They run from each mark to the next, all the way round.
  claim result.size == @marks().size
  claim every index, mark in @marks() { result[index].line.from == @pie.point_at(mark) }
  claim every index in 1..result.size { result[index - 1].line.to == result[index].line.from }
  claim result[result.size - 1].line.to == result[0].line.from

  claim every a in result {
    every b in result { @are_ticked_fairly(a, b) }
  }

  marks = @marks()
  spans = marks.map(mark => @span_from(mark))
  prove every i, a in spans {
    every j, b in spans { @are_ticked_fairly(a, b) }
  } by {
    ticks_tell_lengths(self, marks[i] / places_per_side, a, marks[j] / places_per_side, b)
  }

  spans
}

// Every length has ticks. Two have the same number if they're equal, and only then.
spec fn Figure.are_ticked_fairly(self, a: Span, b: Span) -> Bool {
  opaque
  a.ticks >= 1
    and (a.ticks == b.ticks) == (@pie.squared_length(a.line) == @pie.squared_length(b.line))
}

fn Figure.span_from(self, mark: Int) -> Span {
  claim @is_span_of(mark / places_per_side, result)

  side = mark / places_per_side
  Span { line: @pie.stretch(mark, @spacing(side)), ticks: @ticks(side) }
}

// The number of ticks on each length of a side. The longest lengths in the figure get one, the next
// longest two, and so on.
fn Figure.ticks(self, side: Int) -> Int {
  spacings = Set.of(List.filled_by(@pie.sides, other => @spacing(other)))
  spacings.count(spacing => spacing >= @spacing(side))
}

// The same list for any two figures that differ only by a turn or a flip.
pub fn Figure.standard_cuts(self) -> List<Cut> {
  views = @pie.motions().map(motion => @cuts.map(cut => cut.moved(@pie, motion)).sorted())
  views.min() else panic("a pie has motions")
}
