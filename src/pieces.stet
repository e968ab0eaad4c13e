// What an easy piece is: some regions whose share can be read off the marks. A base is given as a
// fraction of a side, and a height as a fraction of the way across to the opposite side.
import ./fraction { Fraction }
import ./geometry { Polygon }
import ./pie { Pie }
import ./regions { RegionSet }

pub type Measure =
  | half  // One side of a cut through the center.
  | triangle(base: Fraction, height: Fraction)
  | strip(base: Fraction, top: Fraction)  // A trapezoid from a side to the opposite one.

// A triangle and its twin, which are similar, and stand tip to tip on opposite sides of the pie.
pub data BowTie { triangle: Polygon, base: Fraction, twin: Polygon, twin_base: Fraction }

// How a piece is measured. Except in a half, a shape's first edge is its base, and lies on a side
// of the pie. A marked triangle's tip is the center, or is level with a mark.
pub type Form =
  | marked(Polygon, Measure)
  | in_bow_tie(BowTie)  // The piece is its `triangle`, whose height has to be worked out.

pub data Piece { form: Form, regions: RegionSet }

pub fn Piece.shape(self) -> read Polygon {
  match @form {
    :marked(shape, _) => shape
    :in_bow_tie(bow_tie) => bow_tie.triangle
  }
}

pub fn Piece.measure(self) -> Measure {
  match @form {
    :marked(_, measure) => measure
    :in_bow_tie(bow_tie) => bow_tie.measure()
  }
}

pub fn Piece.bow_tie(self) -> read BowTie? {
  :in_bow_tie(bow_tie) = @form else return none
  bow_tie
}

// The two triangles share the way across in the ratio of their bases.
pub fn BowTie.height(self) -> Fraction {
  both = @base.plus(@twin_base)
  @base.times(Fraction(both.denominator, both.numerator))
}

pub fn BowTie.measure(self) -> Measure { :triangle(@base, @height()) }

// The same bow tie, as its twin has it.
pub fn BowTie.flipped(self) -> BowTie {
  BowTie { triangle: @twin, base: @twin_base, twin: @triangle, twin_base: @base }
}

// Whether they have the same two bases, in either order, so that one step finds all their heights.
pub fn BowTie.has_bases_of(self, other: BowTie) -> Bool {
  (@base == other.base and @twin_base == other.twin_base)
    or (@base == other.twin_base and @twin_base == other.base)
}

// The share of a triangle whose base and height are both 1.
pub fn unit_triangle(pie: Pie) -> Fraction {
  match pie {
    :square => Fraction(1, 2)
    :hexagon => Fraction(1, 3)
  }
}

// The share as a student would work it out, from the measures alone and not from the shape.
pub fn Measure.share(self, pie: Pie) -> Fraction {
  match self {
    :half => Fraction(1, 2)
    :triangle(base, height) => unit_triangle(pie).times(base).times(height)
    :strip(base, top) => unit_triangle(pie).times(base.plus(top))
  }
}
