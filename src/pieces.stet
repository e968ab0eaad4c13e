// What an easy piece is: some regions whose share can be read off the marks. A base is given as a
// fraction of a side, and a height as a fraction of the way across to the opposite side.
import ./fraction { Fraction }
import ./geometry { Polygon }
import ./pie { Pie }
import ./regions { RegionSet }

pub type Measure =
  | half                                          // One side of a cut through the center.
  | triangle(base: Fraction, height: Fraction)    // Its tip is the center, or level with a mark.
  | bow_tie(base: Fraction, twin_base: Fraction)  // It's tip to tip with a similar triangle.
  | strip(base: Fraction, top: Fraction)          // A trapezoid from a side to the opposite one.

// Except in a half, the shape's first edge is its base, and lies on a side of the pie.
pub data Piece { measure: Measure, shape: Polygon, regions: RegionSet, twin: Polygon? = none }

// The share of a triangle whose base and height are both 1.
pub fn unit_triangle(pie: Pie) -> Fraction {
  match pie {
    :square => Fraction(1, 2)
    :hexagon => Fraction(1, 3)
  }
}

// The two triangles of a bow tie share the way across in the ratio of their bases.
pub fn bow_tie_height(base: Fraction, twin_base: Fraction) -> Fraction {
  both = base.plus(twin_base)
  base.times(Fraction(both.denominator, both.numerator))
}

// A piece's measures once its height has been found, however that was done.
pub fn Measure.with_height(self) -> Measure {
  :bow_tie(base, twin_base) = self else return self
  :triangle(base, bow_tie_height(base, twin_base))
}

// The share as a student would work it out, from the measures alone and not from the shape.
pub fn Measure.share(self, pie: Pie) -> Fraction {
  match self {
    :half => Fraction(1, 2)
    :triangle(base, height) => unit_triangle(pie).times(base).times(height)
    :bow_tie(base, twin) => unit_triangle(pie).times(base).times(bow_tie_height(base, twin))
    :strip(base, top) => unit_triangle(pie).times(base.plus(top))
  }
}
