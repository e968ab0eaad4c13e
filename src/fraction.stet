// Exact fractions, which are always in lowest terms.

pub type Fraction { pub readonly numerator: Int, pub readonly denominator: Int }
  claim @numerator >= 0, @denominator > 0
  claim is_lowest_terms(@numerator, @denominator)

Fraction is Shown {
  fn text(self) -> Text {
    if @denominator == 1 { "{@numerator}" } else { "{@numerator}/{@denominator}" }
  }
}

spec fn is_lowest_terms(numerator: Int, denominator: Int) -> Bool {
  every factor: Int {
    if factor > 1 { numerator % factor != 0 or denominator % factor != 0 }
  }
}

pub fn Fraction.new(part: Int, whole: Int) -> Fraction {
  require part >= 0, whole > 0
  claim result.numerator * whole == part * result.denominator

  common = part.gcd(whole)
  numerator = part / common
  denominator = whole / common
  prove every factor: Int {
    if factor > 1 { numerator % factor != 0 or denominator % factor != 0 }
  } by {
    no_factor_is_left(part, whole, common, factor)
  }

  Fraction { numerator, denominator }
}

// A factor that was left would make a greater common divisor than the greatest.
proof fn no_factor_is_left(part: Int, whole: Int, common: Int, factor: Int) {
  require 0 < whole <= Int.max_value()
  require common > 0, part % common == 0, whole % common == 0
  require every d: Int {
    if d > 0 and part % d == 0 and whole % d == 0 { common % d == 0 }
  }

  claim if factor > 1 { part / common % factor != 0 or whole / common % factor != 0 }

  if factor > 1 and part / common % factor == 0 and whole / common % factor == 0 {
    greater = common * factor
    prove part % greater == 0 and whole % greater == 0
  }
}

pub fn Fraction.plus(self, other: Fraction) -> Fraction {
  claim result.numerator * (@denominator * other.denominator)
    == (@numerator * other.denominator + other.numerator * @denominator) * result.denominator

  Fraction(
    @numerator * other.denominator + other.numerator * @denominator,
    @denominator * other.denominator,
  )
}

// A share is never negative, so `other` can't be the larger one.
pub fn Fraction.minus(self, other: Fraction) -> Fraction {
  claim result.numerator * (@denominator * other.denominator)
    == (@numerator * other.denominator - other.numerator * @denominator) * result.denominator

  Fraction(
    @numerator * other.denominator - other.numerator * @denominator,
    @denominator * other.denominator,
  )
}

pub fn Fraction.times(self, other: Fraction) -> Fraction {
  claim result.numerator * (@denominator * other.denominator)
    == @numerator * other.numerator * result.denominator

  Fraction(@numerator * other.numerator, @denominator * other.denominator)
}

expect "{Fraction(18, 24)}" == "3/4"
expect "{Fraction(7, 7)}" == "1"
expect "{Fraction(0, 9)}" == "0"
expect Fraction(1, 12).plus(Fraction(1, 4)) == Fraction(1, 3)
expect Fraction(1, 2).minus(Fraction(1, 6)) == Fraction(1, 3)
expect Fraction(2, 3).times(Fraction(3, 4)) == Fraction(1, 2)

test "taking away what was added gives the same fraction back" (a: u8, b: u8, c: u8, d: u8) {
  first = Fraction(a, Int(b) + 1)
  second = Fraction(c, Int(d) + 1)
  expect first.plus(second).minus(second) == first
}
