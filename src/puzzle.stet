// A puzzle that's fit to print. This module is the only way to make one.
import ./checker
import ./explanation { Explanation }
import ./fraction { Fraction }
import ./geometry
import ./regions { RegionSet, SlicedPie }

pub type Puzzle {
  pub readonly sliced: SlicedPie,
  pub readonly shaded: RegionSet,
  pub readonly answer: Fraction,
  pub readonly explanation: Explanation,
}
  // The answer is exactly the shaded area over the pie's.
  claim @answer.numerator * geometry.enclosed(@sliced.figure.pie.outline().corners)
    == regions.area_of(@sliced.regions, @shaded) * @answer.denominator
  claim checker.shows(@explanation, @sliced, @shaded, @answer)

// Returns none if the explanation is too long.
pub fn Puzzle.within(
  max_steps: Int,
  sliced: SlicedPie,
  shaded: RegionSet,
  explanation: Explanation,
) -> Puzzle? {
  claim (result is not none) == (explanation.step_count() <= max_steps)
  claim if result is some(puzzle) {
    puzzle.sliced == sliced and puzzle.shaded == shaded and puzzle.explanation == explanation
  }

  if explanation.step_count() > max_steps { return none }
  answer = sliced.share(shaded)
  if not checker.shows(explanation, sliced, shaded, answer) {
    panic("a search gave a false explanation")
  }

  Puzzle { sliced, shaded, answer, explanation }
}
