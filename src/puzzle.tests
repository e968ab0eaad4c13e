import ./explainer { Explainer }
import ./samples

test "a puzzle is refused if its explanation is a step too long" {
  star = samples.star()
  middle = samples.middle(star)
  found = Explainer(star).explain(middle) else panic("no explanation")
  expect Puzzle.within(1, star, middle, found) is none
  expect Puzzle.within(2, star, middle, found)?.answer == Fraction(1, 3)
}
