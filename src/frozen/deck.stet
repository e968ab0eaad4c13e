// Frozen: seeds depend on these scores, and on every number that this draws.
//
// Deals puzzles one at a time, each the best of a handful, and never the same cuts twice.
import random { Rng }
import ../explainer
import ../explanation { Explanation }
import ../figure { Cut }
import ../fraction { Fraction }
import ../pie { Pie }
import ../puzzle { Puzzle }
import ../regions { RegionSet, SlicedPie }
import ./drafter { Drafter }
import ./shading
import ./sketch

// How many usable figures compete for each card.
const handful = 10

// After this many sketches for one card, the best so far is taken, if there's any.
const patience = 20_000

// How many of the latest cards a new one tries to differ from.
const memory = 8

// Chance adds less than this to a score. Without it, every deck would open with the same favorites.
const luck = 6

pub type Dealer {
  rng: Rng,
  pub readonly max_steps: Int,
  used: Set<(Pie, List<Cut>)> = Set(),
  recent: Deque<Entry> = Deque(),
}

pub fn Dealer.new(seed: Int, max_steps: Int) -> Dealer {
  Dealer { rng: random.new(seed), max_steps }
}

// Returns none if no new puzzle turns up.
pub fn Dealer.deal(edit self, pie: Pie) -> Puzzle? {
  claim @max_steps == old @max_steps
  claim if result is some(dealt) { dealt.explanation.step_count() <= @max_steps }

  best = try @gather(pie).max_by(entry => entry.score)
  shortest = explainer.shortened(best.sliced, best.shaded, best.draft)
  dealt = Puzzle.within(@max_steps, best.sliced, best.shaded, shortest)
    else panic("the searches keep within the steps")
  @used.add((pie, dealt.sliced.figure.standard_cuts()))
  @recent.push_back(best)
  if @recent.size > memory { _ = @recent.pop_front() }
  dealt
}

// Every choice goes by the draft, and never by the explanation that a card ends up with.
data Entry {
  sliced: SlicedPie,
  shaded: RegionSet,
  answer: Fraction,
  draft: Explanation,
  score: Int,
}

fn Dealer.gather(edit self, pie: Pie) -> List<Entry> {
  var entries = List<Entry>()
  for _ in 0..patience {
    sliced = sketch.attempt(edit @rng, pie) else continue
    if @used.has((pie, sliced.figure.standard_cuts())) { continue }
    if @best_shading(sliced) is some(entry) { entries.push(entry) }
    if entries.size == handful { break }
  }

  entries
}

fn Dealer.best_shading(edit self, sliced: SlicedPie) -> Entry? {
  shadings = shading.candidates(sliced)
  if shadings.is_empty() { return none }
  drafter = Drafter(sliced, @max_steps)
  families = shading.families(sliced)
  entries = shadings.filter_map(shaded => {
    draft = try drafter.draft(shaded)
    answer = sliced.share(shaded)
    appeal = looks(sliced, families, shaded) + surprise(sliced, shaded) + depth(draft)
    score = appeal - @staleness(answer, draft) + @rng.below(luck)
    Entry { sliced, shaded, answer, draft, score }
  })

  entries.max_by(entry => entry.score)
}

// Scores are a matter of taste, and were set by looking at decks. This one favors symmetry, cuts
// that cross, and few kinds of shaded region.
fn looks(sliced: SlicedPie, families: [RegionSet], shaded: RegionSet) -> Int {
  copies = sliced.regions.size.ceil_div(families.size)
  crossings = sliced.regions.size - sliced.figure.cuts.size - 1
  kinds = families.count(family => (family & shaded) != 0)
  2 * min(copies, 3) + min(crossings, 3) - 4 * kinds
}

// Favors a small fraction that comes out of awkward regions.
fn surprise(sliced: SlicedPie, shaded: RegionSet) -> Int {
  answer = sliced.share(shaded)
  canceled = sliced.common_denominator() / answer.denominator
  min(canceled, 4) - answer.numerator - answer.denominator / 4
}

// Favors an explanation with an idea in it over one that only adds up what's shaded.
fn depth(draft: Explanation) -> Int {
  match draft {
    :by_triangles(triangles) => if 12 <= triangles.size <= 36 { 5 } else { 2 }
    :by_pieces(plan) => {
      has_idea = plan.moves.any(move => move.is_removal or move.group.bow_tie() is not none)
      2 * plan.step_count() + if has_idea { 2 } else { -4 }
    }
  }
}

// Counts against repeating a recent answer or method.
fn Dealer.staleness(self, answer: Fraction, draft: Explanation) -> Int {
  is_counted = draft is :by_triangles(_)
  4 * @recent.count(earlier => earlier.answer == answer)
    + 2 * @recent.count(earlier => (earlier.draft is :by_triangles(_)) == is_counted)
}
