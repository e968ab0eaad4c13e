// Makes the teacher's own figures into cards and maps, or says why they can't be.
import ./explainer { Explainer }
import ./explanation
import ./figure { Figure }
import ./fraction { Fraction }
import ./legibility
import ./notation { Mistake }
import ./numbering
import ./puzzle { Puzzle }
import ./regions { RegionSet, SlicedPie }

// Some editors start a file with this.
const byte_order_mark = "\u{feff}"

// What a region comes to, and the pictures that its card needs, if it alone is shaded.
pub data Listing { share: Fraction, steps: Int? }

// A map's listings start with region 1.
pub type Sheet = card(Puzzle) | map(SlicedPie, List<Listing>)

// A line is right, but its explanation needs too many steps, or there's none.
data Unexplained { needed: Int? }

// The line is counted from 1, along with comments and blank lines.
pub data Refusal { line: Int, reason: Text, is_wrong: Bool }

pub data Refused { refusals: List<Refusal> }

// Makes every figure of a file, or fails with every line that's refused.
pub fn make_all(text: Str, max_steps: Int) -> List<Sheet> {
  var sheets = List<Sheet>(), refusals = List<Refusal>()
  for index, line in text.trim_prefix(byte_order_mark).lines() {
    if line.is_blank() or line.trim_start().starts_with("#") { continue }
    sheets.push(make(line, max_steps) catch e {
      refusals.push(match e {
        Mistake { reason } => Refusal { line: index + 1, reason, is_wrong: true }
        Unexplained { needed } => {
          reason = if needed is some(steps) { "needs {steps} steps" } else { "no explanation" }
          Refusal { line: index + 1, reason, is_wrong: false }
        }
      })

      continue
    })
  }

  if not refusals.is_empty() { fail Refused { refusals } }
  sheets
}

fn make(line: Str, max_steps: Int) -> Sheet {
  // A card has exactly the cuts and the shading that were read, and keeps within the steps.
  claim if succeeds and result is :card(puzzle) {
    puzzle.sliced.figure == notation.read_line(line).figure
      and notation.read_line(line).shade is some(asked)
      and shades_just(puzzle.sliced, puzzle.shaded, asked)
      and puzzle.explanation.step_count() <= max_steps
  }

  claim if succeeds and result is :map(mapped, _) {
    mapped.figure == notation.read_line(line).figure and notation.read_line(line).shade is none
  }

  written = notation.read_line(line)
  sliced = slice_legibly(written.figure)
  numbers = written.shade else return :map(sliced, listings(sliced))
  shaded = shading_of(sliced, numbers)
  :card(explained(Explainer(sliced), sliced, shaded, max_steps))
}

fn explained(explainer: Explainer, sliced: SlicedPie, shaded: RegionSet, max_steps: Int) -> Puzzle {
  found = explainer.explain(shaded) else fail Unexplained { needed: none }
  Puzzle.within(max_steps, sliced, shaded, found)
    else fail Unexplained { needed: found.step_count() }
}

// Each region's card is really made, so a map only promises explanations that have been checked.
fn listings(sliced: SlicedPie) -> List<Listing> {
  explainer = Explainer(sliced)
  numbering.order(sliced).map(index => {
    alone = regions.only(index)
    share = sliced.share(alone)
    puzzle = explained(explainer, sliced, alone, explanation.longest) catch _ {
      return Listing { share, steps: none }
    }

    Listing { share, steps: puzzle.explanation.step_count() }
  })
}

fn slice_legibly(figure: Figure) -> SlicedPie {
  pie = figure.pie
  if legibility.crowded_side(figure) is some(side) {
    name = notation.side_name(pie, side)
    fail Mistake { reason: "side {name} would need more than four equal parts" }
  }

  sliced = regions.slice(figure)
    else fail Mistake { reason: "a crossing can't be worked out exactly" }
  if sliced.regions.any(region => legibility.is_speck(pie, region)) {
    fail Mistake { reason: "a region is under 1/150 of the pie" }
  }

  if sliced.regions.any(region => legibility.has_short_edge(pie, region)) {
    fail Mistake { reason: "a region has an edge under a tenth of a side" }
  }

  sliced
}

// Each number is a region's, and a region is shaded just when its number is among them.
spec fn shades_just(sliced: SlicedPie, shaded: RegionSet, numbers: [Int]) -> Bool {
  every number in numbers { 1 <= number <= sliced.regions.size }
    and every position, index in numbering.order(sliced) {
      regions.is_in(shaded, index) == numbers.has(position + 1)
    }
}

fn shading_of(sliced: SlicedPie, numbers: [Int]) -> RegionSet {
  claim if succeeds { shades_just(sliced, result, numbers) }

  order = numbering.order(sliced)
  var shaded: RegionSet = 0
  for number in numbers {
    index = order.get(number - 1)
      else fail Mistake { reason: "there's no region {number}, only 1 to {order.size}" }
    shaded |= regions.only(index)
  }

  if shaded == 0 { fail Mistake { reason: "it shades nothing" } }
  if shaded == sliced.everything() { fail Mistake { reason: "it shades everything" } }
  shaded
}

// Stands for a figure at the foot of a page, where the longest lines wouldn't fit. It spells out
// every cut and the shading, so no two cards have the same.
pub fn code(figure: Figure, shaded: RegionSet) -> Text {
  cuts = figure.cuts.map(cut => cut.from.hex(2) + cut.to.hex(2))
  "{figure.pie.name} · code {cuts.join("")}-{shaded.hex(1)}"
}
