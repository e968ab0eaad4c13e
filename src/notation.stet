// The line that stands for a figure, such as `square A-C B-CD1/2 shade 4`.
import ./figure { Cut, Figure, max_cuts_on_card }
import ./fraction { Fraction }
import ./numbering
import ./pie { Pie, places_per_side }
import ./puzzle { Puzzle }

const letters = "ABCDEF"

// What a line says. Its cuts are sorted, so that how they were written can't change the card.
pub data Written { figure: Figure, shade: List<Int>? }

// Why a line is wrong.
pub data Mistake { reason: Text }

// Counts round the pie, so any corner will do.
pub fn corner_name(pie: Pie, corner: Int) -> Text {
  index = corner.floor_mod(pie.sides)
  letters[index..index + 1]
}

pub fn side_name(pie: Pie, side: Int) -> Text {
  corner_name(pie, side) + corner_name(pie, side + 1)
}

// Names a mark counterclockwise, as `AB1/3` and not `BA2/3`.
fn mark_name(pie: Pie, place: Int) -> Text {
  side = place / places_per_side
  along = place % places_per_side
  if along == 0 { return corner_name(pie, side) }
  "{side_name(pie, side)}{Fraction(along, places_per_side)}"
}

fn cut_name(pie: Pie, cut: Cut) -> Text { "{mark_name(pie, cut.from)}-{mark_name(pie, cut.to)}" }

// A card has just one line, however its figure was first written.
pub fn line_of(puzzle: Puzzle) -> Text {
  figure = puzzle.sliced.figure
  cuts = figure.cuts.sorted().map(cut => cut_name(figure.pie, cut))
  numbers = numbering.numbers_of(puzzle.sliced, puzzle.shaded).map(number => "{number}")
  "{figure.pie.name} {cuts.join(" ")} shade {numbers.join(" ")}"
}

pub fn read_line(line: Str) -> Written {
  words = line.words().list()
  pie = Pie.from_name(words.first() else "")
    else fail Mistake { reason: "it has to start with square or hexagon" }

  shade_at = words.find("shade")
  figure = Figure { pie, cuts: read_cuts(pie, words[1..(shade_at else words.size)]) }
  at = shade_at else return Written { figure, shade: none }
  Written { figure, shade: read_numbers(words[at + 1..]) }
}

fn read_cuts(pie: Pie, words: [Str]) -> List<Cut> {
  var cuts = Set<Cut>()
  for word in words {
    cut = read_cut(pie, word)
    if not cuts.add(cut) {
      fail Mistake { reason: "the cut {cut_name(pie, cut)} is repeated" }
    }
  }

  if not (1 <= cuts.size <= max_cuts_on_card) {
    fail Mistake { reason: "it has {cuts.size} cuts, and needs 1 to {max_cuts_on_card}" }
  }

  cuts.keys().sorted()
}

fn read_cut(pie: Pie, word: Str) -> Cut {
  (from, some(to)) = word.cut('-')
    else fail Mistake { reason: "\"{word}\" isn't a cut, such as A-BC1/2" }
  Cut.joining(pie, read_mark(pie, from), read_mark(pie, to))
    else fail Mistake { reason: "the cut {word} is along the rim" }
}

fn read_mark(pie: Pie, word: Str) -> Int {
  place_of(pie, word) else fail Mistake {
    reason: "\"{word}\" isn't a corner of the {pie.name}, "
      + "or two neighboring corners and 1/2, 1/3, 2/3, 1/4 or 3/4",
  }
}

fn place_of(pie: Pie, word: Str) -> Int? {
  from = try corner_of(pie, try word.get(0))
  if word.size == 1 { return from * places_per_side }
  to = try corner_of(pie, word[1])
  along = try twelfths(word[2..])
  if to == (from + 1) % pie.sides { return from * places_per_side + along }
  if from == (to + 1) % pie.sides { return (to + 1) * places_per_side - along }
  none
}

fn corner_of(pie: Pie, letter: u8) -> Int? { letters[..pie.sides].find(letter) }

table twelfths(fraction: Str) -> Int? {
  "1/4" => 3
  "1/3" => 4
  "1/2" => 6
  "2/3" => 8
  "3/4" => 9
  else  => none
}

fn read_numbers(words: [Str]) -> List<Int> {
  var numbers = Set<Int>()
  for word in words {
    number = word.bytes.parse_digits(10)
      else fail Mistake { reason: "\"{word}\" isn't a region's number" }
    if not numbers.add(number) { fail Mistake { reason: "region {number} is repeated" } }
  }

  numbers.keys()
}
