// Sets words and sums. SVG can't wrap or measure text, so widths are estimated, on the wide side.
import markup
import ./steps { Sum, Term }
import ./svg { Spot }

// The width of a typical letter and of a digit, as shares of the font size.
const letter_width = 0.52
const digit_width = 0.6

// A centered column that's filled from the top down.
pub data Column { middle: F64, width: F64, top: F64, parts: List<Html> = [] }

pub fn Column.add_words(edit self, class: Str, size: F64, words: Str) {
  for line in wrapped(words, @width / (letter_width * size)) {
    @parts.push(svg.text(class, Spot { x: @middle, y: @top + size }, size, line))
    @top += 1.3 * size
  }
}

// Writes a sum on one line, with its fractions stacked, and smaller if it wouldn't fit.
pub fn Column.add_sum(edit self, class: Str, largest_size: F64, sum: Sum) {
  total = sum.terms.sum(term => width(term))
  size = min(largest_size, @width / total)
  var left = @middle - total * size / 2.0, terms = List<Html>()
  for term in sum.terms {
    center = Spot { x: left + width(term) * size / 2.0, y: @top + 1.45 * size }
    terms.push(draw_term(term, center, size))
    left += width(term) * size
  }

  @parts.push(svg.group(class, terms))
  @top += 2.7 * size
}

fn wrapped(words: Str, letters_per_line: F64) -> List<Text> {
  var lines = List<Text>(), line = ""
  for word in words.words() {
    if line.is_empty() {
      line = word
    } else if F64(line.char_count() + 1 + word.char_count()) <= letters_per_line {
      line += " {word}"
    } else {
      lines.push(replace(edit line, word))
    }
  }

  lines + [line]
}

// What's written above a term's bar and below it, or else on the line.
fn rows(term: Term) -> (Text, Text?) {
  match term {
    :number(value) if value.denominator == 1 => ("{value}", none)
    :number(value) => ("{value.numerator}", "{value.denominator}")
    :out_of(part, whole) => ("{part}", "{whole}")
    :sign(sign) => (sign, none)
  }
}

// In font sizes, with the space around the term.
fn width(term: Term) -> F64 {
  (upper, lower) = rows(term)
  digit_width * F64(max(upper.char_count(), lower?.char_count() else 0)) + 0.4
}

fn draw_term(term: Term, center: Spot, size: F64) -> Html {
  (upper, below) = rows(term)
  lower = below else return svg.text("term", svg.baseline(center, size), size, upper)
  half_bar = Spot { x: (width(term) - 0.2) * size / 2.0, y: 0.0 }
  rise = Spot { x: 0.0, y: 0.6 * size }
  svg.group("fraction", [
    svg.text("term", svg.baseline(center.minus(rise), size), size, upper),
    svg.line("bar", center.minus(half_bar), center.plus(half_bar)),
    svg.text("term", svg.baseline(center.plus(rise), size), size, lower),
  ])
}

expect wrapped("Add a triangle with base 1/2.", 14.0) == ["Add a triangle", "with base 1/2."]
expect wrapped("Unbreakable word", 3.0) == ["Unbreakable", "word"]
