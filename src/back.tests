import ./frozen/deck { Dealer }
import ./numbering
import ./pie { Pie }
import ./regions
import ./samples

test "the tilted square's back shows twenty triangles twice, and numbers four" {
  tilted = samples.tilted_square()
  drawn = draw(samples.puzzle_of(tilted, samples.middle(tilted)), "Card 1")
  expect drawn.contains("<title>1/5 is shaded</title>")
  expect drawn.count("class=\"tile\"") == 2 * 20 and drawn.count("class=\"count\"") == 4
}

test "the pink triangle's back labels both heights of its bow tie" {
  pink = samples.pink_triangle()
  drawn = draw(samples.puzzle_of(pink, samples.bottom(pink)), "Card 1")
  expect drawn.count("class=\"compared\"") == 2
  expect drawn.count(">2/3</text>") == 2 and drawn.count(">1/3</text>") == 1
}

test "a back has one picture for each step" {
  max_steps = each(1..=6)
  var dealer = Dealer(9, max_steps)
  for pie in Pie.all[..] + Pie.all {
    dealt = dealer.deal(pie) else panic("the deck ran out")
    drawn = draw(dealt, "Card 1")
    expect drawn.count("class=\"step\"") == dealt.explanation.step_count()
    expect not drawn.contains("NaN")
  }
}

// The lines of a card's SVG that draw something of this class.
fn elements(drawn: Str, class: Str) -> List<Text> {
  drawn.lines().filter(line => line.contains("class=\"{class}\"")).map(line => "{line}")
}

fn numbers_in(element: Str, attribute: Str) -> List<F64> {
  rest = element.cut_text(" {attribute}=\"").1 else panic("no such attribute")
  rest.cut('"').0.replace(",", " ").words().map(word => word.to_float() else panic("not a number"))
}

test "a height that falls outside a hexagon stops short of the caption" {
  // The middle one of these regions stands on the second side, and leans far over its end.
  fan = samples.sliced("hexagon A-BC1/4 A-BC1/2")
  leaning = regions.only(numbering.order(fan)[1])
  drawn = draw(samples.puzzle_of(fan, leaning), "Card 1")
  [_, _, _, foot] = numbers_in(elements(drawn, "height")[0], "points") else panic("not a line")
  words = elements(drawn, "words")[0]
  expect foot < numbers_in(words, "y")[0] - numbers_in(words, "font-size")[0]
}

test "the label of a height along the rim hides none of the dots that give it" {
  // Each corner that's cut off is one quarter of a side by two.
  tilted = samples.sliced("square AB1/4-DA1/2 AB1/2-BC1/4 BC1/2-CD1/4 CD1/2-DA1/4")
  drawn = draw(samples.puzzle_of(tilted, samples.middle(tilted)), "Card 1")
  [x1, y1, x2, y2] = numbers_in(elements(drawn, "patch")[0], "points") else panic("not a line")
  label = Spot { x: x1, y: y1 }.midway_to(Spot { x: x2, y: y2 })
  for mark in elements(drawn, "mark") {
    dot = Spot { x: numbers_in(mark, "cx")[0], y: numbers_in(mark, "cy")[0] }
    expect dot.distance(label) > (x2 - x1) / 2.0 + numbers_in(mark, "r")[0]
  }
}
