import ./deck { Dealer }
import ./pie { Pie }
import ./samples

test "the tilted square's back shows twenty triangles twice, and numbers four" {
  tilted = samples.tilted_square()
  drawn = draw(samples.puzzle_of(tilted, samples.middle(tilted)), "Card 1")
  expect drawn.contains("<title>1/5 is shaded</title>")
  expect drawn.count("class=\"tile\"") == 2 * 20 and drawn.count("class=\"count\"") == 4
}

test "the pink triangle's back labels both heights of its bow tie" {
  pink = samples.pink_triangle()
  drawn = draw(samples.puzzle_of(pink, samples.bottom(pink)), "Card 1")
  expect drawn.count("class=\"compared\"") == 2
  expect drawn.count(">2/3</text>") == 2 and drawn.count(">1/3</text>") == 1
}

test "a back has one picture for each step" {
  max_steps = each(1..=6)
  var dealer = Dealer(9, max_steps)
  for pie in Pie.all[..] + Pie.all {
    dealt = dealer.deal(pie) else panic("the deck ran out")
    drawn = draw(dealt, "Card 1")
    expect drawn.count("class=\"step\"") == dealt.explanation.step_count()
    expect not drawn.contains("NaN")
  }
}
