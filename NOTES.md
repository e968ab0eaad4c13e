# Notes

## Open questions
- The spec doesn't say what a step is. Here it's one numbered picture on the back of the card.
- The spec doesn't say when a fraction is "surprisingly simple". Here its denominator is at most 12,
  and at most half of the common denominator of the figure's regions. That takes in the unshaded
  ones, so on some cards nothing cancels when the shaded regions are added. Should it have to?
- "Mark all equal lengths" is taken to mean the lengths along the rim, which are what the puzzle
  gives. Lengths inside the pie that happen to be equal are left for the class to discover. Nearly
  every card has some. Should they be marked too, perhaps on the back alone?

## Rules that must always hold
1. The answer on the back is exactly the share that's shaded on the front, in lowest terms.
2. The regions are the ones that the cuts make. They don't overlap, and add up to one whole pie.
3. Every cut runs between two printed marks, so I never have to measure.
4. Two lengths on the rim have the same ticks if they're equal, and only then.
5. Every card has an explanation, and it takes no more steps than I chose.
6. The explanation is true: its triangles really are identical, its pieces really have the sizes
   that it gives, and it ends with just what's shaded.
7. The same seed and options give me the same cards again.

## Other rules
- Counting triangles takes two steps: divide, then count. So `--steps 1` only gives easy pieces.
- Pieces with the same measures are taken away or added together, in one step. Finding a height
  from similar triangles is one more, and isn't repeated on a card for the same two bases. The
  search counts it each time, though, so such a card needs a higher `--steps` than it has pictures.
- The search stops at six steps, which is what a back holds, so a larger `--steps` acts as 6.
- A card gives the shortest explanation that was found, and counting wins a tie. Nobody is asked to
  count more than 54 triangles.
- A figure has 2 to 8 cuts and 4 to 21 regions, with no specks or very short edges. Each side has at
  most four equal parts, and no more than its cuts need.
- Every cut borders the shading somewhere, and the shading is as symmetric as the cuts.
- No two cards of a run have the same cuts, even turned or flipped. Different seeds may share a card.
- A larger `--count` keeps the first cards the same. From 100 on, file names get more digits.
- A run removes nothing, so cards from an earlier, larger run stay in the folder. The foot of each
  side tells them apart, as it gives the seed, steps and shape that make that card again.
- A run that's stopped, or can't save, may leave one card whose back says that it wasn't finished.
  It never leaves a front with another card's answer. A second run into a folder waits for the first.
