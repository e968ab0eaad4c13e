# Notes

## Open questions
- The spec doesn't say what a step is. Here it's one numbered picture on the back of the card.
- The spec doesn't say when a fraction is "surprisingly simple". Here its denominator is at most 12,
  and at most half of the common denominator of the figure's regions.
- "Mark all equal lengths" is taken to mean the lengths along the rim, which are what the puzzle
  gives. Lengths inside the pie that happen to be equal are left for the class to discover.

## Rules that must always hold
1. The answer on the back is exactly the share that's shaded on the front, in lowest terms.
2. The regions add up to one whole pie.
3. Every cut runs between two printed marks, so I never have to measure.
4. Two lengths on the rim have the same ticks if they're equal, and only then.
5. Every card has an explanation, and it takes no more steps than I chose.
6. The explanation is true: its triangles really are identical, its pieces really have the sizes
   that it gives, and it ends with just what's shaded.
7. The same seed and options give me the same cards again.
