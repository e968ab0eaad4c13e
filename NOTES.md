# Notes

## Open questions
None.

## Rules that must always hold
1. The answer on the back is exactly the share that's shaded on the front, in lowest terms.
2. The regions are the ones that the cuts make. They don't overlap, and add up to one whole pie.
3. Every cut runs between two printed marks, so I never have to measure. A crossing is never rounded.
4. Two lengths on the rim have the same ticks if they're equal, and only then.
5. Every card has an explanation, and it takes no more steps than I chose, nor than its easy pieces
   need. My own card isn't refused if they can explain it within my `--steps` and within six.
6. The explanation is true: its triangles really are identical, its pieces really have the sizes
   that it gives, and it ends with just what's shaded.
7. The same seed and options give me the same cards again, and `--first` only renumbers them. A later
   version of the program deals the same figures and shadings, in the same order. On any card, dealt
   or mine, it changes the explanation only to a shorter one.
8. A line makes exactly the cuts and shading that it says, however I order or spell the cuts, and a
   region's number means the same on a map and on a card. So any card's line, given back with the
   same `--steps`, makes that card again, apart from its foot.
9. If any line of my file is refused, nothing is saved or printed.
10. A card or a map has the same number in the key, in its file names and at its foot. Different cards
    have different feet, and no front is left with another card's answer.

## Other rules
Explanations:
- A `--steps` above 6 acts as 6, which is what a back holds.
- Nobody is asked to count more than 54 triangles. A count that's already in lowest terms gets no sum.
- Pieces with the same measures are taken away or added together, in one step. That includes
  triangles with the same base and height, however each one's height is known.

Dealt cards:
- A figure has 2 to 8 cuts and 4 to 21 regions. It keeps to the same limits on sides, small regions
  and short edges as my own.
- Every cut borders the shading somewhere, and the shading is as symmetric as the cuts.
- The answer's denominator is at most 12, and at most half of the common denominator of all the
  regions, shaded or not.
- No two cards of a run have the same cuts, even turned or flipped.
- Dealing picks its puzzles by a quicker search, so it may pass over one that would fit.
- A larger `--count` keeps the first cards the same.

My own figures:
- In my file, tabs count as spaces, a line may be indented, even before `#`, and capitals matter.
- A refused line is reported with just the first reason that's found.
- `--lines` gives no line for a map, since I wrote that line myself.

Pictures and files:
- Only lengths on the rim get ticks, and a side has no more equal parts than its cuts need.
- On a map, a number shrinks to fit its region, and in a thin one it may be tilted.
- A run's file names have as many digits as its last number, and at least two. If it runs out of
  puzzles, that's the last number that I asked for.
- A run removes nothing, so cards and maps from an earlier run stay in the folder. The foot of each
  side tells them apart. A dealt card's gives the seed, steps and shape that make it again, and
  `--first` unless that's 1. My own has a code for its cuts and shading.
- A run that's stopped, or can't save, may leave one card whose back says that it wasn't finished.
- A second run into a folder waits for the first.
