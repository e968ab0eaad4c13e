# What Fraction Is Shaded

Makes printable geometry puzzles. The front of each A5 card shows a square or a regular hexagon, cut
between corners, midpoints, thirds and quarters, with some regions shaded. The back gives the exact
fraction and explains it in numbered pictures, in one of two ways:

- **Counting.** The whole pie is divided into identical triangles, and the shaded ones are counted.
- **Easy pieces.** Halves, triangles and strips whose sizes can be read off the marks are taken away
  or added. Where a triangle's height isn't marked, a pair of similar triangles gives it.

## Running it

Build it with `stet build`, which writes tmp/main. Then:

    tmp/main
    tmp/main --count 12 --shape hexagon --steps 2 --seed 7 --out monday

The first saves six cards in cards/, as card-01-front.svg, card-01-back.svg and so on. Both print
the seed and an answer key. To print a card, open its files in a browser.

| Option | Meaning | Default |
|-|-|-|
| `-n`, `--count N` | how many cards to make | 6 |
| `--steps N` | the most steps, or pictures, that an explanation may take | 3 |
| `--shape NAME` | `square`, `hexagon`, or `both` in turn | `both` |
| `--seed N` | with the same options, makes the same cards again | random |
| `-o`, `--out FOLDER` | where to save them, replacing files of the same names | `cards` |

It exits with 1 if it runs out of new puzzles, keeping those that it made, with 2 for a wrong
option, and with 3 if it can't save. It runs out after a few hundred cards with `--steps 1`, but has
thousands with the default.

## What's proved, checked and tested

**Proved,** for every puzzle that's made:
- The areas of the regions add up to exactly the area of the pie.
- The answer is exactly the area of the shaded regions over the pie's, and is in lowest terms.
- Both ends of every cut are among the figure's marks.
- The dealer never gives a puzzle whose explanation has more steps than its limit, and the
  explanation is told in just that many steps.

**Checked on every card,** by code apart from the searches, which stops the program if it fails:
- Counted triangles are identical, fill the pie without overlap, and cross no cut.
- Each easy piece has the area that its measures give, and is there to take away or free to add.
- The explanation ends with the shaded regions and the answer.

**Only tested:**
- That the regions are the ones that the cuts make, with no overlap, and that puzzles are found.
- The options, the wording, and that a seed repeats its cards.
- The drawing. test/read_cards.py measures 360 saved cards from their SVG alone: the dots, the
  ticks, the shaded area, the number of steps, and each step's triangles, labels and sums.

## The code

In src/, a puzzle passes from `sketch` (cuts) through `regions` and `shading` to `tiling`, `pieces`
and `plans` (the searches). `explanation` checks it, `deck` picks it, `steps` words it, and `front`
and `back` draw it. All geometry before the drawing is in whole numbers.
