# What Fraction Is Shaded

Makes printable geometry puzzles. The front of each A5 card shows a square or a regular hexagon, cut
between corners, midpoints, thirds and quarters, with some regions shaded. The back gives the exact
fraction and explains it in numbered pictures, in one of two ways:

- **Counting.** The whole pie is divided into identical triangles, and the shaded ones are counted.
- **Easy pieces.** Halves, triangles and strips whose sizes can be read off the marks are taken away
  or added. Where a triangle's height isn't marked, a pair of similar triangles gives it.

## Running it

Build it with `stet build`, which writes tmp/main. Then:

    tmp/main
    tmp/main --count 12 --shape hexagon --steps 2 --seed 7 --out monday

The first saves six cards in cards/, as card-01-front.svg, card-01-back.svg and so on. Both print
the seed and an answer key. To print a card, open its files in a browser.

| Option | Meaning | Default |
|-|-|-|
| `-n`, `--count N` | how many cards to make | 6 |
| `--steps N` | the most steps, or pictures, that an explanation may take | 3 |
| `--shape NAME` | `square`, `hexagon`, or `both` in turn | `both` |
| `--seed N` | with the same options, makes the same cards again | random |
| `-o`, `--out FOLDER` | where to save them, replacing files of the same names | `cards` |

It exits with 1 if it runs out of new puzzles, keeping those that it made, with 2 for a wrong
option, and with 3 if it can't save. It runs out after a few hundred cards with `--steps 1`, but has
thousands with the default. It also stops if the key's reader does, as with `| head`, and then the
later cards aren't made.

## What's proved, checked and tested

**Proved,** for every puzzle that's made:
- The regions are the ones that the cuts make. Each is convex, has some area, lies inside the pie
  and has no cut through it. Any two are on opposite sides of some cut, so they don't overlap, and
  their areas add up to exactly the pie's.
- The answer is exactly the area of the shaded regions over the pie's, and is in lowest terms. The
  shapes that are listed for a shading are all regions, and together have just that area.
- Both ends of every cut are among the figure's marks.
- The lengths from each mark to the next go all round the rim, and each gets at least one tick. Two
  get the same number if they're equal, and only then.
- An explanation is told in as many steps as were counted against the limit.
- The code that makes the cards uses chance at most once, and never if a seed is given. It can't read
  the clock or the environment. A run only uses files to make and lock its folder, and to save.

These proofs stop at the exact figure, before it's turned into SVG. They take as given the two
outlines, the point that each place on the rim stands for, and the formula for a length, all in
src/pie.stet. They don't say that a puzzle is found, or that the checks below never fail.

**Checked on every card,** by code apart from the searches, which stops the program if it fails:
- The explanation has no more steps than the limit.
- Counted triangles are identical, fill the pie without overlap, and cross no cut.
- Each base, height and end of an easy piece has the size that's stated, and can be read off the
  marks or a bow tie. A bow tie's two triangles are similar.
- Each easy piece has the area that its measures give, and is there to take away or free to add.
- The explanation ends with the shaded regions and the answer.

It's proved that no puzzle is dealt without these checks, and that fractions are added, subtracted
and multiplied exactly. That the checks refuse a false explanation is only tested, on examples.

**Only tested:**
- That puzzles are found, the options, and which figures, shadings and explanations are chosen.
- That a seed gives the same key and the same files again, byte for byte, and that different cards
  have different lines at their foot.
- That a kill, a power cut, a failing disk or a second run never leaves a front with another card's
  answer.
- The drawing and the wording. test/read_cards.py reads 360 saved cards from their SVG alone, and
  works out their regions again in exact fractions. It needs Python 3.10 or later, and checks that:
  - the front's dots and ticks are right, and its shading comes to exactly the answer
  - every picture on the back has the front's figure, and the one by the answer has its shading
  - each shaded triangle of a count has one number in it, and no other triangle has any
  - each step shows all its pieces, follows from the last, and has the labels, words and sums that
    its picture gives, and the answer key says the same
  - shading and lines have ink in the style sheet, and no shading is painted over a line
  - each step's picture stays in its panel and off the writing, and no label covers a dot, a tick or
    another label

No test renders a card, so the widths of text are estimates, for Helvetica or Arial.

## The code

In src/, a puzzle passes from `sketch` (cuts) through `regions` and `shading` to `tiling`, `pieces`
and `plans` (the searches). `explanation` and `ruler` check it, `deck` picks it, `steps` words it,
and `front` and `back` draw it. All geometry before the drawing is in whole numbers. The longer
proofs are in src/proofs/.
