# What Fraction Is Shaded

This program makes printable geometry puzzles for teachers, who can use one to start a lesson's
discussion. The front of each A5 card shows a pie, which is a square or a regular hexagon. It's cut
between marks at its corners, midpoints, thirds and quarters, and some of its regions are shaded. The
back gives the exact fraction that's shaded, and explains it in numbered pictures. The program can
invent the figures, which is called dealing, or you can write your own.

## Making cards

Build the program with `stet build`, which writes tmp/main. Then ask it for some cards:

    tmp/main --count 2 --seed 2027

That saves two cards in the folder cards/, as card-01-front.svg, card-01-back.svg and so on. To print
a card, open its files in a browser. The command also prints the seed and this answer key:

    Seed 2027

    Card 1: 1/5 of the square is shaded.
      1. Divide the square into 20 identical triangles.
      2. Count them: 4 of the 20 are shaded.
         4/20 = 1/5

    Card 2: 1/4 of the hexagon is shaded.
      1. These two triangles are similar. Their bases are 3 to 1, so their heights are too.
         height = 3/4
      2. Start with a triangle with base 1 and height 3/4.
         1/3 × 1 × 3/4 = 1/4

With no options, it makes six cards from a random seed.

| Option | Meaning | Default |
|-|-|-|
| `-n`, `--count N` | how many cards to make | 6 |
| `--first N` | the number of the first card or map, from 1 to 9999 | 1 |
| `--steps N` | the most steps, or pictures, that an explanation may take | 3 |
| `--shape NAME` | `square`, `hexagon`, or `both` in turn | `both` |
| `--seed N` | with the same options, makes the same cards again | random |
| `--figures FILE` | makes your own figures, and can't go with `--count`, `--shape` or `--seed` | |
| `--lines` | gives each card's line in the key, to copy and change | |
| `-o`, `--out FOLDER` | where to save them, replacing files of the same names | `cards` |

To number on from an earlier run, use `--first`. If you add `--first 7` to the command above, the same
two puzzles become cards 7 and 8, in card-07-front.svg and so on. The foot of each side, which is its
last line, then ends with `first 7`, since you need that as well as the seed to make the card again.
For other puzzles, use another seed.

The program exits with 1 if it runs out of new puzzles, keeping those that it made, with 2 for an
option that's wrong or given twice, and with 3 if it can't save. It runs out after a few hundred cards
with `--steps 1`, but has thousands with the default. It also stops if the key's reader does, as with
`| head`, and then the later cards aren't made.

## How a card is explained

The two cards above show the two ways.

- **Counting.** The whole pie is divided into identical triangles, and the shaded ones are counted.
  A hexagon whose cuts all follow its plain grid of 6, 24 or 54 equilateral triangles can always be
  counted. Other ways to count a figure may be missed.
- **Easy pieces.** Halves, triangles and strips whose sizes can be read off the marks are taken away
  or added. A strip runs from one side to the opposite one. A base is given as a fraction of a side,
  and a height as a fraction of the way across the pie.

Where the marks don't give a triangle's height, a bow tie may. A *bow tie* is two similar triangles
that stand on opposite sides of the pie and meet tip to tip. Their heights are in the same ratio as
their bases, and working that out takes a step of its own, as on card 2.

A card gets the fewest steps that its easy pieces allow, up to six. Counting takes two steps, and wins
a tie.

## Your own figures

Write your figures in a file, and give its name:

    tmp/main --figures mine.txt

The file has one figure a line. Blank lines and those that start with `#` are skipped.

    # A map, to see the regions' numbers, and then a card
    square A-C B-CD1/2
    square A-C B-CD1/2 shade 4

A line has `square` or `hexagon`, one to eight cuts, and perhaps `shade` with region numbers. Corners
are lettered counterclockwise from A, the left end of the bottom side. A cut joins two marks. A mark
is a corner, or two neighboring corners and 1/2, 1/3, 2/3, 1/4 or 3/4: `AB1/3` is a third of the way
from A to B, and so is `BA2/3`. Regions are numbered from 1 by the average of their corners, highest
first and then leftmost.

Figures are numbered from `--first`. One with `shade` becomes a card. One without is saved as a map,
such as map-01.svg, with its corners lettered and its regions numbered. The key gives each region's
share, and the steps that it would need if it alone were shaded. The search always goes to six
steps, which takes about a second for the hardest figures, and a card is accepted if its pictures fit
`--steps`.

If any line is refused, nothing is saved or printed, and each such line is reported with its reason.
It exits with 2 if the file can't be read or has no figures, or if a line is wrong:
- It's malformed, repeats a cut or a region, or has a cut along the rim.
- It shades nothing, everything, or a region that doesn't exist.
- A side would need more than four equal parts, as it would for both a half and a third.
- A region is under 1/150 of the pie, or has an edge under a tenth of a side.
- A crossing can't be worked out exactly.

Otherwise it exits with 1 if a card needs more steps, or has no explanation.

## Limits

- A new seed may repeat a card from another seed. For example, card 3 of seed 1 is card 1 of seed 4.
- An easy piece is bounded by cuts and the rim, and never by an added line. So
  `hexagon A-DE1/2 shade 1` has no explanation, although a line from A to E would give one.
- A height that's been found serves every bow tie with the same two bases, even one that the card
  doesn't show.
- Nothing is rounded, so every crossing has to fall on a fine grid. Its lines are parallel to the
  sides AB and BC, and divide a hexagon's side, or half of a square's, into 10,810,800 parts, which is
  16 × 27 × 25 × 7 × 11 × 13. So cuts that cross at seventeenths, nineteenths or twenty-thirds are
  refused, as in `square A-BC1/4 B-CD1/4`. Corners and midpoints alone always work, as do a square's
  corners and thirds.
- If the key can't be written, as to a full disk, the program says so and exits with 101.

## What's proved, checked and tested

A proof covers every input, a check runs each time that a card is made, and a test tries examples.
`stet prove --thorough` does the proofs, and `stet test --thorough --scripts` runs the tests, whose
scripts need Python 3.10 or later.

**These rules are proved of every puzzle:**
- The regions are the ones that the cuts make. They don't overlap, and they fill the pie exactly.
- The answer is exactly the shaded regions' share of the pie, in lowest terms. The shapes that are
  sent to be drawn as shaded are regions, and have just that area in all.
- Every cut runs from one mark to another.
- Every length on the rim, from one mark to the next, gets at least one tick. Two lengths get the same
  number of ticks if they're equal, and only then.
- An explanation has just as many steps as were counted against `--steps`.
- Every region has one number, in order of the average of its corners: highest first, then leftmost.
- Your own card has exactly the cuts and shaded regions that were read from its line, and keeps
  within the limit on steps.

**These rules are proved of every run:**
- With `--figures`, no folder is made and nothing is saved or printed in the key until the file has
  been accepted. That one refused line refuses the whole file is only tested.
- Cards and maps are numbered one after another from `--first`. A card is given the same number for
  the key, its file names and its foot. That a map's file name and foot match the key is only tested.
- `--first` doesn't change the order in which squares and hexagons are asked for.
- Dealing can't read the clock or the environment. It takes at most one random number from the
  computer, and none if you give `--seed`.
- A run reads no file but one for `--figures`. Apart from that, it only makes and locks a folder, and
  saves files.

The proofs leave out what goes in and what comes out. Reading your options and lines and passing them
on is only tested. So is everything that's drawn or written, including the numbers on a map and in
file names. The proofs also take as given the two outlines, where each mark lies on them, and the
formula for a length, all in src/pie.stet. They don't say that a puzzle is found, or how soon, or
that its explanation is the shortest, or that the checks below never fail.

**These rules are checked on every card,** and on each explanation whose steps a map lists. If a check
fails, no card is made with that explanation.
- The explanation has no more steps than the limit.
- Counted triangles are identical, fill the pie without overlap, and cross no cut.
- Each base, height and end of an easy piece has the size that's stated. It can be read off the marks,
  or off a bow tie.
- Each easy piece has the area that its measures give, and is there to take away or free to add.
- The explanation ends with the shaded regions and the answer.

It's proved that no puzzle is made without these checks, and that fractions are added, subtracted
and multiplied exactly. That the checks catch a false explanation, and so stop the program, is only
tested, on examples.

**The rest is only tested:**
- Puzzles are found, the options are obeyed, and the figures, shadings and explanations are chosen as
  NOTES.md says.
- A card has the fewest steps, and isn't refused if they fit. A plain search confirms that for every
  shading of random figures with up to four cuts.
- A hexagon on a plain grid can be counted. That's tried for every such figure.
- A seed deals what it dealt before, and an explanation only changes to a shorter one.
  test/reprint.py holds 790 cards to that.
- A line takes a few seconds at most. test/speed.py measures that for the most crowded figures.
- A seed gives the same key and the same files again, byte for byte, and different cards have
  different lines at their foot.
- `--first` leaves the puzzles, their order and their explanations as they were.
- A card's line makes that card again, however its cuts are ordered or spelled.
- A kill, a power cut, a failing disk or a second run never leaves a front with another card's answer.
- The drawing and the wording are right. test/read_cards.py reads 360 saved cards from their SVG
  alone, and works out their regions again in exact fractions. It checks that:
  - the front's dots and ticks are right, and its shading comes to exactly the answer
  - every picture on the back has the front's figure, and the one by the answer has its shading
  - each shaded triangle of a count has one number in it, and no other triangle has any
  - each step shows all its pieces, follows from the last, and has the labels, words and sums that
    its picture gives, and the answer key says the same
  - shading and lines have ink in the style sheet, and no shading is painted over a line
  - each step's picture stays in its panel and off the writing, and no label covers a dot, a tick or
    another label
- Your own figures are read and drawn correctly. test/read_own.py writes figures at random, and holds
  the refusals, the numbering and the key to a plain model. It reads their cards in the same way, and
  checks that each number on a map is inside its region, off the dots and ticks, and at least 2.4 mm
  in font size.

No test renders a card, so the widths of text are estimates, for Helvetica or Arial.

## The code

The program is in src/, and its longer proofs are in src/proofs/.

- **A figure** is defined by `pie` and `figure`, and `regions` finds its regions. All geometry before
  the drawing is in whole numbers.
- **An explanation** is defined by `explanation`, `plans` and `pieces`, which do no searching.
- **The check** is `checker`, which measures pieces with `ruler`. `puzzle` runs it on every card.
- **What must stay as it is** is in src/frozen/, because printed seeds depend on it. `sketch` draws
  cuts, `shading` offers shadings, and `drafter` gives each one a quick explanation, or draft, by
  `piece_finder`, `planner` and `tiling`. Then `deck` picks a puzzle by its draft. You may tidy this
  code or speed it up, but its answers mustn't change. Nor may those that it gets from elsewhere, such
  as the order of the regions, the limits in `legibility` and a plan's count of steps.
- **What may be improved** is `explainer`, which replaces a draft if there's a shorter way.
- **Your own figures** come by `notation`, which reads their lines, and then `numbering` and `own`.
- **The output** is worded by `steps` and `key`, and drawn by `front`, `back` and `region_map`.

A module's tests are beside it, and the tests of whole runs are in src/runs/. The scripts in test/
try the built program, and the Python files there that don't start with `#!` are their helpers.
slow/run_out.sh takes two minutes, so run it by hand, as `PROGRAM=tmp/main slow/run_out.sh`.

The spec functions and plain models repeat the code that they check on purpose, so never merge them
with it. They include `ruler`, `plain_arrivals`, `fewest_steps`, test/exact.py and test/written.py.
