# Reviews

## 2027-01-09, at af6cf17

Two bugs: one figure is very slow, and one rule about steps isn't kept. I found no wrong fraction,
no lost card, and nothing wrong with `--first`.

### Bugs

**1. A square cut into 16 equal slices takes 27 seconds for each line.** Put this in mine.txt, and
run `tmp/main --figures mine.txt`:

    square A-C B-D AB1/4-CD1/4 AB1/2-CD1/2 AB3/4-CD3/4 BC1/4-DA1/4 BC1/2-DA1/2 BC3/4-DA3/4 shade 1

- Right: it takes seconds at most. This is the plain pie for a lesson on sixteenths, its card has one
  step, and README.md says "a few seconds for the hardest figures". Without its last cut, the
  figure's map takes 0.3 s.
- Seen: 27 s, even with `--steps 1`, and as long for its map. A file with the map and six cards
  (`shade 1`, `shade 1 2`, and so on to 6) took 197 s. The answers are right.

**2. Pieces with the same measures can get two steps in a row.** Run `tmp/main --seed 113` and read
card 3, or make this line:

    square AB1/2-BC1/2 AB1/2-DA1/2 BC1/2-D C-DA1/2 shade 1 4

- Right: NOTES.md says that "pieces with the same measures are taken away or added together, in one
  step". So after the height is found, one step takes away all 4 triangles, and the card has 2 steps.
- Seen: steps 2 and 3 each take away "2 triangles, each with base 1/2 and height 1/2", with the same
  product. With `--steps 2`, the line is refused with "needs 3 steps". Of seeds 1 to 300 with the
  default options, 18 have such a card. The sums are right, so the harm is small.

### For the owner to decide

- **A new seed often repeats a card.** NOTES.md allows it, but README.md says "for new puzzles, use a
  new seed", and `--first` now invites one pile from many runs. Among seeds 1 to 300 with the default
  options, 29% of pairs share an identical card, as seeds 1 and 4 do. Taken five at a time, as for a
  school week, all 60 weeks had a repeat. Should a run be able to avoid earlier cards?
- **Your own card can be refused although an explanation would fit.** NOTES.md says that the search
  counts a height each time it's used, but names only dealing as missing puzzles for that. Your ticket
  asked for the explanation that's found with `--steps 6`, so I don't count it as a bug.
  - `square A-BC1/2 A-CD1/2 B-D shade 1 3 4` gets "needs 4 steps", but 3 would do: compare the bases
    1 and 1/2, start with regions 3 and 4 (1/3), and add region 1 (1/12).
  - `square A-CD1/2 AB1/2-C B-D shade 2 3` gets "no explanation" even with `--steps 6`, but 5 would
    do: start with the half 3, 5 and 6, compare the bases 1 and 1/2, add 1 and 2, take away 1, and take
    away 5 and 6.
  - About 1% of the shadings that I tried were missed like these, or given a step too many.
- **A key that can't be written exits with 101,** as with `tmp/main > /dev/full`. It does say why, but
  README.md gives only 1, 2 and 3. Should it be 3?

### What I tried

- Put 9,664 dealt cards and 15,018 random cards of my own through the checks in test/read_cards.py,
  and looked at 11 pages in Chromium. The dealt cards' lines gave the same key again.
- Turned and flipped over 30,000 maps and 35,000 shadings, and none needed different steps.
- Compared the steps for 108,850 shadings with a separate search for the shortest plan.
- Searched for the slowest figure, and for the smallest number on a map, which was 2.48 mm. Every pair
  of cuts between corners and midpoints, or a square's corners and thirds, crosses exactly.
- Gave odd spellings and the limits of `--first`, ran out of puzzles, and made 50,000 figures from 9999.
- Gave files with a byte order mark, CR LF, bare CR, UTF-16, stray bytes and the same line twice, and
  read them through a link, a pipe, and a pipe from the program itself.
- Saved through links and to oddly named folders, and killed two runs into one folder 150 times. No
  front was left with another card's answer.

## 2027-01-09, a second look, at a258890

I found no new bug. The code hasn't changed, so the two above still stand.

### For the owner to decide

- **A figure that can be counted may get "no explanation".** `hexagon BC2/3-FA1/3 shade 2` is refused
  even with `--steps 6`, though its one cut follows the plain grid of 54 triangles, and 16 are shaded.
  Add a cut that doesn't touch the shading, as in `hexagon BC2/3-FA1/3 CD2/3-EF1/3 shade 3`, and the
  program gives that very count. README.md doesn't promise that one is found, and it's rare: 20 of
  24,543 figures that I knew could be counted had a region that was missed.
- **Half of the ways to cut a hexagon once have no explanation,** 252 of 504, and none of a square's
  192. `hexagon A-DE1/2 shade 1` is one, though it's just 1/6 + 1/6 if a line is drawn from A to E. An
  easy piece never uses such a line, and README.md doesn't say so. Should it?
- **A height can come from a bow tie that the card never shows.** On card 3 of `--seed 13 --steps 6`,
  step 3 takes away a triangle with height 2/3, but step 1 compared a different pair of triangles. The
  height is true, and NOTES.md allows this for the same two bases, but no word tells the class why it
  carries over. Of seeds 1 to 100 with `--steps 6`, at least 5 have such a card.
- **A second `--figures` drops the first without a word.** `--figures mon.txt --figures tue.txt` makes
  only Tuesday's cards, and exits 0, even if there's no mon.txt. Should it make both, or exit 2?

### What I tried

- Held every figure of one cut, and of two cuts apart from turns, to the model in test/written.py. All
  84,948 were refused or accepted as it says, and the 54,408 maps had its shares in its order.
- Gave back the lines of 11,312 dealt cards, and compared both SVG files. Only the feet differed.
- Built the program from before `--figures`, and compared 1,200 dealt cards and their keys byte for byte.
- Measured the text of 10,257 pages with Chromium's fonts. None overlapped other text or left the frame.
  Looked at 8 backs of 3 to 5 steps, and printed one to PDF: one page on A5, A4, letter and half letter.
- Made maps of cuts along plain grids, and of counted cards with some cuts left out.
- Dealt 16,743 cards with `--steps 6` and 3,380 squares with `--steps 2`, and ran out of one-step
  hexagons at 432. No card took a second.
- Gave a line cut short at every byte, a word processor's dashes and spaces, and two files joined. A
  byte order mark in the middle gets its line refused, even a comment.
- Moved the folder during a run, put a folder where a card goes, and limited the size of files. Each
  exits 3 and says why. Ctrl-C stops the slow figure at once, and leaves nothing.
