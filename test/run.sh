#!/bin/sh
# Tries the built program, $PROGRAM, in an empty folder.
set -eu

"$PROGRAM" --help | grep -q usage

# Makes a folder with the cards and their key.
deal() {
  folder=$1
  shift
  "$PROGRAM" -o "$folder" "$@" > key
  mv key "$folder"
}

# A seed gives the same key and the same files again.
for seed in 7 0 -7 9223372036854775807 -9223372036854775808; do
  for steps in 1 3 6; do
    deal first -n 8 --seed "$seed" --steps "$steps"
    deal second -n 8 --seed "$seed" --steps "$steps"
    diff -r first second
    test "$(grep -c '^Card ' first/key)" = 8
    test "$(ls first/*.svg | wc -l)" = 16
    rm -r first second
  done
done

# More than six steps act as six.
deal six -n 20 --seed 7 --steps 6
deal many -n 20 --seed 7 --steps 99
diff -r six many

# A larger count keeps the first cards, and from 100 on their names get another digit.
deal few -n 8 --seed 7
deal hundred -n 100 --seed 7
for number in 1 2 3 4 5 6 7 8; do
  cmp "few/card-0$number-front.svg" "hundred/card-00$number-front.svg"
  cmp "few/card-0$number-back.svg" "hundred/card-00$number-back.svg"
done
head -n "$(wc -l < few/key)" hundred/key | cmp - few/key
test "$(ls hundred/card-???-*.svg | wc -l)" = 200

# Checks that the second folder is the first one renumbered, given --first, the digits in its file
# names, and what its feet end with.
check_renumbered() {
  python3 - "$@" <<'END'
import re, sys
from pathlib import Path

plain, moved, first, digits, ending = sys.argv[1:]
shifted = lambda number: str(int(number) + int(first) - 1)
expected = {}
for path in Path(plain).iterdir():
    text = path.read_text(encoding="utf-8")
    text = re.sub(r"(?m)^(Card|Map) (\d+):", lambda m: f"{m[1]} {shifted(m[2])}:", text)
    text = re.sub(r">(Card|Map) (\d+)( · .*)<", lambda m: f">{m[1]} {shifted(m[2])}{m[3]}{ending}<", text)
    expected[re.sub(r"\d+", lambda m: shifted(m[0]).zfill(int(digits)), path.name)] = text
assert {path.name: path.read_text(encoding="utf-8") for path in Path(moved).iterdir()} == expected
END
  rm -r "$2"
}

# --first changes the numbers in the key, the file names and the feet, and no puzzle.
for shape in square hexagon both; do
  deal "plain-$shape" -n 12 --seed 7 --shape "$shape" --lines
  for pair in 2:2 88:2 89:3 989:4 9999:5; do
    first=${pair%:*}
    deal moved -n 12 --seed 7 --shape "$shape" --lines --first "$first"
    check_renumbered "plain-$shape" moved "$first" "${pair#*:}" " · first $first"
  done
done

# Whatever the options, two sides with the same line at their foot are of the same card.
for seed in 7 8; do
  for steps in 1 2 3 4 5 6 7; do
    for shape in square hexagon both; do
      for first in 1 2 3; do
        deal "deck-$seed-$steps-$shape-$first" -n 4 --seed "$seed" --steps "$steps" \
          --shape "$shape" --first "$first"
      done
    done
  done
done
for side in front back; do
  for file in deck-*/card-*-$side.svg; do
    echo "$(grep '^<text' "$file" | tail -n 1)|$(cksum < "$file")"
  done | sort -u | cut -d '|' -f 1 | uniq -d > shared-feet
  test ! -s shared-feet || { echo "different cards have the same foot"; exit 1; }
done

# A dealt card's line makes that card again, apart from its foot.
for steps in 1 2 3 4 5 6; do
  deal dealt -n 30 --seed 11 --steps "$steps" --lines
  sed -n 's/^  Figure: //p' dealt/key > lines
  deal mine --figures lines --steps "$steps" --lines
  tail -n +3 dealt/key | cmp - mine/key
  for file in dealt/*.svg; do
    grep -v '>Card [0-9]* · ' "$file" > above-foot
    grep -v '>Card [0-9]* · ' "mine/${file#dealt/}" | cmp - above-foot
  done
  rm -r dealt mine
done

# The figures that took longest of those that a search found, and a long file.
cat > lines <<'END'
square A-C AB1/3-CD2/3 AB2/3-CD1/3 AB2/3-DA1/3 B-D BC1/3-CD2/3 BC1/3-DA2/3 BC2/3-DA1/3
hexagon A-D AB1/3-DE1/3 AB2/3-DE2/3 B-E BC1/3-EF1/3 C-F CD1/3-FA1/3 CD2/3-FA2/3
END
yes 'square A-C B-CD1/2 shade 4' | head -n 998 >> lines
deal long --figures lines
test "$(ls long/map-????.svg long/card-????-*.svg | wc -l)" = $((2 + 2 * 998))
deal moved --figures lines --first 9999
check_renumbered long moved 9999 5 ""
