#!/bin/sh
# Asks the built program, $PROGRAM, for more one-step squares than there are. It takes two minutes.
set -eu
folder=$(mktemp -d)
trap 'rm -r "$folder"' EXIT

code=0
"$PROGRAM" -n 100000 --shape square --steps 1 --seed 1 -o "$folder/cards" \
  > "$folder/key" 2> "$folder/errors" || code=$?
test "$code" = 1

# It says how far it got, and keeps those cards.
made=$(grep -c '^Card ' "$folder/key")
test "$made" -ge 200
grep -qx "shaded: stopped after $made cards, as no new square puzzle turned up" "$folder/errors"
test "$(ls "$folder/cards" | wc -l)" = $((2 * made))

# With the largest --first and --count, it stops at the same place, and counts the cards that it made.
code=0
"$PROGRAM" -n 9223372036854775807 --first 9999 --shape square --steps 1 --seed 1 \
  -o "$folder/moved" > "$folder/key" 2> "$folder/moved-errors" || code=$?
test "$code" = 1
cmp "$folder/errors" "$folder/moved-errors"
test "$(ls "$folder/moved" | wc -l)" = $((2 * made))
test "$(ls "$folder/moved" | tail -n 1)" = "$(printf 'card-%019d-front.svg' $((9998 + made)))"
