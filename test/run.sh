#!/bin/sh
# Tries the built program, $PROGRAM, in an empty folder.
set -eu

"$PROGRAM" --help | grep -q usage

"$PROGRAM" -n 8 --seed 7 > first
"$PROGRAM" -n 8 --seed 7 > second
cmp first second
test "$(grep -c '^Card ' first)" = 8
