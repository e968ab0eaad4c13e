#!/usr/bin/env python3
"""Whatever the options, two sides with the same line at their foot are of the same card."""
import itertools

from program import make

seen = {}
for seed, steps, shape, first in itertools.product([7, 8], range(1, 8), ["square", "hexagon", "both"], [1, 2, 3]):
    _, files = make("-n", 4, "--seed", seed, "--steps", steps, "--shape", shape, "--first", first)
    assert len(files) == 8
    for name, page in files.items():
        side = "front" if name.endswith("-front.svg") else "back"
        foot = [row for row in page.split("\n") if row.startswith("<text")][-1]
        assert seen.setdefault((side, foot), page) == page, f"different cards have the foot {foot}"
