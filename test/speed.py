#!/usr/bin/env python3
"""Holds a line of --figures to a time. It's the processor's time, so other tests don't add to it."""
import random
import resource
from fractions import Fraction

from exact import Pie
from program import figures, key_of
from written import is_new_cut, line_of, mistake_in

SIXTEENTHS = "square A-C B-D AB1/4-CD1/4 AB1/2-CD1/2 AB3/4-CD3/4 BC1/4-DA1/4 BC1/2-DA1/2 BC3/4-DA3/4"

# A search found that easy pieces reach the most shadings in these, with bow ties and without,
# or that they took longest.
CROWDED = [
    "square A-C AB1/3-CD2/3 AB2/3-CD1/3 AB2/3-DA1/3 B-D BC1/3-DA2/3 BC2/3-DA1/3 CD1/3-DA2/3",
    "square A-C AB1/3-CD2/3 AB2/3-CD1/3 AB2/3-CD2/3 AB2/3-DA1/3 B-D BC1/3-DA2/3 BC2/3-DA1/3",
    "square A-C AB1/3-CD2/3 AB2/3-CD1/3 AB2/3-DA1/3 B-D BC1/3-CD2/3 BC1/3-DA2/3 BC2/3-DA1/3",
    "square A-C AB1/2-CD1/2 B-D B-DA1/2 BC1/4-DA3/4 BC1/2-D BC1/2-DA1/2 BC3/4-DA1/4",
    "hexagon A-CD1/2 A-D C-F C-FA1/2 CD1/4-FA1/4 CD1/4-FA3/4 CD1/2-FA1/2 CD3/4-FA3/4",
    "hexagon A-D AB1/3-DE1/3 AB2/3-DE2/3 B-E BC1/3-EF1/3 C-F CD1/3-FA1/3 CD2/3-FA2/3",
]


def check_time(line, limit):
    before = resource.getrusage(resource.RUSAGE_CHILDREN).ru_utime
    key = key_of(*figures([line]))
    seconds = resource.getrusage(resource.RUSAGE_CHILDREN).ru_utime - before
    assert seconds < limit, f"{line} took {seconds:.1f} s"
    return key


def sliced_pie(sides, parts, through_center, rng):
    """Up to eight cuts, of which the first go through the center and leave many equal pieces."""
    places = [Fraction(at, parts) for at in range(sides * parts)]
    cuts = [(place, place + sides // 2) for place in places[:len(places) // 2]]
    pie = Pie(sides, sorted(rng.sample(cuts, min(through_center, len(cuts)))))
    for _ in range(50):
        cut = tuple(sorted(rng.sample(places, 2)))
        if len(pie.cuts) < 8 and is_new_cut(pie, cut):
            larger = Pie(sides, sorted([*pie.cuts, cut]))
            pie = pie if mistake_in(larger) else larger
    return pie


assert check_time(SIXTEENTHS, 1).count(": 1/16, 1 step\n") == 16
assert "1/2 × 1/4 × 1/2 = 1/16" in check_time(f"{SIXTEENTHS} shade 1", 1)
assert "2 × 1/2 × 1/4 × 1/2 = 1/8" in check_time(f"{SIXTEENTHS} shade 1 16", 1)

rng = random.Random(1)
kinds = [(sides, parts, count) for sides in (4, 6) for parts in (2, 3, 4) for count in range(4, 9)]
for line in [line_of(sliced_pie(*kind, rng), []) for kind in kinds] + CROWDED:
    check_time(line, 4)
