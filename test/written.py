"""A plain model of the lines that --figures reads. It shares nothing with the program."""
import math
from fractions import Fraction

from exact import Pie, area, edges
from pictures import NAMES

GRID = 10_810_800  # README.md gives this limit.


def numbered(pie):
    """The indexes of the regions, highest first and then leftmost."""
    slant = Fraction(1, 2) if pie.sides == 6 else 0
    on_page = [(-y, x - slant * y) for x, y in pie.middles]
    return sorted(range(len(pie.regions)), key=lambda index: on_page[index])


def mark_name(sides, place, is_backward=False):
    start, end, part = "ABCDEF"[int(place)], "ABCDEF"[(int(place) + 1) % sides], place % 1
    if part == 0:
        return start
    return f"{end}{start}{1 - part}" if is_backward else f"{start}{end}{part}"


def line_of(pie, numbers, rng=None):
    """The standard line, or with `rng` any of the ways to write it. No numbers make a map."""
    def shuffled(items):
        return rng.sample(items, len(items)) if rng else sorted(items)

    cuts = [
        "-".join(mark_name(pie.sides, end, rng and rng.random() < 0.5) for end in shuffled(cut))
        for cut in shuffled(pie.cuts)
    ]
    shade = ["shade", *map(str, shuffled(numbers))] if numbers else []
    return " ".join([NAMES[pie.sides], *cuts, *shade])


def mistake_in(pie):
    """Some words of the reason that a figure is wrong, if it is."""
    ends = [end for cut in pie.cuts for end in cut]
    if any(math.lcm(*(end.denominator for end in ends if int(end) == side)) > 4 for side in range(pie.sides)):
        return "more than four equal parts"
    width = max(x for x, _ in pie.outline)
    if any((value * 2 * GRID / width).denominator > 1 for corner in pie.corners for value in corner):
        return "exactly"
    if any(150 * area(region) < area(pie.outline) for region in pie.regions):
        return "under 1/150"
    moves = [(b[0] - a[0], b[1] - a[1]) for region in pie.regions for a, b in edges(region)]
    if any(100 * (x * x + y * y - (pie.sides == 6) * x * y) < 1 for x, y in moves):
        return "under a tenth"
    return None


def random_pie(rng):
    """A figure with up to eight cuts, which is grown a cut at a time.

    Returns it, and the wrong ones that were tried on the way.
    """
    sides = rng.choice([4, 6])
    parts = rng.choice([[2], [3], [4], [2, 3, 4]])
    places = [side + Fraction(at, count) for side in range(sides) for count in parts for at in range(count)]
    pie, wrong, wanted = Pie(sides, []), [], rng.randint(1, 8)
    while len(pie.cuts) < wanted and len(wrong) < 6:
        cut = tuple(sorted(rng.sample(places, 2)))
        larger = Pie(sides, sorted([*pie.cuts, cut])) if is_new_cut(pie, cut) else None
        if larger and mistake_in(larger):
            wrong.append(larger)
        elif larger:
            pie = larger
    return pie, wrong


def is_new_cut(pie, cut):
    return cut[0] != cut[1] and not pie.has_line(*map(pie.point_at, cut))
