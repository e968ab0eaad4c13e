"""Reads a picture of a pie out of a card's SVG."""
import itertools
import math
from fractions import Fraction

from exact import OUTLINES, Pie, area, edges, middle

BLUR = 0.03  # Coordinates are written to two places.
NAMES = {4: "square", 6: "hexagon"}


def named(root, name):
    return [node for node in root.iter() if name in node.get("class", "").split()]


def shapes(root, name):
    return [
        [tuple(map(float, pair.split(","))) for pair in node.get("points").split()]
        for node in named(root, name)
    ]


def words_of(step):
    return " ".join(node.text for node in named(step, "words"))


def text_of(written_sum):
    return " ".join("/".join(part.text for part in named(term, "term")) for term in written_sum)


def sums_of(step):
    return [text_of(written_sum) for written_sum in named(step, "sum")]


def is_on(point, a, b):
    off_line = 2 * area([a, b, point]) / math.dist(a, b)
    return off_line < BLUR and max(math.dist(a, point), math.dist(b, point)) < math.dist(a, b) + BLUR


class Picture:
    """Its `givens` are the same for any two pictures of one figure, whatever their sizes."""

    def __init__(self, node):
        self.node = node
        [self.rim] = shapes(node, "rim")
        self.sides = len(self.rim)
        self.center = middle(self.rim)
        self.radius = sum(math.dist(self.center, corner) for corner in self.rim) / self.sides
        for point, corner in zip(OUTLINES[self.sides], self.rim):
            assert math.dist(self.spot(point), corner) < BLUR, "the pie isn't regular and upright"

        places, ticks = self.read_rim()
        cuts = shapes(node, "cut")
        assert all(end in places for cut in cuts for end in cut), "a cut ends off the dots"
        self.cuts = sorted(tuple(sorted(places[end] for end in cut)) for cut in cuts)
        self.marks = sorted(places.values())
        self.givens = (self.sides, self.cuts, self.marks, ticks)

    def read_rim(self):
        """The place of each dot, and the number of ticks between each dot and the next."""
        dots = [(float(node.get("cx")), float(node.get("cy"))) for node in named(self.node, "mark")]
        assert all(corner in dots for corner in self.rim), "a corner has no dot"
        ticks = [middle(tick) for tick in shapes(self.node, "tick")]
        places, lengths = {}, []
        for side, (start, end) in enumerate(edges(self.rim)):
            row = sorted((dot for dot in dots if is_on(dot, start, end)), key=lambda d: math.dist(start, d))
            for index, (a, b) in enumerate(zip(row, row[1:])):
                assert abs(math.dist(a, b) * (len(row) - 1) - math.dist(start, end)) < 4 * BLUR
                places[a] = side + Fraction(index, len(row) - 1)
                lengths.append((math.dist(a, b), sum(is_on(tick, a, b) for tick in ticks)))

        counts = [count for _, count in lengths]
        assert len(places) == len(dots) and sum(counts) == len(ticks), "a dot or a tick is astray"
        assert min(counts) > 0, "a length has no ticks"
        for (first, first_ticks), (second, second_ticks) in itertools.combinations(lengths, 2):
            assert (abs(first - second) < BLUR) == (first_ticks == second_ticks), "the ticks mislead"
        return places, counts

    def from_center(self, spot):
        return (spot[0] - self.center[0], spot[1] - self.center[1])

    def spot(self, point):
        """Where a point of the model belongs on the page."""
        half, corner = math.pi / self.sides, 2 * math.pi / self.sides
        side = 2 * self.radius * math.sin(half)
        return (
            self.center[0] + side * (point[0] - point[1] * math.cos(corner) - 0.5),
            self.center[1] + self.radius * math.cos(half) - side * point[1] * math.sin(corner),
        )

    def rings(self, pie: Pie, name):
        """The shapes of one class, with each corner moved to the exact point that it stands for."""
        spots = {corner: self.spot(corner) for corner in pie.corners}

        def exact(drawn):
            near = [corner for corner, spot in spots.items() if math.dist(spot, drawn) < BLUR]
            assert len(near) == 1, f"a {name} shape has a corner where no cuts meet"
            return near[0]

        return [[exact(corner) for corner in ring] for ring in shapes(self.node, name)]

    def regions(self, pie: Pie, name):
        return pie.regions_in(self.rings(pie, name))
